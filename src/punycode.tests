import smtp

expect encode("i❤") == "i-7iq"
expect encode("☃") == "n3h"
expect encode("他们为什么不说中文") == "ihqwcrb4cv8a8dqg056pqjye"  // from the RFC

test "it agrees with the smtp library, on the labels that that converts" (picks: [u8; 8]) {
  letters = "az9éßςж用𠀀".chars.list()
  label = picks.map(pick => "{letters[pick % letters.size]}").join("") + "ü"
  address = smtp.Address.parse_international("a@{label}.de") else panic("that's an address")
  expect address.with_ascii_domain().as_str() == "a@xn--{encode(label)}.de"
}
