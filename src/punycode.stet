// Punycode (RFC 3492), which spells a label of a domain in ASCII. The smtp library has it too, but
// not for labels with symbols, such as i❤, which browsers convert and so have put in accounts.

const digits = "abcdefghijklmnopqrstuvwxyz0123456789"

// Returns what follows the xn--.
pub fn encode(label: Str) -> Text {
  codes = label.chars.list().map(char => Int(char))
  var out = codes.filter(code => code < 128).map(code => "{Char(code)}").join("")
  ascii_count = out.size
  if ascii_count > 0 { out.add("-") }

  var done: Int = ascii_count, next = 128, delta = 0, bias = 72
  while codes.filter(code => code >= next).min() is some(least) {
    delta += (least - next) * (done + 1)
    for code in codes {
      if code < least { delta += 1 }
      if code != least { continue }
      out.add(number(delta, bias))
      bias = adapted(delta / if done == ascii_count { 700 } else { 2 }, done + 1)
      (delta, done) = (0, done + 1)
    }

    (delta, next) = (delta + 1, least + 1)
  }

  out
}

fn number(value: Int, bias: Int) -> Text {
  var out = "", rest = value
  loop {
    threshold = (36 * (out.size + 1) - bias).clamp(1, 26)
    if rest < threshold { return "{out}{Char(digits[rest])}" }
    out.push(digits[threshold + (rest - threshold) % (36 - threshold)])
    rest = (rest - threshold) / (36 - threshold)
  }
}

fn adapted(damped: Int, count: Int) -> Int {
  var delta = damped + damped / count, bias = 0
  while delta > 455 { (delta, bias) = (delta / 35, bias + 36) }
  bias + 36 * delta / (delta + 38)
}
