// Which account an email address belongs to. One address has many spellings, such as jo@müller.de
// and JO@xn--mller-kva.de, and the library's accounts only know about case. So whatever someone
// types or pastes comes through here first.
import smtp
import unicode
import server/account as accounts
import server/members { Member, Members }
import ./punycode

// No address is longer than this, so no domain is.
const max_domain_bytes = 254

// An address that mail can be sent to. Only `parse` makes one.
pub type Address { pub readonly text: Text }

pub fn parse(typed: Str) -> Address? {
  text = unicode.trim(typed)
  if is_mailable(text) and is_mailable(with_ascii_domain(text)) { Address { text } } else { none }
}

fn is_mailable(address: Str) -> Bool {
  accounts.is_email(address) and smtp.Address.parse_international(address) is not none
}

// Returns the account that has this address, in any spelling.
pub fn find(everyone: Members, typed: Str) -> Member? {
  address = unicode.trim(typed)

  // `account_name` saves an address in ASCII if its local part is. So if this one has an account,
  // that differs only in case, which the library ignores. An xn-- domain is the exception, since an
  // earlier release may have saved it in its own alphabet.
  if is_ascii(address) and not address.lower_ascii().contains("xn--") {
    return everyone.by_name(address)
  }

  // Earlier releases could give one address two accounts, and the one that's in use comes first.
  (local_part, domain) = parts(address)
  (local_key, domain_key) = (folded(local_part), ascii_domain(domain))
  everyone.list().items
    .filter(member => {
      (their_local_part, their_domain) = parts(member.name)
      folded(their_local_part) == local_key and ascii_domain(their_domain) == domain_key
    })
    .min_by(it => (it.disabled, it.invited, not unicode.equals_no_case(it.name, address)))
}

// Returns the name to give the library for this address, whether or not it has an account yet.
pub fn account_name(everyone: Members, typed: Str) -> Text {
  if find(everyone, typed) is some(member) { return member.name }
  address = unicode.trim(typed)

  // Any relay takes an address that's all ASCII. Others are kept readable, unless the library would
  // take them for someone else's, as it does ελλάς.gr for ελλάσ.gr.
  if is_ascii(parts(address).0) or everyone.by_name(address) is not none {
    return with_ascii_domain(address)
  }

  address
}

fn parts(address: Str) -> (Str, Str) {
  (local_part, domain) = address.cut('@')
  (local_part, domain else "")
}

fn with_ascii_domain(address: Str) -> Text {
  (local_part, domain) = parts(address)
  if is_ascii(domain) { address } else { "{local_part}@{ascii_domain(domain)}" }
}

// Gives the name that DNS knows a domain by. straße.de isn't strasse.de.
fn ascii_domain(domain: Str) -> Text {
  if domain.size > max_domain_bytes { return domain }  // A visitor can send megabytes.
  unicode.nfkc(domain).split('.').list().map(label => ascii_label(label)).join(".")
}

fn ascii_label(label: Str) -> Text {
  if is_ascii(label) { return label.lower_ascii() }
  if smtp.Address.parse_international("a@{label}")?.with_ascii_domain() is some(converted)
      and is_ascii(converted.as_str()) {
    return parts(converted.as_str()).1
  }

  // A keyboard may put an invisible character after an emoji.
  visible = label.chars.list().filter(char => not unicode.is_default_ignorable(char))
  "xn--{punycode.encode(unicode.lower_simple(visible.map(char => "{char}").join("")))}"
}

// An é may be pasted as two characters, and typed as one.
fn folded(local_part: Str) -> Text { unicode.fold_simple(unicode.nfd(local_part)) }

fn is_ascii(text: Str) -> Bool { text.bytes.all(byte => byte < 128) }
