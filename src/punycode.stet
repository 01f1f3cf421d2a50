// Punycode (RFC 3492), which spells a label of a domain in ASCII. The smtp library has it too, but
// not for labels with symbols, such as i❤, which browsers convert and so have put in accounts.

const digits = "abcdefghijklmnopqrstuvwxyz0123456789"

// The RFC's parameters (section 5). A number is written in digits whose last is below a threshold,
// and the bias moves that threshold so that the next number is likely to be short.
const base = 36
const min_threshold = 1
const max_threshold = 26
const first_bias = 72
const first_damping = 700  // The first number is usually far larger than the rest.
const later_damping = 2
const skew = 38
const first_non_ascii = 128

// A delta over this takes another digit (section 6.1).
const max_scaled_delta = (base - min_threshold) * max_threshold / 2

// Returns what follows the xn--.
pub fn encode(label: Str) -> Text {
  codes = label.chars.list().map(char => Int(char))
  var out = codes.filter(code => code < first_non_ascii).map(code => "{Char(code)}").join("")
  ascii_count = out.size
  if ascii_count > 0 { out.add("-") }

  var done: Int = ascii_count, next = first_non_ascii, delta = 0, bias = first_bias
  while codes.filter(code => code >= next).min() is some(least) {
    delta += (least - next) * (done + 1)
    for code in codes {
      if code < least { delta += 1 }
      if code != least { continue }
      out.add(number(delta, bias))
      damping = if done == ascii_count { first_damping } else { later_damping }
      bias = adapted(delta / damping, done + 1)
      (delta, done) = (0, done + 1)
    }

    (delta, next) = (delta + 1, least + 1)
  }

  out
}

fn number(value: Int, bias: Int) -> Text {
  var out = "", rest = value
  loop {
    threshold = (base * (out.size + 1) - bias).clamp(min_threshold, max_threshold)
    if rest < threshold { return "{out}{Char(digits[rest])}" }
    out.push(digits[threshold + (rest - threshold) % (base - threshold)])
    rest = (rest - threshold) / (base - threshold)
  }
}

fn adapted(damped: Int, count: Int) -> Int {
  var delta = damped + damped / count, bias = 0
  while delta > max_scaled_delta {
    (delta, bias) = (delta / (base - min_threshold), bias + base)
  }

  bias + (base - min_threshold + 1) * delta / (delta + skew)
}
