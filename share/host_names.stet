// A browser looks up café.example as xn--caf-dma.example, and the settings have to name it so too.
import unicode

pub fn in_ascii(name: Str) -> Text {
  // The link check asks this of every outside link, and nearly all of those are plain already.
  if name.bytes.all(byte => byte is 'a'..='z' | '0'..='9' | '-' | '.') { return name }

  var visible = ""
  for char in name.percent_decode_lenient().utf8_lossy().chars {
    if not unicode.is_default_ignorable(char) { visible.push_char(char) }
  }

  plain = unicode.lower(unicode.nfkc(visible)).replace("。", ".")
  plain.split('.').list().map(label => label_in_ascii(label)).join(".")
}

const digits = "abcdefghijklmnopqrstuvwxyz0123456789"

// This is Punycode, and its numbers are from RFC 3492. No real label has over 63 characters.
fn label_in_ascii(label: Str) -> Text {
  var codes = List<Int>(), encoded = ""
  for char in label.chars {
    codes.push(Int(char))
    if Int(char) < 128 { encoded.push_char(char) }
  }

  ascii_count = encoded.size
  if codes.size == ascii_count or codes.size > 63 { return label }
  if ascii_count > 0 { encoded.push('-') }

  var lowest = 128, delta = 0, bias = 72, done: Int = ascii_count
  while codes.filter(code => code >= lowest).min() is some(next) {
    delta += (next - lowest) * (done + 1)
    for code in codes {
      if code < next { delta += 1 }
      if code != next { continue }
      add_number(edit encoded, delta, bias)
      bias = next_bias(delta / (if done == ascii_count { 700 } else { 2 }), done + 1)
      delta = 0
      done += 1
    }

    delta += 1
    lowest = next + 1
  }

  "xn--{encoded}"
}

fn add_number(edit encoded: Text, number: Int, bias: Int) {
  var rest = number, place = 36
  loop {
    threshold = (place - bias).clamp(1, 26)
    if rest < threshold { return encoded.push(digits[rest]) }
    encoded.push(digits[threshold + (rest - threshold) % (36 - threshold)])
    rest = (rest - threshold) / (36 - threshold)
    place += 36
  }
}

fn next_bias(damped: Int, count: Int) -> Int {
  var delta = damped + damped / count, bias = 0
  while delta > 455 {
    delta /= 35
    bias += 36
  }

  bias + 36 * delta / (delta + 38)
}
