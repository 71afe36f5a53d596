// These answers are from another implementation of Punycode.
expect in_ascii("café.example") == "xn--caf-dma.example"
expect in_ascii("crème-brûlée.example") == "xn--crme-brle-13ar8s.example"
expect in_ascii("straße.example") == "xn--strae-oqa.example"
expect in_ascii("пример.рф") == "xn--e1afmkfd.xn--p1ai"
expect in_ascii("他们为什么不说中文") == "xn--ihqwcrb4cv8a8dqg056pqjye"
expect in_ascii("🍵.example") == "xn--sj8h.example"

expect in_ascii(each("CAFÉ", "cafe\u{301}", "caf%C3%A9", "ca\u{ad}fé")) == "xn--caf-dma"

test "a name stays as it is if it's in ASCII already, or too long to be real" {
  for name in ["é".repeat(64), "", "acme.example.", "[::1]", "xn--caf-dma.example"] {
    expect in_ascii(name) == name
  }
}
