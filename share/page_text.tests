fn links_in(text: Str) -> List<Text> { linked_pages(parse(text)).keys() }

test "each line is a block, whose kind comes from its first word" {
  blocks = parse("## Beans\r\n\n- one\n* two\n> Lovely\n-5 degrees\n  #1 seller")
  expect blocks.map(it => it.kind) == [:heading, :bullet, :bullet, :quote, :paragraph, :paragraph]
  expect blocks.map(it => it.spans[0].text)
    == ["Beans", "one", "two", "Lovely", "-5 degrees", "#1 seller"]
}

test "bold text can run across a link" {
  expect parse("See **our [café](/cafe)** now")[0].spans == [
    Span { text: "See " },
    Span { text: "our ", is_bold: true },
    Span { text: "café", is_bold: true, link: :page("/cafe") },
    Span { text: " now" },
  ]
}

test "links are found in every kind of block, and each page is listed once" {
  expect links_in("## [a](/a)\n- [b](B/) and [a](/a#top)\n> [c]( /c?x=1 )") == ["/a", "/b", "/c"]
}

test "stray brackets don't hide a link" {
  expect links_in(each("[1] [a](/a)", "]( [a](/a)", "[[a](/a)]", "([a](/a))", "[](/a)")) == ["/a"]
  expect links_in(each("[a] (/a)", "[a](/a", "a](/a)")).is_empty()
}

test "a link that leaves the site is kept as it was written" {
  url = each("https://example.org/Tea_(meal)", "HTTP://example.org", "mailto:hi@example.org")
  expect parse("[a]({url})")[0].spans == [Span { text: "a", link: :outside(url) }]
}

test "a link that's neither a page nor an outside address leads to no page that could exist" {
  [address] =
    links_in("[a]({each("example.org", "javascript:alert(1)", "//example.org")})") else never
  expect address.starts_with("/") and not addresses.is_valid(address)
}

test "any mix of marks can be read, and leaves the next line alone" (picks: List<u8>) {
  pieces: List<Text> = ["[", "]", "(", ")", "](", "**", "é", " ", "\n", "- ", "[x](/a)"]
  text = picks.map(pick => pieces[Int(pick) % pieces.size]).join("")
  expect parse("{text}\nend").last()?.spans == [Span { text: "end" }]
}

test "a whole address on this site is a link to a page, however its host is spelled" {
  own = each(
    "https://acme.example/a",
    "HTTP://WWW.Acme.example:80/A/",
    "https://acme.example.:443/a?b",
  )
  other = each(
    "https://acme.example.org/b",
    "https://shop.acme.example/b",
    "https://x.example/acme.example",
  )
  expect linked_pages(parse("[a]({own}) [b]({other})", ["acme.example"])).keys() == ["/a"]
}
