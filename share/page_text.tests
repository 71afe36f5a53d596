fn links_in(text: Str) -> List<Text> { linked_pages(parse(text)).keys() }

test "each line is a block, whose kind comes from its first word" {
  blocks = parse("## Beans\r\n\n- one\n* two\n> Lovely\n-5 degrees\n  #1 seller")
  expect blocks.map(it => it.kind) == [:heading, :bullet, :bullet, :quote, :paragraph, :paragraph]
  expect blocks.map(it => it.spans[0].text)
    == ["Beans", "one", "two", "Lovely", "-5 degrees", "#1 seller"]
}

test "bold text can run across a link" {
  expect parse("See **our [café](/cafe)** now")[0].spans == [
    Span { text: "See " },
    Span { text: "our ", is_bold: true },
    Span { text: "café", is_bold: true, link: :page("/cafe") },
    Span { text: " now" },
  ]
}

test "links are found in every kind of block, and each page is listed once" {
  expect links_in("## [a](/a)\n- [b](B/) and [a](/a#top)\n> [c]( /c?x=1 )") == ["/a", "/b", "/c"]
}

test "stray brackets don't hide a link" {
  expect links_in(each("[1] [a](/a)", "]( [a](/a)", "[[a](/a)]", "([a](/a))", "[](/a)")) == ["/a"]
  expect links_in(each("[a] (/a)", "[a](/a", "a](/a)")).is_empty()
}

test "a link needs an address before any # or ?" {
  expect links_in("[a](#faq) [a](?x=1) [a]() [a]( ) [](#top)") == ["#faq", "?x=1", "", "#top"]
  expect links_in("[a](/#faq) [a](/?x=1) [a](/shop#faq)") == ["/", "/shop"]
}

test "a link that leaves the site is kept as it was written" {
  url = each("https://example.org/Tea_(meal)", "HTTP://example.org", "mailto:hi@example.org")
  expect parse("[a]({url})")[0].spans == [Span { text: "a", link: :outside(url) }]
}

test "a link that's neither a page nor an outside address leads to no page that could exist" {
  [address] =
    links_in("[a]({each("example.org", "javascript:alert(1)", "//example.org")})") else never
  expect address.starts_with("/") and not addresses.is_valid(address)
}

test "any mix of marks can be read, and leaves the next line alone" (picks: List<u8>) {
  pieces: List<Text> = ["[", "]", "(", ")", "](", "**", "é", " ", "\n", "- ", "[x](/a)"]
  text = picks.map(pick => pieces[Int(pick) % pieces.size]).join("")
  expect parse("{text}\nend").last()?.spans == [Span { text: "end" }]
}

test "a whole address on this site is a link to a page, however its host is spelled" {
  own = each(
    "https://acme.example/a",
    "HTTP://WWW.Acme.example:80/A/",
    "https://acme.example.:443/a?b",
  )
  other = each(
    "https://acme.example.org/b",
    "https://shop.acme.example/b",
    "https://x.example/acme.example",
  )
  expect linked_pages(parse("[a]({own}) [b]({other})", ["acme.example"])).keys() == ["/a"]
}

test "a backslash ends a host, as it does in a browser, so what follows is checked" {
  blocks = parse(`[a](https://acme.example\gone)`, ["acme.example"])
  expect linked_pages(blocks).keys() == [`/\gone`]
}

test "a mail link stays one, even if it mentions a page of this site" {
  target = each("mailto:?body=https://acme.example/a", "tel:://acme.example")
  expect parse("[a]({target})", ["acme.example"])[0].spans[0].link == some(:outside(target))
}

// The tests below build a text from parts whose meaning is written out by hand.
const own_names: List<Text> = ["acme.example", "nas.lan:8080", "[::1]", "xn--caf-dma.example"]

table Host    | typed: Str                                | is_own: Bool {
  plain       | "acme.example"                            | true
  capitals    | "WWW.Acme.Example"                        | true
  last_dot    | "acme.example."                           | true
  usual_port  | "acme.example:443"                        | true
  padded_port | "acme.example:0443"                       | true
  empty_port  | "acme.example:"                           | true
  with_login  | "ann:pw@acme.example"                     | true
  own_port    | "nas.lan.:8080"                           | true
  numeric     | "[::1]:80"                                | true
  accented    | "www.CAFÉ.example"                        | true
  invisible   | "acme.example\u{200b}"                    | true
  full_width  | "ａcme。example"                          | true
  escaped     | "acme%2Eexample"                          | true
  third_slash | "/acme.example"                           | true
  no_accent   | "cafe.example"                            | false
  other_port  | "nas.lan:5000"                            | false
  longer      | "acme.example.org"                        | false
  below       | "shop.acme.example"                       | false
  as_login    | "acme.example@example.org"                | false
  in_query    | "example.org?to=https://ann@acme.example" | false
}

table Place | typed: Str       | address: Str {
  top       | ""               | "/"
  plain     | "/a"             | "/a"
  capitals  | "/News/Spring-2" | "/news/spring-2"
  doubled   | "/news//spring"  | "/news/spring"
  brackets  | "/tea_(meal)"    | "/tea_(meal)"
  climbing  | "/b/../a"        | "/b/../a"
}

table Ending | typed: Str {
  bare       | ""
  slash      | "/"
  query      | "?next=https://example.org/b#c"
  fragment   | "/#a?/b"
}

table Scheme | typed: Str {
  secure     | "https://"
  capitals   | "HTTP://"
}

type Start = slash | no_slash | whole(Scheme, Host) | mail | phone
data Target { start: Start, place: Place, ending: Ending }

fn Target.typed(self) -> Text {
  path: Text = "{@place.typed}{@ending.typed}"
  match @start {
    :slash => path
    :no_slash => path.strip_prefix("/") else path[..]
    :whole(scheme, host) => "{scheme.typed}{host.typed}{path}"
    :mail => "MailTo:ann@acme.example{path}"
    :phone => "tel:555{path}"
  }
}

fn Target.meant(self) -> Link {
  leaves = @start is :mail | :phone or (@start is :whole(_, host) and not host.is_own)
  if leaves { return :outside(@typed()) }
  has_no_address = @place is :top and match @start {
    :slash => @ending is :bare | :query
    :no_slash => true
    else => false
  }

  :page(if has_no_address { @typed() } else { Text(@place.address) })
}

test "every spelling of a whole address leads where it's meant to" {
  start = Start.whole(each(:secure, :capitals), Host.all[each(0..Host.all.size)])
  for place in Place.all {
    for target in Ending.all.map(ending => Target { start, place, ending }) {
      expect parse("[a]({target.typed()})", own_names)[0].spans[0].link == target.meant()
    }
  }
}

test "a link that was saved under other names reads as if it were typed now" (target: Target) {
  (saved, typed_now) =
    (parse("- **[a]({target.typed()})**"), parse("- **[a]({target.typed()})**", own_names))
  expect under(saved, own_names) == typed_now and under(typed_now, []) == typed_now
  expect reads_as_saved(saved, own_names) == (saved == typed_now)
}

// What may come between links. None of these makes a link or hides one.
table Filler | typed: Str {
  nothing    | ""
  words      | " café "
  bold       | "**"
  note       | " [1] "
  aside      | " (so) "
  opening    | "(["
  closing    | " ])"
  paragraph  | "\r\n\n"
  heading    | "\n## "
  bullet     | "\n- "
  quote      | "\n> "
}

test "the links that are read from a text are just those that were typed" (
  parts: List<(Filler, Target?)>,
) {
  var text = "", meant = List<(Text, Link)>()
  for i, (filler, drawn) in parts {
    text.add(filler.typed)
    target = drawn else continue
    text.add("[link {i}]({target.typed()})")
    meant.push(("link {i}", target.meant()))
  }

  spans = parse(text, own_names).flat_map(block => block.spans)
  expect spans.filter_map(span => some((span.text, try span.link))) == meant
}
