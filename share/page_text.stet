// Reads the text that writers type, which is a small part of Markdown. Each line is a block.
//
// A page is saved as blocks. Those are both what visitors are shown and what the link check reads,
// so the two can't disagree about what's a link. The site may have been given a new name since, so
// both read a saved link `under` its present names.
import ./addresses

pub type Link = page(address: Text) | outside(url: Text)
pub data Span { text: Text, is_bold: Bool = false, link: Link? = none }

pub type BlockKind = paragraph | heading | bullet | quote
pub data Block { kind: BlockKind, spans: List<Span> }

// A link to one of `own_hosts` is a link to a page of this site.
pub fn parse(text: Str, own_hosts: [Text] = []) -> List<Block> {
  claim every block in result { lets_no_link_by(block.spans, own_hosts) }

  text.lines().filter(line => not line.is_blank()).map(line => parse_line(line.trim(), own_hosts))
}

// Saved blocks, as they read on a site that now goes by `own_hosts`.
pub fn under(blocks: [Block], own_hosts: [Text]) -> List<Block> {
  claim result.size == blocks.size and every i in 0..blocks.size {
    result[i].kind == blocks[i].kind
      and result[i].spans.size == blocks[i].spans.size
      and every j in 0..blocks[i].spans.size {
        (shown, saved) = (result[i].spans[j], blocks[i].spans[j])
        shown == Span { ..saved, link: saved.link.map(it => it.under(own_hosts)) }
      }
  }

  claim every block in result { lets_no_link_by(block.spans, own_hosts) }

  blocks.map(block => Block {
    kind: block.kind,
    spans: block.spans.map(span => Span { ..span, link: span.link.map(it => it.under(own_hosts)) }),
  })
}

// Nearly every page reads just as it was saved, and then needn't be copied.
pub fn reads_as_saved(blocks: [Block], own_hosts: [Text]) -> Bool {
  claim if result and under(blocks, own_hosts) returns read_now { read_now == blocks }

  blocks.all(block => block.spans.all(span => {
    some(:outside(url)) = span.link else return true
    read_link(url, own_hosts) is :outside(_)
  }))
}

fn Link.under(self, own_hosts: [Text]) -> Link {
  // A link that was internal when it was saved stays so, and any other is as if it were typed now.
  claim if self is :outside(url) { result == read_link(url, own_hosts) } else { result == self }
  claim if result is :outside(url) { leaves_site(url, own_hosts) }

  if self is :outside(url) { read_link(url, own_hosts) } else { self }
}

// The check skips outside links, so each of those has to be one that leaves the site.
spec fn lets_no_link_by(spans: [Span], own_hosts: [Text]) -> Bool {
  every span in spans {
    if span.link is some(:outside(url)) { leaves_site(url, own_hosts) }
  }
}

spec fn leaves_site(target: Str, own_hosts: [Text]) -> Bool {
  has_scheme(target, "mailto:")
    or has_scheme(target, "tel:")
    or (is_whole(target) and not own_hosts.has(addresses.split_url(target).0))
}

spec fn is_whole(target: Str) -> Bool {
  has_scheme(target, "http://") or has_scheme(target, "https://")
}

spec fn has_scheme(target: Str, scheme: Str) -> Bool { target.lower_ascii().starts_with(scheme) }

// The pages of this site that the blocks link to, each once, in the order that they first appear.
pub fn linked_pages(blocks: [Block]) -> Set<Text> {
  claim every address: Text { result.has(address) == links_to(blocks, address) }

  var found = Set<Text>()
  for block in blocks {
    for span in block.spans {
      if span.link is some(:page(address)) { found.add(address) }
    }
  }

  found
}

pub spec fn links_to(blocks: [Block], address: Text) -> Bool {
  any block in blocks {
    any span in block.spans { span.link == some(Link.page(address)) }
  }
}

fn parse_line(line: Str, own_hosts: [Text]) -> Block {
  claim lets_no_link_by(result.spans, own_hosts)

  if line.cut(' ') is (mark, some(rest)) and kind_marked(mark) is some(kind) {
    return Block { kind, spans: parse_spans(rest.trim(), own_hosts) }
  }

  Block { kind: :paragraph, spans: parse_spans(line, own_hosts) }
}

// How many # marks a heading has. It's 0 for any other line.
pub fn heading_level(line: Str) -> Int {
  (mark, some(_)) = line.trim().cut(' ') else return 0
  if kind_marked(mark) is some(:heading) { mark.size } else { 0 }
}

table kind_marked(mark: Str) -> BlockKind? {
  "#" or "##" or "###" => :heading
  "-" or "*"           => :bullet
  ">"                  => :quote
  else                 => none
}

fn parse_spans(line: Str, own_hosts: [Text]) -> List<Span> {
  claim lets_no_link_by(result, own_hosts)

  var writer = SpanWriter {}, rest = line
  while first_link(rest) is some(found) {
    invariant lets_no_link_by(writer.spans, own_hosts)

    writer.add(found.before, none)
    writer.add(found.label, read_link(found.target, own_hosts))
    rest = found.after
  }

  writer.add(rest, none)
  writer.spans
}

// A line that's been cut up as before[label](target)after.
type FoundLink { before: Str, label: Str, target: Str, after: Str }

fn first_link(line: Str) -> FoundLink? {
  start = try line.find('[')
  middle = start + try line[start..].find_bytes("](")
  opening = try line[..middle].find_last('[')
  closing = try closing_bracket(line, middle + 2)
  (label, target) = (line[opening + 1..middle], line[middle + 2..closing].trim())
  FoundLink {
    before: line[..opening],
    label: if label.is_blank() { target } else { label },
    target,
    after: line[closing + 1..],
  }
}

// An outside address may have brackets of its own.
fn closing_bracket(line: Str, start: Int) -> Int? {
  var depth = 1
  for at in start..line.size {
    if line[at] == '(' { depth += 1 }
    if line[at] == ')' { depth -= 1 }
    if depth == 0 { return at }
  }

  none
}

// Whatever doesn't plainly leave the site counts as a link to one of its pages. So a mistyped
// address is reported as broken, and isn't left unchecked.
fn read_link(target: Str, own_hosts: [Text]) -> Link {
  claim result
    == if leaves_site(target, own_hosts) {
      Link.outside(target)
    } else if is_whole(target) {
      Link.page(addresses.tidy(addresses.split_url(target).1))
    } else if lacks_address(target) {
      Link.page(target)
    } else {
      Link.page(addresses.tidy(target))
    }

  // A writer who types a page's address gets a link to that very page.
  claim if addresses.is_valid(target) { result == Link.page(target) }

  // Nobody is sent to a page that the link doesn't name, as one to just #faq might be.
  claim if result is :page(address) and addresses.is_valid(address) {
    not target.is_empty() and target[0] is not '#' | '?'
  }

  if lacks_address(target) { return :page(target) }
  lowered = target.lower_ascii()
  if lowered.starts_with("mailto:") or lowered.starts_with("tel:") { return :outside(target) }
  if not lowered.starts_with("https://") and not lowered.starts_with("http://") {
    return :page(addresses.tidy(target))
  }

  (host, path) = addresses.split_url(target)
  if own_hosts.has(host) { :page(addresses.tidy(path)) } else { :outside(target) }
}

// Such a link is kept as it was typed, which no page's address can be, so it's always broken.
pub fn lacks_address(target: Str) -> Bool {
  target.is_empty() or target.starts_with("#") or target.starts_with("?")
}

// What a message calls the place that a link leads to.
pub fn shown(address: Str) -> Text {
  if address.is_empty() { "nothing" } else { address }
}

// Bold text can run across a link, so this remembers whether a ** is still open.
type SpanWriter { spans: List<Span> = [], is_bold: Bool = false }

fn SpanWriter.add(edit self, text: Str, link: Link?) {
  claim every span in @spans { span.link == link or (old @spans).has(span) }

  for index, piece in text.split_text("**").list() {
    if index > 0 { @is_bold = not @is_bold }
    if not piece.is_empty() { @spans.push(Span { text: piece, is_bold: @is_bold, link }) }
  }
}
