// Follows lines through a writer's edit, to say which of the page's lines came from them.
import unicode
import ./bundle { Change }
import ./line_edits
import ./line_edits { Place }
import ./merge
import ./page { Content }

// How often each line is on a page. Its title and menu label count as lines, and blank ones don't.
pub type Tally = Map<Text, Int>

pub fn tally(found: Content?) -> Tally {
  var counts = Map<Text, Int>()
  content = found else return counts
  heading: List<Text> = [content.title, content.menu_label]
  for line in tidy(heading + merge.split(content.body)) { counts.get_or_insert(line, 0) += 1 }
  counts
}

pub fn count(counts: Tally, line: Text) -> Int { counts.get(line) else 0 }

// Visitors see neither blank lines nor the spaces around a line.
pub fn tidy(lines: [Text]) -> List<Text> {
  lines.filter(line => not line.is_blank()).map(line => Text(line.trim()))
}

// The lines that a change wrote. "I've checked" can hide one in its starting version, so this also
// has any that's neither public nor `borrowed`.
pub fn own_lines(change: Change, public: Tally, borrowed: Set<Text>) -> List<Text> {
  (own, start) = (tally(change.page?.content), tally(change.base?.value))
  own.keys().filter(line => {
    times = count(own, line)
    times > count(start, line) or (times > count(public, line) and not borrowed.has(line))
  })
}

// What a writer did to the version that they started from.
pub type Rewrite { start: Tally, own: Tally, edits: List<Place> }

pub fn Rewrite.new(start: Content?, own: Content) -> Rewrite {
  edits: List<Place> = if start is some(was) {
    places(was, own).filter(it => it.now != it.was)
  } else {
    [Place { now: tally(own).keys() }]
  }

  Rewrite { start: tally(start), own: tally(own), edits }
}

fn places(before: Content, after: Content) -> List<Place> {
  heading: List<Place> = [
    Place { was: [before.title], now: [after.title] },
    Place { was: [before.menu_label], now: [after.menu_label] },
  ]

  heading + line_edits.places(merge.split(before.body), merge.split(after.body))
}

// Returns `lines`, and those that the writer may have made from them. That's what they changed one
// into, and any line that has gained a word which one of them has lost.
pub fn Rewrite.follow(self, lines: [Text]) -> List<Text> {
  claim every line in lines { result.has(line) }

  marked = Set.of(lines)
  lines + @made_from(marked).filter(line => not marked.has(line))
}

fn Rewrite.made_from(self, marked: Set<Text>) -> List<Text> {
  var found = Set<Text>(), lost = Set<Text>()
  for line in marked {
    if @start.has(line) or @own.has(line) { continue }
    for word in words([line]) { lost.add(word) }
  }

  for place in @edits {
    if not tidy(place.was).any(line => marked.has(line)) { continue }
    for line in tidy(place.now) { found.add(line) }
    for word in words_besides(place.was, place.now) { lost.add(word) }
  }

  if lost.is_empty() { return found.keys() }
  for place in @edits {
    for line in tidy(place.now) {
      if words_besides([line], place.was).any(word => lost.has(word)) { found.add(line) }
    }
  }

  found.keys()
}

fn words_besides(lines: [Text], others: [Text]) -> List<Text> {
  known = words(others)
  words(lines).keys().filter(word => not known.has(word))
}

// Scripts such as Chinese have no spaces, so each wide character counts as a word.
fn words(lines: [Text]) -> Set<Text> {
  var spaced = ""
  for letter in unicode.lower(lines.join(" ")).chars {
    if unicode.char_width(letter) == 2 {
      spaced.add(" {letter} ")
    } else if unicode.is_word_char(letter) {
      spaced.push_char(letter)
    } else {
      spaced.push(' ')
    }
  }

  Set.of(spaced.words().list().map(word => Text(word)))
}
