// Works out which of a text's lines became which, when it was edited. None of them is blank.
import diff
import unicode
import ../share/page_text
import ./positions

// A line's position before the edit, and after it.
pub type Pair = (Int, Int)

// What says that two lines belong together, the surest first. Equal words alone say little, since
// one item on a price list is often given the price that its neighbor had.
type Clue =
  | same_heading
  | reworded_heading
  | under_one_heading
  | landmark
  | same_line
  | same_words
  | same_position

// The lines that were kept or changed, in their order.
pub fn pairs(before: [Str], after: [Str]) -> List<Pair> { pairs_by(Clue.all, before, after) }

// Each clue pairs some lines, and leaves the later ones to pair those in between.
fn pairs_by(clues: [Clue], before: [Str], after: [Str]) -> List<Pair> {
  if clues.is_empty() or before.is_empty() or after.is_empty() { return [] }
  anchors = match clues[0] {
    :same_heading => same_headings(before, after)
    :reworded_heading => reworded_headings(before, after)
    // allow(may-not-terminate): Each call has one clue fewer, and there are only seven.
    :under_one_heading => under_one_heading(clues[1..], before, after)
    :landmark => landmarks(before, after)
    :same_line => common(before, after)
    :same_words => plain_pairs(before, after)
    :same_position =>
      diff.pair_lines(before, after, it => it.bytes).map(((i, j)) => (Int(i), Int(j)))
  }

  var found = List<Pair>(), from = 0, to = 0
  for (i, j) in anchors + [(before.size, after.size)] {
    for (one, other) in pairs_by(clues[1..], before[from..i], after[to..j]) {
      found.push((from + one, to + other))
    }

    if i < before.size { found.push((i, j)) }
    (from, to) = (i + 1, j + 1)
  }

  found
}

// The most items that two lists have in the same order.
pub fn common<T: Key>(before: [T], after: [T]) -> List<Pair> {
  diff.items(before, after).filter_map(step => {
    :same(i, j) = step else return none
    some((Int(i), Int(j)))
  })
}

// The lines that each version has just once, in their old order.
fn once_in_both(before: [Str], after: [Str]) -> List<Pair> {
  (old_homes, new_homes) = (homes(before.map(line => [line])), homes(after.map(line => [line])))
  old_homes.filter_map((line, i) => some((try i, try try new_homes.get(line))))
}

// Given the parts of each line, such as its words, this has the position of the one line that each
// part is in, or none if it's in several.
fn homes(lines: [List<Str>]) -> Map<Str, Int?> {
  var found = Map<Str, Int?>()
  for i, parts in lines {
    for part in parts {
      edit home = found.get_or_insert(part, i)
      if home != i { home = none }
    }
  }

  found
}

fn headings(lines: [Str]) -> List<Int> {
  positions.passing(lines, (_, line) => page_text.heading_level(line) > 0)
}

// If sections have been reordered, those with the most lines in common count as having stayed.
fn same_headings(before: [Str], after: [Str]) -> List<Pair> {
  (olds, news) = (headings(before).map(i => before[i]), headings(after).map(j => after[j]))
  kept = Set.of(once_in_both(olds, news).map(it => olds[it.0]))
  if kept.is_empty() { return [] }
  common(by_section(before, kept), by_section(after, kept)).filter(it => kept.has(before[it.0]))
}

// Each line, with the nearest of these headings that it's under.
fn by_section(lines: [Str], kept: Set<Str>) -> List<(Int?, Text)> {
  var found = List<(Int?, Text)>(), section: Int? = none
  for line in lines {
    section = kept.position(line) else section
    found.push((section, Text(line)))
  }

  found
}

fn reworded_headings(before: [Str], after: [Str]) -> List<Pair> {
  (olds, news) = (headings(before), headings(after))
  found = plain_pairs(olds.map(i => unmarked(before[i])), news.map(j => unmarked(after[j])))
  found.map(((i, j)) => (olds[i], news[j]))
}

fn unmarked(heading: Str) -> Str { heading.trim().cut(' ').1 else panic("a heading has a mark") }

// Where a heading has come or gone, the lines above it are compared with each other first. One that
// differs only in its numbers was changed, even if its old or new words are under that heading too.
// So were they all, if the heading has gone and there are as many as before.
fn under_one_heading(clues: [Clue], before: [Str], after: [Str]) -> List<Pair> {
  (old_end, new_end) = (section_end(before, after), section_end(after, before))
  if old_end == before.size and new_end == after.size { return [] }
  found = pairs_by(clues, before[..old_end], after[..new_end])
  if old_end == new_end and old_end < before.size { return found }
  found.filter(((i, j)) => without_numbers(before[i]) == without_numbers(after[j]))
}

// Where the first heading is that `others` doesn't have.
fn section_end(lines: [Str], others: [Str]) -> Int {
  shared = Set.of(headings(others).map(i => others[i]))
  headings(lines).first_where(i => not shared.has(lines[i])) else lines.size
}

// The lines that each version has once. If their order has changed, some were moved or only look
// kept, and the ones to trust are those that leave the most lines alike and where they were.
fn landmarks(before: [Str], after: [Str]) -> List<Pair> {
  found = once_in_both(before, after)
  if found.map(it => it.1).is_sorted() { return found }
  (old_traits, new_traits) = (before.flat_map(traits), after.flat_map(traits))
  best = Set.of(common(old_traits, new_traits))
  (old_wholes, new_wholes) = (wholes(old_traits), wholes(new_traits))
  found.filter(((i, j)) => best.has((old_wholes[i], new_wholes[j])))
}

// Two lines share the first of these just by being lined up, and all of them if they're equal.
type Trait = is_a_line | wording(Text) | whole(Text)

fn traits(line: Str) -> List<Trait> { [:is_a_line, :wording(without_numbers(line)), :whole(line)] }

// Where each line's `whole` is, among the traits of all the lines.
fn wholes(all: [Trait]) -> List<Int> { positions.passing(all, (_, it) => it is :whole(_)) }

fn without_numbers(line: Str) -> Text {
  var rest = ""
  for letter in line.chars {
    if letter is not '0'..='9' | '.' | ',' { rest.push_char(letter) }
  }

  rest
}

// Such as 5, $4.50 or 9:30.
fn is_number(word: Str) -> Bool {
  word.bytes.any(byte => byte.is_digit()) and not word.chars.any(it => unicode.is_letter(it))
}

// Two lines plainly belong together if half their words are in both, and in no other line. A number
// doesn't count, since it may have gone from one line to the next.
fn plain_pairs(old_lines: [Str], new_lines: [Str]) -> List<Pair> {
  old_words = old_lines.map(line => line.words().list())
  new_words = new_lines.map(line => line.words().list())
  (old_homes, new_homes) = (homes(old_words), homes(new_words))
  origins: List<Int> = new_words.map(words => {
    var votes = Map<Int, Int>()
    for word in words {
      if is_number(word) { continue }
      if old_homes.get(word) is some(some(i)) and new_homes.get(word) is some(some(_)) {
        votes.get_or_insert(i, 0) += 1
      }
    }

    votes.filter((i, count) => 2 * count >= max(words.size, old_words[i].size)).keys().first()
      else -1
  })

  common(List.filled_by(old_lines.size, i => Int(i)), origins)
}
