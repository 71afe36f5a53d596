// Works out what became of each line of a text when it was edited.
import ../share/page_text
import ./line_pairs
import ./positions

// A text of n lines has 2n + 1 places, which are its lines and the gaps around them. The odd ones
// are the lines. `was` and `now` are what a place held before and after the edit, so `was` is empty
// for a gap, and `now` has at most one line unless it's a gap's.
//
// The lines of words that were left as they were divide the text into stretches, which are numbered
// from 0. Those lines are in no `stretch` themselves.
pub data Place { was: List<Text> = [], now: List<Text> = [], stretch: Int? = none }

pub fn Place.had_heading(self) -> Bool { @was.any(line => page_text.heading_level(line) > 0) }

// Lines are matched in their order, so one that was moved counts as removed and added. Blank lines
// are all alike and would mislead the match, so they're fitted in last.
pub fn places(before: [Text], after: [Text]) -> List<Place> {
  var found: List<Place> = [Place { stretch: 0 }]
  var from = 0, to = 0, stretch = 0
  for (i, j) in matches(before, after) {
    add_unmatched(edit found, before[from..i], after[to..j], stretch)
    is_kept = before[i] == after[j]
    found.push(Place {
      was: [before[i]],
      now: [after[j]],
      stretch: if is_kept { none } else { stretch },
    })

    if is_kept { stretch += 1 }
    found.push(Place { stretch })
    (from, to) = (i + 1, j + 1)
  }

  add_unmatched(edit found, before[from..], after[to..], stretch)
  found
}

// The positions of each line of words that was kept or changed, before and after.
fn matches(before: [Text], after: [Text]) -> List<(Int, Int)> {
  (old_lines, new_lines) = (worded(before), worded(after))
  found = line_pairs.pairs(old_lines.map(i => before[i][..]), new_lines.map(j => after[j][..]))
  found.map(((i, j)) => (old_lines[i], new_lines[j]))
}

fn worded(lines: [Text]) -> List<Int> { positions.passing(lines, (_, line) => not line.is_blank()) }

// Only blank lines can have been kept here. `found` ends with a gap, before and after.
fn add_unmatched(edit found: List<Place>, before: [Text], after: [Text], stretch: Int) {
  var rest = after
  for line in before {
    if line.is_blank() and rest.find_where(it => it.is_blank()) is some(at) {
      found[found.size - 1].now.extend(rest[..at])
      found.push(Place { was: [line], now: [rest[at]], stretch })
      rest = rest[at + 1..]
    } else {
      found.push(Place { was: [line], stretch })
    }

    found.push(Place { stretch })
  }

  found[found.size - 1].now.extend(rest)
}
