// Works out what became of each line of a text when it was edited.
import diff

// A text of n lines has 2n + 1 places, which are its lines and the gaps around them. The odd ones
// are the lines. `was` and `now` are what a place held before and after the edit, so `was` is empty
// for a gap, and `now` has at most one line unless it's a gap's.
//
// Places have the same `stretch` if no line of words was left as it was between them.
pub data Place { was: List<Text> = [], now: List<Text> = [], stretch: Int = 0 }

// Lines are matched in their order, so one that was moved counts as removed and added. Blank lines
// are all alike and would mislead the match, so they're fitted in last.
pub fn places(before: [Text], after: [Text]) -> List<Place> {
  var found: List<Place> = [Place {}]
  var from = 0, to = 0, stretch = 0
  for (i, j) in matches(before, after) {
    add_unmatched(edit found, before[from..i], after[to..j], stretch)
    is_kept = before[i] == after[j]
    found.push(Place {
      was: [before[i]],
      now: [after[j]],
      stretch: if is_kept { -1 } else { stretch },
    })

    if is_kept { stretch += 1 }
    found.push(Place { stretch })
    (from, to) = (i + 1, j + 1)
  }

  add_unmatched(edit found, before[from..], after[to..], stretch)
  found
}

// The positions of each line of words that was kept or changed, before and after.
fn matches(before: [Text], after: [Text]) -> List<(Int, Int)> {
  (old_lines, new_lines) = (worded(before), worded(after))
  var found = List<(Int, Int)>(), removed = List<Int>(), added = List<Int>()
  for step in diff.items(old_lines.map(i => before[i][..]), new_lines.map(j => after[j][..])) {
    match step {
      :removed(i) => removed.push(old_lines[i])
      :added(j) => added.push(new_lines[j])
      :same(i, j) => {
        found.append(most_alike(before, removed, after, added))
        found.push((old_lines[i], new_lines[j]))
        removed.clear()
        added.clear()
      }
    }
  }

  found + most_alike(before, removed, after, added)
}

fn worded(lines: [Text]) -> List<Int> {
  List.filled_by(lines.size, i => Int(i)).filter(i => not lines[i].is_blank())
}

// Where lines were both removed and added, those that plainly belong together are paired first.
// Between them, as many as possible count as changed.
fn most_alike(before: [Text], removed: [Int], after: [Text], added: [Int]) -> List<(Int, Int)> {
  if removed.is_empty() or added.is_empty() { return [] }
  (old_lines, new_lines) = (removed.map(i => before[i][..]), added.map(j => after[j][..]))
  var pairs = List<(Int, Int)>(), from = 0, to = 0
  for (i, j) in plain_pairs(old_lines, new_lines) + [(removed.size, added.size)] {
    for (one, other) in diff.pair_lines(old_lines[from..i], new_lines[to..j], it => it.bytes) {
      pairs.push((removed[from + one], added[to + other]))
    }

    if i < removed.size { pairs.push((removed[i], added[j])) }
    (from, to) = (i + 1, j + 1)
  }

  pairs
}

// Two lines plainly belong together if half their words are in both, and in no other line.
fn plain_pairs(old_lines: [Str], new_lines: [Str]) -> List<(Int, Int)> {
  (old_homes, new_homes) = (homes(old_lines), homes(new_lines))
  sizes = old_lines.map(line => line.words().list().size)
  origins: List<Int> = new_lines.map(line => {
    words = line.words().list()
    var votes = Map<Int, Int>()
    for word in words {
      if old_homes.get(word) is some(some(i)) and new_homes.get(word) is some(some(_)) {
        votes.get_or_insert(i, 0) += 1
      }
    }

    votes.filter((i, count) => 2 * count >= max(words.size, sizes[i])).keys().first() else -1
  })

  diff.items(List.filled_by(old_lines.size, i => Int(i)), origins).filter_map(step => {
    :same(i, j) = step else return none
    some((Int(i), Int(j)))
  })
}

// The line that each word is in, or none if it's in several.
fn homes(lines: [Str]) -> Map<Text, Int?> {
  var found = Map<Text, Int?>()
  for i, line in lines {
    for word in line.words() {
      edit home = found.get_or_insert(word, i)
      if home != i { home = none }
    }
  }

  found
}

// Only blank lines can have been kept here. `found` ends with a gap, before and after.
fn add_unmatched(edit found: List<Place>, before: [Text], after: [Text], stretch: Int) {
  var rest = after
  for line in before {
    if line.is_blank() and rest.find_where(it => it.is_blank()) is some(at) {
      found[found.size - 1].now.extend(rest[..at])
      found.push(Place { was: [line], now: [rest[at]], stretch })
      rest = rest[at + 1..]
    } else {
      found.push(Place { was: [line], stretch })
    }

    found.push(Place { stretch })
  }

  found[found.size - 1].now.extend(rest)
}
