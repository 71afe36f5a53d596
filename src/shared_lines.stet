// Finds the lines that both sides of a combining wrote. If a side rewrote several lines at once,
// it's a guess which became which. So such a line could land in two places, and go in twice.
import ./line_edits
import ./line_edits { Place }
import ./line_pairs
import ./positions

// What each side did at each place. The lines that both wrote are first put in the starting lines,
// where the own side has them or else where the incoming one does, so that they count once.
pub fn line_up(start: [Text], own: [Text], incoming: [Text]) -> (List<Place>, List<Place>) {
  var mine = line_edits.places(start, own), theirs = line_edits.places(start, incoming)
  if put_in_start(mine, theirs) is some(agreed) {
    (mine, theirs) = (line_edits.places(agreed, own), line_edits.places(agreed, incoming))
  }

  if put_in_start(theirs, mine) is some(agreed) {
    (mine, theirs) = (line_edits.places(agreed, own), line_edits.places(agreed, incoming))
  }

  (mine, theirs)
}

// A line of words that a side added, or changed another into.
data Written { place: Int, line: Text }

fn written(places: [Place]) -> List<Written> {
  var found = List<Written>()
  for i, place in places {
    if place.now == place.was { continue }
    for line in place.now {
      if not line.is_blank() { found.push(Written { place: i, line }) }
    }
  }

  found
}

// Returns the starting lines with each line that both wrote already in, where `ones` has it, or
// none if there's no such line. If a heading, a line that's kept or one that only one side wrote
// comes between the two places, they're two lines that happen to be alike.
fn put_in_start(ones: [Place], others: [Place]) -> List<Text>? {
  (ours, theirs) = (written(ones), written(others))
  pairs = line_pairs.common(
    ours.map(it => (others[it.place].stretch, it.line)),
    theirs.map(it => (others[it.place].stretch, it.line)),
  )

  // A line that `ones` changed needn't count. The other side kept it, or else they're in conflict.
  our_own = unpaired(ours, pairs.map(it => it.0)).filter(it => ones[ours[it].place].was.is_empty())
  their_own = unpaired(theirs, pairs.map(it => it.1))

  headings = positions.passing(ones, (_, place) => place.had_heading())
  var shared = Map<Int, List<Text>>()
  for (i, j) in pairs {
    (here, there) = (ours[i].place, theirs[j].place)

    // If both sides changed this very line, their conflict has to stay.
    if here == there or not (ones[here].was.is_empty() or others[here].now.is_empty()) { continue }
    if has_any(headings, min(here, there) + 1, max(here, there)) { continue }
    if can_reach(ours, i, there, our_own) and can_reach(theirs, j, here, their_own) {
      shared.get_or_insert(here, []).push(ours[i].line)
    }
  }

  if shared.is_empty() { return none }
  var lines = List<Text>()
  for i, place in ones { lines.extend(shared.get(i) else place.was) }
  lines
}

fn unpaired(all: [Written], paired: [Int]) -> List<Int> {
  is_paired = Set.of(paired)
  positions.passing(all, (i, _) => not is_paired.has(i))
}

// Whether none of the `obstacles`, which are positions in `all`, is at `place` or on the way there
// from `all[i]`.
fn can_reach(all: [Written], i: Int, place: Int, obstacles: [Int]) -> Bool {
  from = min(i, all.partition_point(it => it.place < place))
  to = max(i, all.partition_point(it => it.place <= place))
  not has_any(obstacles, from, to)
}

fn has_any(sorted: [Int], from: Int, to: Int) -> Bool {
  sorted.partition_point(it => it < from) < sorted.partition_point(it => it < to)
}
