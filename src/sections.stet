// Finds the sections that can't be combined line by line. If one side has removed or moved a
// heading, whatever the other side did under it would land under some other heading.
import ../share/page_text
import ./line_edits { Place }
import ./positions

// The places `from..to`.
pub data Extent { from: Int, to: Int }

// Divides up the places. Each is an extent by itself, unless its section has to be settled whole.
pub fn extents(mine: [Place], theirs: [Place]) -> List<Extent> {
  var ends = List.filled_by(mine.size, i => Int(i) + 1)
  for section in disputed(mine, theirs) + disputed(theirs, mine) {
    ends[section.from] = max(ends[section.from], section.to)
  }

  var found = List<Extent>(), from = 0
  while from < mine.size {
    found.push(Extent { from, to: ends[from] })
    from = ends[from]
  }

  found
}

// The sections whose heading only `mover` took away, and in which `writer` changed something.
fn disputed(mover: [Place], writer: [Place]) -> List<Extent> {
  headings = positions.passing(mover, (_, place) => place.had_heading())
  if headings.all(i => mover[i].now == mover[i].was) { return [] }
  var copies = Map<Text, Int>()
  for i in headings { copies.increment(mover[i].was[0]) }
  added = Set.of(mover.filter(it => it.now != it.was).flat_map(it => it.now))

  var found = List<Extent>()
  for n, from in headings {
    if writer[from].now == mover[from].now or not is_taken_away(mover, from, copies, added) {
      continue
    }

    // A subheading goes with it, unless that has stayed and can be told from all the others.
    next = headings[n + 1..].first_where(i => {
      level(mover[i].was) <= level(mover[from].was)
        or (mover[i].now == mover[i].was and copies[mover[i].was[0]] == 1)
    })

    // The last gap may just have a new section, which isn't part of this one.
    gap = (next else mover.size) - 1
    to = if goes_on(mover[gap].now) or goes_on(writer[gap].now) { gap + 1 } else { gap }
    if has_own_change(writer[from..to], mover[from..to]) { found.push(Extent { from, to }) }
  }

  found
}

fn level(lines: [Text]) -> Int { page_text.heading_level(lines.first() else return 0) }

fn goes_on(lines: [Text]) -> Bool {
  lines.first_where(it => not it.is_blank()) is some(line) and page_text.heading_level(line) == 0
}

// Whether the heading at `i` was moved, or went along with a line beside it. Otherwise it's still
// clear what its lines are about. `headings` has those of the starting version.
fn is_taken_away(places: [Place], i: Int, headings: Map<Text, Int>, added: Set<Text>) -> Bool {
  Place { was, now, stretch: _ } = places[i]
  if now == was { return false }
  if added.has(was[0]) { return true }
  if level(now) > 0 { return headings.has(now[0]) }
  neighbors = [places[..i].last_where(had_words), places[i + 1..].first_where(had_words)]
  neighbors.any(it => it?.now != it?.was)
}

fn had_words(place: Place) -> Bool { place.was.any(line => not line.is_blank()) }

// Whether `ones` changed some words in a way that `others` didn't.
fn has_own_change(ones: [Place], others: [Place]) -> Bool {
  for i, place in ones {
    if place.now == place.was or place.now == others[i].now { continue }
    if (place.was + place.now).any(line => not line.is_blank()) { return true }
  }

  false
}
