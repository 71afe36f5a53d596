// Keeps track of which of a page's lines are a waiting bundle's, so that combining can tell when
// they've gone.
import ../share/sources
import ../share/sources { Source }
import ./bundle { Change, Trail, Trails }
import ./page { Content }
import ./schedule { Schedule }
import ./wording
import ./wording { Rewrite, Tally }

// The lines of a version that are `source`'s words, or were made from them.
pub data Loan { source: Source, lines: List<Text> }

// Whose words a page gets if it's written from the version of `address` in the waiting bundle `id`.
// That bundle comes first, and then those that it builds on. `live` is the page that visitors have.
pub fn loans(
  schedule: Schedule,
  id: Text,
  address: Text,
  change: Change,
  live: Content?,
) -> List<Loan> {
  claim if change.page is not none {
    result.first()?.source == schedule.source(id, change)
      and every loan in result[1..] { change.builds_on.has(loan.source) }
  }

  content = change.page?.content else return []
  ties = waiting(schedule, address, change)
  on_page = wording.tally(content)
  public = wording.tally(live)
  var traced = List<Loan>()
  if ties.any(it => it.1 is :lines(_)) {
    rewrite = Rewrite(change.base?.value, content)
    for (source, trail) in ties {
      :lines(lines) = trail else continue
      traced.push(Loan { source, lines: beyond(rewrite.follow(lines), on_page, public) })
    }
  }

  // Where the trail is lost, any of this bundle's own lines may be the other's.
  own = own_lines(change, public, Set.of(traced.flat_map(loan => loan.lines)))
  untraced = ties.filter(it => it.1 is :lost(_)).map(it => Loan { source: it.0, lines: own })
  passed_on = (traced + untraced).filter(loan => not loan.lines.is_empty())
  [Loan { source: schedule.source(id, change), lines: own }] + passed_on
}

// Those of `lines` that are in `counts` more often than in `others`.
pub fn beyond(lines: [Text], counts: Tally, others: Tally) -> List<Text> {
  lines.filter(line => wording.count(counts, line) > wording.count(others, line))
}

// The lines that a change wrote. "I've checked" can hide one in its starting version, so this also
// has any that's neither public nor `borrowed`.
fn own_lines(change: Change, public: Tally, borrowed: Set<Text>) -> List<Text> {
  (own, start) = (wording.tally(change.page?.content), wording.tally(change.base?.value))
  own.keys().filter(line => {
    times = wording.count(own, line)
    times > wording.count(start, line)
      or (times > wording.count(public, line) and not borrowed.has(line))
  })
}

pub fn of_loans(all: [Loan]) -> Trails {
  Map.of(all, loan => (loan.source.key(), Trail.lines(Frozen.of(loan.lines))))
}

// What a change builds on that hasn't gone live, and the trail of each.
pub fn waiting(schedule: Schedule, address: Text, change: Change) -> List<(Source, Trail)> {
  claim every it in result { change.builds_on.has(it.0) }

  ties = sources.once_each(change.builds_on).filter(it => not schedule.has_gone_live(it, address))
  ties.map(source => (copy source, change.trails.get(source.key()) else Trail.lost(:unrecorded)))
}

// A change's trails once its starting version is replaced, after which its edits can't be seen.
pub fn brought_along(change: Change) -> Trails {
  content = change.page?.content else return change.trails
  rewrite = Rewrite(change.base?.value, content)
  var trails = copy change.trails
  for _, edit trail in trails {
    if trail is :lines(lines) { trail = :lines(Frozen.of(rewrite.follow(lines))) }
  }

  trails
}
