// Keeps track of which of a page's lines are a waiting bundle's, so that combining can tell when
// they've gone.
import ../share/sources { Source }
import ./bundle { Change, Trail, Trails }
import ./old_ties
import ./page { Content }
import ./schedule { Schedule }
import ./wording
import ./wording { Rewrite, Tally }

// The lines of a version that are `source`'s words, or were made from them.
pub data Loan { source: Source, lines: List<Text> }

// Whose words a page gets if it's written from the version of `address` in the waiting bundle `id`.
// That bundle comes first, and then those that it builds on. `live` is the page that visitors have.
pub fn loans(
  schedule: Schedule,
  id: Text,
  address: Text,
  change: Change,
  live: Content?,
) -> List<Loan> {
  claim if change.page is not none {
    result.first()?.source == schedule.source(id, change)
      and every loan in result[1..] { change.builds_on.has(loan.source) }
  }

  content = change.page?.content else return []
  ties = waiting(schedule, id, address, change, live)
  on_page = wording.tally(content)
  public = wording.tally(live)
  var traced = List<Loan>()
  if ties.any(it => it.1 is :lines(_)) {
    rewrite = Rewrite(change.base?.value, content)
    for (source, trail) in ties {
      invariant every loan in traced { change.builds_on.has(loan.source) }

      :lines(lines) = trail else continue
      traced.push(Loan { source, lines: beyond(rewrite.follow(lines), on_page, public) })
    }
  }

  // Where the trail is lost, any of this bundle's own lines may be the other's.
  own = wording.own_lines(change, public, Set.of(traced.flat_map(loan => loan.lines)))
  untraced = ties.filter(it => it.1 is :lost(_)).map(it => Loan { source: it.0, lines: own })
  passed_on = (traced + untraced).filter(loan => not loan.lines.is_empty())
  [Loan { source: schedule.source(id, change), lines: own }] + passed_on
}

// Those of `lines` that are in `counts` more often than in `others`.
pub fn beyond(lines: [Text], counts: Tally, others: Tally) -> List<Text> {
  lines.filter(line => wording.count(counts, line) > wording.count(others, line))
}

pub fn of_loans(all: [Loan]) -> Trails {
  Map.of(all, loan => (loan.source.key(), Trail.lines(Frozen.of(loan.lines))))
}

// The trails of a copy at `to`, if the page at `from` builds on `lenders` and has these trails.
pub fn of_copy(lenders: [Source], known: Trails, from: Text, to: Text) -> Trails {
  Map.of(lenders, source => {
    trail = old_ties.passed_to_copy(known, source) else Trail.lost(:copied)
    (source.for_copy(from, to).key(), trail)
  })
}

// These trails, without those of the sources whose words can't be told from a writer's typing.
pub fn losing(take known: Trails, untraceable: [Source]) -> Trails {
  for source in untraceable { known[source.key()] = :lost(:typed_meanwhile) }
  known
}

// What a change builds on that hasn't gone live, and the trail of each.
pub fn waiting(
  schedule: Schedule,
  id: Text,
  address: Text,
  change: Change,
  live: Content?,
) -> List<(Source, Trail)> {
  claim every it in result { change.builds_on.has(it.0) }

  schedule.still_waiting(change, address).map(source => {
    trail = change.trails.get(source.key())
      else old_ties.trail_for(schedule, id, address, change, source, live)
    (copy source, copy trail)
  })
}

// A change's trails once its starting version is replaced, after which its edits can't be seen.
pub fn brought_along(change: Change) -> Trails {
  content = change.page?.content else return change.trails
  rewrite = Rewrite(change.base?.value, content)
  var trails = copy change.trails
  for _, edit trail in trails {
    if trail is :lines(lines) { trail = :lines(Frozen.of(rewrite.follow(lines))) }
  }

  trails
}
