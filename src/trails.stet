// Keeps track of which of a page's lines are a waiting bundle's, so that combining can tell when
// they've gone.
import ../share/sources
import ../share/sources { Source }
import ./bundle { Change, Happening, Trail, Trails }
import ./page { Content }
import ./schedule { Schedule }
import ./wording
import ./wording { Rewrite, Tally }

// The lines of a version that are `source`'s words, or were made from them.
pub data Loan { source: Source, lines: List<Text> }

// Whose words a page gets if it's written from the version of `address` in the waiting bundle `id`.
// That bundle comes first, and then those that it builds on. `live` is the page that visitors have.
pub fn loans(
  schedule: Schedule,
  id: Text,
  address: Text,
  change: Change,
  live: Content?,
) -> List<Loan> {
  claim if change.page is not none {
    result.first()?.source == schedule.source(id, change)
      and every loan in result[1..] { change.builds_on.has(loan.source) }
  }

  content = change.page?.content else return []
  ties = waiting(schedule, id, address, change, live)
  on_page = wording.tally(content)
  public = wording.tally(live)
  var traced = List<Loan>()
  if ties.any(it => it.1 is :lines(_)) {
    rewrite = Rewrite(change.base?.value, content)
    for (source, trail) in ties {
      invariant every loan in traced { change.builds_on.has(loan.source) }

      :lines(lines) = trail else continue
      traced.push(Loan { source, lines: beyond(rewrite.follow(lines), on_page, public) })
    }
  }

  // Where the trail is lost, any of this bundle's own lines may be the other's.
  own = own_lines(change, public, Set.of(traced.flat_map(loan => loan.lines)))
  untraced = ties.filter(it => it.1 is :lost(_)).map(it => Loan { source: it.0, lines: own })
  passed_on = (traced + untraced).filter(loan => not loan.lines.is_empty())
  [Loan { source: schedule.source(id, change), lines: own }] + passed_on
}

// Those of `lines` that are in `counts` more often than in `others`.
pub fn beyond(lines: [Text], counts: Tally, others: Tally) -> List<Text> {
  lines.filter(line => wording.count(counts, line) > wording.count(others, line))
}

// The lines that a change wrote. "I've checked" can hide one in its starting version, so this also
// has any that's neither public nor `borrowed`.
fn own_lines(change: Change, public: Tally, borrowed: Set<Text>) -> List<Text> {
  (own, start) = (wording.tally(change.page?.content), wording.tally(change.base?.value))
  own.keys().filter(line => {
    times = wording.count(own, line)
    times > wording.count(start, line)
      or (times > wording.count(public, line) and not borrowed.has(line))
  })
}

pub fn of_loans(all: [Loan]) -> Trails {
  Map.of(all, loan => (loan.source.key(), Trail.lines(Frozen.of(loan.lines))))
}

// The trails of a copy at `to`, if the page at `from` builds on `lenders` and has these trails. An
// old tie is still marked as one, for `worked_out` to find.
pub fn of_copy(lenders: [Source], known: Trails, from: Text, to: Text) -> Trails {
  Map.of(lenders, source => {
    is_old = known.get(source.key()) is none | some(:lost(:unrecorded))
    (source.for_copy(from, to).key(), Trail.lost(if is_old { :unrecorded } else { :copied }))
  })
}

// What a change builds on that hasn't gone live, and the trail of each.
pub fn waiting(
  schedule: Schedule,
  id: Text,
  address: Text,
  change: Change,
  live: Content?,
) -> List<(Source, Trail)> {
  claim every it in result { change.builds_on.has(it.0) }

  still_waiting(schedule, address, change).map(source => {
    trail =
      change.trails.get(source.key()) else worked_out(schedule, id, address, change, source, live)
    (copy source, copy trail)
  })
}

fn still_waiting(schedule: Schedule, address: Text, change: Change) -> List<Source> {
  sources.once_each(change.builds_on).filter(it => not schedule.has_gone_live(it, address))
}

// An earlier release kept no trails, and passed no ties on. So one can only be worked out if the
// page still starts from the other's version as that stands, and the two aren't part of a longer
// chain.
fn worked_out(
  schedule: Schedule,
  id: Text,
  address: Text,
  change: Change,
  source: Source,
  live: Content?,
) -> Trail {
  lost = Trail.lost(:unrecorded)
  lender = schedule.bundles.get(source.bundle_id)?.changes.get(address) else return lost
  is_as_copied = lender.number == source.change_number
    and lender.page?.content == change.base?.value
    and not schedule.bundle(id).history.any(it => it.happening == Happening.checked(address))
  is_in_chain = not still_waiting(schedule, address, lender).is_empty()
    or schedule.bundles.any((_, other) => other.changes.any((at, later) => {
      if later.builds_on.is_empty() { return false }
      key = schedule.source(id, change).for_copy(address, at).key()
      later.builds_on.any(it => it.key() == key) and (later.trails.get(key) else lost) == lost
    }))

  if not is_as_copied or is_in_chain { return lost }
  :lines(Frozen.of(own_lines(lender, wording.tally(live), Set())))
}

// A change's trails once its starting version is replaced, after which its edits can't be seen.
pub fn brought_along(change: Change) -> Trails {
  content = change.page?.content else return change.trails
  rewrite = Rewrite(change.base?.value, content)
  var trails = copy change.trails
  for _, edit trail in trails {
    if trail is :lines(lines) { trail = :lines(Frozen.of(rewrite.follow(lines))) }
  }

  trails
}
