// An earlier release saved ties with no trails, and passed no ties on. Only data from then needs
// this file.
import ../share/sources { Source }
import ./bundle { Change, Happening, Trail, Trails }
import ./page { Content }
import ./schedule { Schedule }
import ./wording

const unrecorded = Trail.lost(:unrecorded)

fn is_old(known: Trails, key: (Text, Int)) -> Bool {
  known.get(key) is none | some(:lost(:unrecorded))
}

// A copy of a page with an old tie is marked as having one too, for `trail_for` to find. Returns
// none if the tie isn't old.
pub fn passed_to_copy(known: Trails, source: Source) -> Trail? {
  if is_old(known, source.key()) { unrecorded } else { none }
}

// An old tie's trail can only be worked out if the page still starts from the other's version as
// that stands, and the two aren't part of a longer chain.
pub fn trail_for(
  schedule: Schedule,
  id: Text,
  address: Text,
  change: Change,
  source: Source,
  live: Content?,
) -> Trail {
  lender = schedule.bundles.get(source.bundle_id)?.changes.get(address) else return unrecorded
  is_as_copied = lender.number == source.change_number
    and lender.page?.content == change.base?.value
    and not schedule.bundle(id).history.any(it => it.happening == Happening.checked(address))
  is_in_chain = not schedule.still_waiting(lender, address).is_empty()
    or schedule.bundles.any((_, other) => other.changes.any((at, later) => {
      if later.builds_on.is_empty() { return false }
      key = schedule.source(id, change).for_copy(address, at).key()
      later.builds_on.any(it => it.key() == key) and is_old(later.trails, key)
    }))

  if not is_as_copied or is_in_chain { return unrecorded }
  :lines(Frozen.of(wording.own_lines(lender, wording.tally(live), Set())))
}
