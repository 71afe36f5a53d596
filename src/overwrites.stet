// A change replaces or removes its whole page. So if another bundle gets to that page first, its
// work is undone, unless the later writer started from it. That may be meant, so it's only a
// warning.
import ./schedule { Named, Schedule }
import ./timeline
import ./timeline { Version }

// `later` replaces or removes the version of `address` that `earlier` left, and wasn't written from
// it. They can be combined if neither is a removal, and `later` has a starting version.
pub data Overwrite {
  address: Text,
  earlier: Named,
  later: Named,
  is_removal: Bool,
  can_combine: Bool,
}

// Whether `later` takes away the page that `earlier` left, and its writer hadn't seen those words.
spec fn loses_work(
  schedule: Schedule,
  versions: [Version],
  earlier: Version,
  later: Version,
) -> Bool {
  earlier.address == later.address
    and earlier.at < later.at
    and (every other in versions {
      identical(other, earlier)
        or other.address != later.address
        or not (earlier.at <= other.at < later.at)
    })
    and earlier.page is some(page)
    and schedule.bundles.get(later.bundle_id)?.changes.get(later.address) is some(change)
    and change.base?.value != page.content
}

// Finds those to come in which either bundle is one of `ids`.
pub fn involving(schedule: Schedule, versions: [Version], ids: [Text]) -> List<Overwrite> {
  // Nobody's work is lost without a warning.
  claim every earlier in versions {
    every later in versions {
      if later.at >= schedule.now
          and (ids.has(earlier.bundle_id) or ids.has(later.bundle_id))
          and loses_work(schedule, versions, earlier, later) {
        any it in result {
          it.address == later.address
            and it.earlier.id == earlier.bundle_id
            and it.later.id == later.bundle_id
        }
      }
    }
  }

  coming = versions.filter(version => version.at >= schedule.now)
  found = coming.filter_map(version => overwrite_by(schedule, versions, version))
  found.filter(it => ids.has(it.earlier.id) or ids.has(it.later.id))
}

fn overwrite_by(schedule: Schedule, versions: [Version], later: Version) -> Overwrite? {
  earlier = try timeline.last_before(versions, later.address, later.at)
  if earlier.page is none and later.page is none { return none }
  change = try (try schedule.bundles.get(later.bundle_id)).changes.get(later.address)
  if earlier.page?.content == change.base?.value { return none }

  Overwrite {
    address: later.address,
    earlier: schedule.named(earlier.bundle_id),
    later: schedule.named(later.bundle_id),
    is_removal: later.page is none,
    can_combine: earlier.page is not none and later.page is not none and change.base is not none,
  }
}
