// A change replaces its whole page. So if another bundle gets to that page first, its work is
// undone, unless the later writer started from it. That may be meant, so it's only a warning.
import ./schedule { Named, Schedule }
import ./timeline { Version }

// `later` replaces the version of `address` that `earlier` left, and wasn't written from it.
pub data Overwrite { address: Text, earlier: Named, later: Named }

// Finds those to come in which either bundle is one of `ids`.
pub fn involving(schedule: Schedule, versions: [Version], ids: [Text]) -> List<Overwrite> {
  coming = versions.filter(version => version.at >= schedule.now and version.page is not none)
  found = coming.filter_map(version => overwrite_by(schedule, versions, version))
  found.filter(it => ids.has(it.earlier.id) or ids.has(it.later.id))
}

fn overwrite_by(schedule: Schedule, versions: [Version], later: Version) -> Overwrite? {
  before = versions.filter(version => version.address == later.address and version.at < later.at)
  earlier = try before.max_by(version => version.at)
  change = try (try schedule.bundles.get(later.bundle_id)).changes.get(later.address)
  if earlier.page?.content == change.base?.value { return none }

  Overwrite {
    address: later.address,
    earlier: schedule.named(earlier.bundle_id),
    later: schedule.named(later.bundle_id),
  }
}
