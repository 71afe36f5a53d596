// Finds where two bundles would change one page at the same moment.
import ./timeline { Version }

// Two bundles change `address` at the same moment, so one of them wouldn't be seen whole.
pub data Clash { at: Moment, address: Text, bundle_id: Text, other_bundle_id: Text }

pub spec fn none_clash(versions: [Version], now: Moment) -> Bool {
  every one in versions {
    every other in versions {
      if one.at >= now and one.at == other.at and one.address == other.address {
        one.bundle_id == other.bundle_id
      }
    }
  }
}

pub fn find_from(versions: [Version], now: Moment) -> List<Clash> {
  claim result.is_empty() == none_clash(versions, now)

  coming = versions.filter(version => version.at >= now)
  coming.flat_map(one => coming.filter_map(other => clash_between(one, other)))
}

// Each pair comes up twice, so this only reports it in one order.
fn clash_between(one: Version, other: Version) -> Clash? {
  if one.at != other.at or one.address != other.address or one.bundle_id >= other.bundle_id {
    return none
  }

  Clash {
    at: one.at,
    address: one.address,
    bundle_id: one.bundle_id,
    other_bundle_id: other.bundle_id,
  }
}
