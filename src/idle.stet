// A waiting change that would leave its page just as it was is often an ending that has lost what
// it was meant to end, as when a sale is moved behind it. It may be harmless, so it's only a
// warning.
import ./schedule { Named, Schedule }
import ./timeline
import ./timeline { Version }

pub data IdleChange { bundle: Named, address: Text, is_removal: Bool }

// Finds them at these addresses, earliest first.
pub fn among(schedule: Schedule, versions: [Version], addresses: Set<Text>) -> List<IdleChange> {
  // No waiting change does nothing without a warning.
  claim every version in versions {
    if version.at > schedule.now
        and addresses.has(version.address)
        and does_nothing(versions, version) {
      any it in result { it.is_about(version) }
    }
  }

  // Nor is there a warning without cause.
  claim every it in result {
    addresses.has(it.address) and any version in versions {
      it.is_about(version) and version.at > schedule.now and does_nothing(versions, version)
    }
  }

  waiting = versions.filter(it => it.at > schedule.now and addresses.has(it.address))
  waiting.filter(it => does_nothing(versions, it)).sorted_by(it => it.at).map(it => IdleChange {
    bundle: schedule.named(it.bundle_id),
    address: it.address,
    is_removal: it.page is none,
  })
}

spec fn IdleChange.is_about(self, version: Version) -> Bool {
  @bundle.id == version.bundle_id
    and @address == version.address
    and @is_removal == (version.page is none)
}

fn does_nothing(versions: [Version], later: Version) -> Bool {
  // It has just the words of the version that it replaces. With none to replace, it's a removal.
  claim if any it in versions { it.address == later.address and it.at < later.at } {
    any earlier in versions {
      is_just_before(versions, earlier, later)
        and result == (earlier.page?.content == later.page?.content)
    }
  } else {
    result == (later.page is none)
  }

  timeline.last_before(versions, later.address, later.at)?.page?.content == later.page?.content
}

spec fn is_just_before(versions: [Version], earlier: Version, later: Version) -> Bool {
  earlier.address == later.address and earlier.at < later.at and every other in versions {
    other.address != later.address or not (earlier.at < other.at < later.at)
  }
}
