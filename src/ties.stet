// A page that was started from a waiting bundle's version has that bundle's words in it. So its own
// bundle is tied to that one, and can only go live after it.
import ../share/sources { Source }
import ./schedule { Named, Schedule }

// What has become of the change that a page builds on.
pub type Standing = scheduled(at: Moment) | unscheduled | discarded | deleted

// The page at `address` in `later` builds on `earlier`.
pub data Tie { address: Text, earlier: Named, later: Named, standing: Standing }

// Finds those that would be broken if the bundles in `ids` all went live at `at`, or were canceled
// if that's none.
pub fn broken_if(schedule: Schedule, ids: [Text], at: Moment?) -> List<Tie> {
  var broken = List<Tie>()
  for id, saved in schedule.bundles {
    time = (if ids.has(id) { at } else { saved.release_time() }) else continue
    for address, change in saved.changes {
      for source in change.builds_on {
        standing = standing_if(schedule, source, address, ids, at)
        if standing is :scheduled(sooner) and sooner < time { continue }
        broken.push(Tie(schedule, id, address, source, standing))
      }
    }
  }

  broken
}

// The ties of one of a bundle's pages, apart from those whose words have gone live.
pub fn of_page(schedule: Schedule, id: Text, address: Text, builds_on: [Source]) -> List<Tie> {
  builds_on.filter_map(source => {
    standing = standing_if(schedule, source, address, [], none)
    if standing is :scheduled(at) and at <= schedule.now { return none }
    Tie(schedule, id, address, source, standing)
  })
}

fn standing_if(
  schedule: Schedule,
  source: Source,
  address: Text,
  ids: [Text],
  at: Moment?,
) -> Standing {
  earlier = schedule.bundles.get(source.bundle_id) else return :deleted
  if earlier.changes.get(address)?.number != source.change_number { return :discarded }

  time = if ids.has(source.bundle_id) { at } else { earlier.release_time() }
  :scheduled(time else return :unscheduled)
}

fn Tie.new(schedule: Schedule, id: Text, address: Text, source: Source, standing: Standing) -> Tie {
  name = schedule.bundles.get(source.bundle_id)?.details.name else source.name
  Tie {
    address,
    earlier: Named { id: source.bundle_id, name },
    later: schedule.named(id),
    standing,
  }
}

// Why a move that breaks this tie is refused.
pub fn Tie.objection(self) -> Text {
  reason = match @standing {
    :scheduled(_) => "which has to go live first"
    :unscheduled => "which has to be on the schedule before it"
    :discarded => "which would no longer have that change"
    :deleted => "which has been deleted"
  }

  "{@address} in “{@later.name}” builds on “{@earlier.name}”, {reason}."
}
