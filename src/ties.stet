// A page that was started from a waiting bundle's version, or combined with it, has that bundle's
// words in it. So its own bundle is tied to that one, and can only go live after it.
import ../share/sources
import ../share/sources { Source }
import ./bundle { Bundle, Hold, Trails }
import ./move { Move, time_if }
import ./schedule { Named, Schedule }

// What has become of the change that a page builds on.
pub type Standing = scheduled(at: Moment) | unscheduled | discarded | deleted

// The page at `address` in `later` builds on `earlier`. `hold` is why combining can't end that.
pub data Tie { address: Text, earlier: Named, later: Named, standing: Standing, hold: Hold? }

// The bundle that a page took words from, so long as it has that very change.
spec fn holder(schedule: Schedule, source: Source, address: Text) -> Bundle? {
  found = try schedule.bundles.get(source.bundle_id)
  if (try found.changes.get(source.address else address)).number == source.change_number {
    found
  } else {
    none
  }
}

spec fn comes_before(
  schedule: Schedule,
  source: Source,
  address: Text,
  move: Move,
  time: Moment,
) -> Bool {
  holder(schedule, source, address) is some(earlier)
    and time_if(source.bundle_id, earlier, move) is some(sooner)
    and sooner < time
}

// If this bundle has a time, all that it builds on has an earlier one.
spec fn is_in_order(schedule: Schedule, id: Text, saved: Bundle, move: Move) -> Bool {
  time = time_if(id, saved, move) else return true
  every address, change in saved.changes {
    every source in change.builds_on { comes_before(schedule, source, address, move, time) }
  }
}

pub spec fn all_hold(schedule: Schedule, move: Move) -> Bool {
  every id, saved in schedule.bundles { is_in_order(schedule, id, saved, move) }
}

// Supposing a move comes to the same as making it.
pub proof fn same_once_moved(before: Schedule, after: Schedule, move: Move) {
  require after.is_moved(before, move)
  claim all_hold(before, move) == all_hold(after, :no_move)
}

// Finds the ties that would be broken if that move were made.
pub fn broken_if(schedule: Schedule, move: Move) -> List<Tie> {
  claim result.is_empty() == all_hold(schedule, move)

  var broken = List<Tie>()
  for id, saved in schedule.bundles { broken.append(broken_in(schedule, id, saved, move)) }

  broken
}

fn broken_in(schedule: Schedule, id: Text, saved: Bundle, move: Move) -> List<Tie> {
  claim result.is_empty() == is_in_order(schedule, id, saved, move)

  time = move.time_of(id, saved) else return []
  later = Named { id, name: saved.details.name }
  var broken = List<Tie>()
  for address, change in saved.changes {
    invariant broken.is_empty() == every key, other in saved.changes {
      _rest.has(key)
        or every source in other.builds_on { comes_before(schedule, source, key, move, time) }
    }

    ties = sources.once_each(change.builds_on)
      .map(source => tie_if(schedule, later, address, source, change.trails, move))
    broken.append(ties.filter(tie => not (tie.standing is :scheduled(sooner) and sooner < time)))
  }

  broken
}

// If no tie is broken, there's no moment at which a page is live and what it copied from isn't.
pub proof fn no_words_get_out(schedule: Schedule, moment: Moment) {
  require broken_if(schedule, :no_move).is_empty()
  claim every _, saved in schedule.bundles {
    every address, change in saved.changes {
      every source in change.builds_on {
        if saved.is_released(moment) {
          holder(schedule, source, address) is some(earlier) and earlier.is_released(moment)
        }
      }
    }
  }
}

// The ties of one of a bundle's pages, apart from those whose words have gone live.
pub fn of_page(
  schedule: Schedule,
  id: Text,
  address: Text,
  builds_on: [Source],
  trails: Trails,
) -> List<Tie> {
  ties = sources.once_each(builds_on)
    .map(source => tie_if(schedule, schedule.named(id), address, source, trails, :no_move))
  ties.filter(tie => not (tie.standing is :scheduled(at) and at <= schedule.now))
}

// The pages that build on the bundle `id`, until that has gone live.
pub fn built_on(schedule: Schedule, id: Text) -> List<Tie> {
  var found = List<Tie>()
  for other, saved in schedule.bundles {
    for address, change in saved.changes {
      own = change.builds_on.filter(source => source.bundle_id == id)
      found.append(of_page(schedule, other, address, own, change.trails))
    }
  }

  found
}

fn tie_if(
  schedule: Schedule,
  later: Named,
  address: Text,
  source: Source,
  trails: Trails,
  move: Move,
) -> Tie {
  claim every time: Moment {
    (result.standing is :scheduled(sooner) and sooner < time)
      == comes_before(schedule, source, address, move, time)
  }

  hold: Hold? = if trails.get(source.key()) is some(:lost(reason)) { reason } else { none }
  id = source.bundle_id
  saved = schedule.bundles.get(id) else return Tie {
    address,
    earlier: Named { id, name: source.name },
    later,
    standing: :deleted,
    hold,
  }

  number = saved.changes.get(source.address_for(address))?.number
  standing: Standing = if number != source.change_number {
    :discarded
  } else if move.time_of(id, saved) is some(moment) {
    :scheduled(moment)
  } else {
    :unscheduled
  }

  Tie { address, earlier: Named { id, name: saved.details.name }, later, standing, hold }
}

// Why a move that breaks this tie is refused.
pub fn Tie.objection(self) -> Text {
  reason = match @standing {
    :scheduled(_) => "which has to go live first"
    :unscheduled => "which has to be on the schedule before it"
    :discarded => "which would no longer have that change"
    :deleted => "which has been deleted"
  }

  "{@address} in “{@later.name}” builds on “{@earlier.name}”, {reason}."
}
