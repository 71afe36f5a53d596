// A move that's only supposed, to see what the schedule would be after it.
import ./bundle { Bundle }

pub type Move =
  | no_move
  | go_live(ids: List<Text>, at: Moment)
  | cancel(ids: List<Text>)
  | carry_from(id: Text)  // No time changes, but the pages at this bundle's addresses are carried.

// The bundles whose time it sets or takes away.
pub fn Move.moved_ids(self) -> List<Text> {
  match self {
    :go_live(ids, _) | :cancel(ids) => ids
    :no_move | :carry_from(_) => []
  }
}

// The bundles that the publisher chose. It's at their addresses that pages are carried, and that
// changes which would do nothing are pointed out.
pub fn Move.chosen_ids(self) -> List<Text> {
  if self is :carry_from(id) { [id] } else { @moved_ids() }
}

// When a bundle would go live, or none if it would be off the schedule.
pub fn Move.time_of(self, id: Text, saved: Bundle) -> Moment? {
  claim result == time_if(id, saved, self)

  match self {
    :go_live(ids, at) if ids.has(id) => at
    :cancel(ids) if ids.has(id) => none
    else => saved.release_time()
  }
}

// What claims say in place of `time_of`.
pub spec fn time_if(id: Text, saved: Bundle, move: Move) -> Moment? {
  if move is :go_live(ids, at) and ids.has(id) { return at }
  if move is :cancel(ids) and ids.has(id) { return none }
  if saved.stage is :scheduled(time) { time } else { none }
}
