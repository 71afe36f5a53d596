// What a publisher does to the schedule. Each call takes a bundle and any `others` that go with it,
// since bundles that link to each other can only come and go together. To carry changes forward as
// well, `carry` is the stamp of the pages that the dialog showed.
import calls { Seen }
import server/backend { Now, Tx, User }
import ./access
import ./bundle { Happening, Revision, Stage }
import ./carrying { Plan }
import ./forecast
import ./forecast { Forecast }
import ./move { Move }
import ./roles { Role }
import ./schedule { is_moved }
import ./state
import ./state { State }

pub type Timing = now | at(Moment) | canceled

// The dialog takes a time that has passed for now, though setting it is then refused.
pub fn Timing.move_of(self, ids: [Text], now: Moment) -> Move {
  match self {
    :now => :go_live(ids, now)
    :at(moment) => :go_live(ids, max(moment, now))
    :canceled => :cancel(ids)
  }
}

// The release time that a publisher asks for, in the terms that claims use.
pub spec fn Timing.asked_for(self, now: Moment) -> Moment? {
  match self {
    :now => now
    :at(moment) => moment
    :canceled => none
  }
}

// Says what would go wrong if these bundles were given this timing, and changes nothing.
export query foresee(
  user: User,
  db: State,
  now: Now,
  ids: List<Text>,
  timing: Timing,
  is_carrying: Bool = false,
) -> Forecast {
  (whole, move) = (access.schedule(db, user, now), timing.move_of(ids, now))
  if not is_carrying { return Forecast(whole, move) }
  forecast.with_carry(whole, plan_for(db, user, now, move, is_carrying), move)
}

// Schedules them, or moves those that already have a time.
export mutation schedule(
  user: User,
  edit db: State,
  edit tx: Tx,
  seen: Seen<Revision>,
  others: List<Revision>,
  at: Moment,
  // allow(unchecked-edit): With carrying off, there's no page to have seen.
  carry: Seen<Text?> = Seen.of(none),
) {
  set_times(edit db, user, tx, seen, others, :at(at), carry)
}

export mutation release_now(
  user: User,
  edit db: State,
  edit tx: Tx,
  seen: Seen<Revision>,
  others: List<Revision>,
  // allow(unchecked-edit): With carrying off, there's no page to have seen.
  carry: Seen<Text?> = Seen.of(none),
) {
  set_times(edit db, user, tx, seen, others, :now, carry)
}

// Makes them drafts again.
export mutation cancel(
  user: User,
  edit db: State,
  edit tx: Tx,
  seen: Seen<Revision>,
  others: List<Revision>,
  // allow(unchecked-edit): With carrying off, there's no page to have seen.
  carry: Seen<Text?> = Seen.of(none),
) {
  set_times(edit db, user, tx, seen, others, :canceled, carry)
}

// Says what `carry_forward` would do.
export query foresee_carry(user: User, db: State, now: Now, id: Text) -> Forecast {
  _ = access.bundle(db, user, now, id, :carry)
  (whole, move) = (access.schedule(db, user, now), Move.carry_from(id))
  forecast.with_carry(whole, Plan(whole, move), move)
}

// Carries a scheduled or live bundle's changes forward, without moving it.
export mutation carry_forward(
  user: User,
  edit db: State,
  edit tx: Tx,
  id: Text,
  shown: Seen<Text?>,
) {
  _ = access.bundle(db, user, tx.now, id, :carry)
  plan = Plan(access.schedule(db, user, tx.now), :carry_from(id))
  save_carried(edit db, user, tx, plan, shown)
  check_schedule(db, user, tx.now)
}

// All that a move needs, apart from leaving the schedule sound.
pub spec fn may_move_all(
  db: State,
  user: User,
  now: Moment,
  all: [Revision],
  timing: Timing,
) -> Bool {
  every i in 0..all.size {
    may_move(db, user, now, all[i], timing) and every j in 0..i { all[j].id != all[i].id }
  }
}

spec fn may_move(db: State, user: User, now: Moment, seen: Revision, timing: Timing) -> Bool {
  saved = db.bundle(seen.id) else return false
  user.role >= Role.publisher.rank()
    and seen.number == saved.history.size
    and not saved.is_released(now)
    and match timing.asked_for(now) {
      some(moment) => moment >= now and not saved.changes.is_empty()
      none => saved.stage is :scheduled(_)
    }
}

// Just the move's bundles have a new time, and no page has changed but those in `plan`.
spec fn has_moved(db: State, before: State, move: Move, plan: Plan) -> Bool {
  every id: Text {
    is_moved(id, db.bundle(id), plan.applied_to_bundle(id, before.bundle(id)), move)
  }
}

// What a move would carry, which is nothing with the switch off.
pub fn plan_for(db: State, user: User, now: Moment, move: Move, is_carrying: Bool) -> Plan {
  claim if not is_carrying { result.carried.is_empty() }
  claim every id: Text {
    if result.carried.get(id) is some(carried) {
      db.bundle(id) is some(saved) and not saved.is_released(now) and carried.fits(saved)
    }
  }

  if is_carrying { Plan(access.schedule(db, user, now), move) } else { Plan {} }
}

fn set_times(
  edit db: State,
  user: User,
  tx: Tx,
  seen: Seen<Revision>,
  others: [Revision],
  timing: Timing,
  carry: Seen<Text?>,
) {
  spec all = [seen.value] + others
  spec asked = timing.move_of(all.map(it => it.id), tx.now)
  spec planned = plan_for(old db, user, tx.now, asked, carry.value is not none)
  spec is_as_shown = carry.value is none or carry.value == planned.stamp()
  claim if succeeds {
    (timing.asked_for(tx.now) else tx.now) >= tx.now and is_as_shown
  }

  claim if succeeds or (may_move_all(old db, user, tx.now, all, timing) and is_as_shown) {
    has_moved(db, old db, asked, planned) and succeeds == db.is_sound(tx.now)
  }

  move = timing.move_of(([seen.value] + others).map(it => it.id), tx.now)
  plan = plan_for(db, user, tx.now, move, carry.value is not none)
  move_each(edit db, user, tx, seen, others, timing)
  if carry.value is not none { save_carried(edit db, user, tx, plan, carry) }
  check_schedule(db, user, tx.now)
}

fn save_carried(edit db: State, user: User, tx: Tx, plan: Plan, shown: Seen<Text?>) {
  claim succeeds == (shown.value == plan.stamp())
  claim if succeeds {
    every id: Text { is_carried(db, old db, plan, id) }
  }

  shown.check_unchanged(
    plan.stamp(),
    "The pages to carry forward have changed since you saw them. Look them over, and try again.",
  )

  for id, carried in plan.carried {
    invariant every other: Text {
      if _rest.has(other) or not plan.carried.has(other) {
        identical(db.bundles.row(other), (old db).bundles.row(other))
      } else {
        is_carried(db, old db, plan, other)
      }
    }

    var saved =
      copy access.open(user, db.bundles.get(id) else panic("the plan came from this state"))
    saved.changes = carried.changes
    saved.record(:carried_into(carried.addresses), user.id, tx.now)
    db.save(id, saved)
  }
}

// Whether this bundle has the plan's pages and an event for them, or is untouched if it has none.
spec fn is_carried(db: State, before: State, plan: Plan, id: Text) -> Bool {
  carried = plan.carried.get(id) else return identical(db.bundles.row(id), before.bundles.row(id))
  db.bundle(id) is some(saved)
    and before.bundle(id) is some(was)
    and identical(saved.changes, carried.changes)
    and saved.stage == was.stage
    and saved.history.size == was.history.size + 1
    and saved.history.last()?.happening == Happening.carried_into(carried.addresses)
}

fn move_each(
  edit db: State,
  user: User,
  tx: Tx,
  seen: Seen<Revision>,
  others: [Revision],
  timing: Timing,
) {
  proved require others.size < Size.max_items()  // so that a Move can hold all of their ids
  spec all = [seen.value] + others
  claim if succeeds {
    has_moved(db, old db, timing.move_of(all.map(it => it.id), tx.now), Plan {})
      and (timing.asked_for(tx.now) else tx.now) >= tx.now
  }

  claim if may_move_all(old db, user, tx.now, all, timing) { succeeds }

  set_time(edit db, user, tx, seen, timing)
  for done, other in others {
    invariant every id: Text {
      identical(db.bundle(id), (old db).bundle(id)) or any i in 0..=done { all[i].id == id }
    }

    invariant every i in 0..=done {
      db.bundle(all[i].id) is some(moved)
        and (old db).bundle(all[i].id) is some(was)
        and moved.history.size > was.history.size
        and moved.release_time() == timing.asked_for(tx.now)
    }

    invariant every id: Text {
      if db.bundles.row(id) is some(row) and (old db).bundles.row(id) is some(was) {
        identical(access.open(user, row).changes, access.open(user, was).changes)
      }
    }

    set_time(edit db, user, tx, Seen.of(other), timing)
  }
}

fn set_time(edit db: State, user: User, tx: Tx, seen: Seen<Revision>, timing: Timing) {
  claim succeeds == may_move(old db, user, tx.now, seen.value, timing)
  claim if succeeds {
    db.bundle(seen.value.id) is some(moved)
      and (old db).bundle(seen.value.id) is some(was)
      and identical(moved.changes, was.changes)
      and moved.history.size > was.history.size
      and moved.release_time() == timing.asked_for(tx.now)
  }

  claim every other: Text {
    other == seen.value.id or identical(db.bundle(other), (old db).bundle(other))
  }

  id = seen.value.id
  var saved = access.bundle(db, user, tx.now, id, :schedule)
  seen.check_unchanged(
    saved.revision(id),
    "“{saved.details.name}” has changed since you saw it. Look it over, and try again.",
  )
  if timing is :at(moment) and moment < tx.now {
    fail calls.invalid("That time has passed. Choose a later one, or release it now.")
  }

  if timing is :canceled and saved.release_time() is none {
    fail calls.invalid("“{saved.details.name}” isn't scheduled.")
  }

  if timing is not :canceled and saved.changes.is_empty() {
    fail calls.invalid("“{saved.details.name}” has no changes in it yet.")
  }

  (stage, happening): (Stage, Happening) = match timing {
    :now => (:scheduled(tx.now), :released)
    :at(moment) => (:scheduled(moment), :scheduled(moment))
    :canceled => (:draft, :canceled)
  }

  saved.stage = stage
  saved.record(happening, user.id, tx.now)
  db.save(id, saved)
}

// Refuses the change that's being made if it has spoiled the schedule, and then none of it is
// saved. `State.rules` would stop it too, but couldn't say which page is at fault.
pub fn check_schedule(db: State, user: User, now: Moment) {
  claim succeeds == db.is_sound(now)

  whole = access.schedule(db, user, now)
  proof state.any_reading_will_do(db, whole)
  outlook = Forecast(whole, :no_move)
  if outlook.objection() is some(reason) { fail calls.invalid(reason) }
}
