// What a publisher does to the schedule. Each call takes a bundle and any `others` that go with it,
// since bundles that link to each other can only come and go together. To carry changes forward as
// well, `carry` is the stamp of the pages that the dialog showed.
import calls { Seen }
import server/backend { Now, Tx, User }
import ./access
import ./bundle { Happening, Revision }
import ./carrying { Plan }
import ./forecast
import ./forecast { Forecast }
import ./roles { Role }
import ./schedule { is_moved }
import ./state
import ./state { State }

pub type Timing = now | at(Moment) | canceled

// Says what would go wrong if these bundles were given this timing, and changes nothing.
export query foresee(
  user: User,
  db: State,
  now: Now,
  ids: List<Text>,
  timing: Timing,
  is_carrying: Bool = false,
) -> Forecast {
  at: Moment? = match timing {
    :now => now
    :at(moment) => max(moment, now)
    :canceled => none
  }

  whole = access.schedule(db, user, now)
  if not is_carrying { return Forecast(whole, ids, at) }
  forecast.with_carry(whole, Plan(whole, ids, ids, at), ids, at)
}

// Schedules them, or moves those that already have a time.
export mutation schedule(
  user: User,
  edit db: State,
  edit tx: Tx,
  seen: Seen<Revision>,
  others: List<Revision>,
  at: Moment,
  // allow(unchecked-edit): With carrying off, there's no page to have seen.
  carry: Seen<Text?> = Seen.of(none),
) {
  set_times(edit db, user, tx, seen, others, at, carry, :scheduled(at))
}

export mutation release_now(
  user: User,
  edit db: State,
  edit tx: Tx,
  seen: Seen<Revision>,
  others: List<Revision>,
  // allow(unchecked-edit): With carrying off, there's no page to have seen.
  carry: Seen<Text?> = Seen.of(none),
) {
  set_times(edit db, user, tx, seen, others, tx.now, carry, :released)
}

// Makes them drafts again.
export mutation cancel(
  user: User,
  edit db: State,
  edit tx: Tx,
  seen: Seen<Revision>,
  others: List<Revision>,
  // allow(unchecked-edit): With carrying off, there's no page to have seen.
  carry: Seen<Text?> = Seen.of(none),
) {
  set_times(edit db, user, tx, seen, others, none, carry, :canceled)
}

// Says what `carry_forward` would do.
export query foresee_carry(user: User, db: State, now: Now, id: Text) -> Forecast {
  _ = access.bundle(db, user, now, id, :carry)
  whole = access.schedule(db, user, now)
  forecast.with_carry(whole, Plan(whole, [id], [], none), [], none)
}

// Carries a scheduled or live bundle's changes forward, without moving it.
export mutation carry_forward(
  user: User,
  edit db: State,
  edit tx: Tx,
  id: Text,
  shown: Seen<Text?>,
) {
  _ = access.bundle(db, user, tx.now, id, :carry)
  plan = Plan(access.schedule(db, user, tx.now), [id], [], none)
  save_carried(edit db, user, tx, plan, shown)
  check_schedule(db, user, tx.now)
}

// All that a move needs, apart from leaving the schedule sound.
pub spec fn may_move_all(db: State, user: User, now: Moment, all: [Revision], at: Moment?) -> Bool {
  every i in 0..all.size {
    may_move(db, user, now, all[i], at) and every j in 0..i { all[j].id != all[i].id }
  }
}

spec fn may_move(db: State, user: User, now: Moment, seen: Revision, at: Moment?) -> Bool {
  saved = db.bundle(seen.id) else return false
  user.role >= Role.publisher.rank()
    and seen.number == saved.history.size
    and not saved.is_released(now)
    and match at {
      some(moment) => moment >= now and not saved.changes.is_empty()
      none => saved.stage is :scheduled(_)
    }
}

// Just these bundles have the new time, and no page has changed.
spec fn has_moved(db: State, before: State, all: [Revision], at: Moment?) -> Bool {
  every id: Text {
    is_moved(id, db.bundle(id), before.bundle(id), all.map(it => it.id), at)
  }
}

fn set_times(
  edit db: State,
  user: User,
  tx: Tx,
  seen: Seen<Revision>,
  others: [Revision],
  at: Moment?,
  carry: Seen<Text?>,
  happening: Happening,
) {
  spec all = [seen.value] + others
  claim if succeeds { (at else tx.now) >= tx.now }
  claim if succeeds or may_move_all(old db, user, tx.now, all, at) {
    has_moved(db, old db, all, at) and succeeds == db.is_sound(tx.now)
  }

  ids = ([seen.value] + others).map(it => it.id)
  plan = if carry.value is none {
    Plan {}
  } else {
    Plan(access.schedule(db, user, tx.now), ids, ids, at)
  }

  move_each(edit db, user, tx, seen, others, at, happening)
  if carry.value is not none { save_carried(edit db, user, tx, plan, carry) }
  check_schedule(db, user, tx.now)
}

fn save_carried(edit db: State, user: User, tx: Tx, plan: Plan, shown: Seen<Text?>) {
  shown.check_unchanged(
    plan.stamp(),
    "The pages to carry forward have changed since you saw them. Look them over, and try again.",
  )

  for id in Set.of(plan.carried.map(it => it.id)) {
    var saved =
      copy access.open(user, db.bundles.get(id) else panic("the plan came from this state"))
    pages = plan.carried.filter(it => it.id == id)
    for page in pages { saved.changes[page.address] = page.change }
    saved.record(:carried_into(pages.map(it => it.address)), user.id, tx.now)
    db.save(id, saved)
  }
}

fn move_each(
  edit db: State,
  user: User,
  tx: Tx,
  seen: Seen<Revision>,
  others: [Revision],
  at: Moment?,
  happening: Happening,
) {
  spec all = [seen.value] + others
  claim if succeeds {
    has_moved(db, old db, all, at) and (at else tx.now) >= tx.now
  }

  claim if may_move_all(old db, user, tx.now, all, at) { succeeds }

  set_time(edit db, user, tx, seen, at, happening)
  for done, other in others {
    invariant every id: Text {
      identical(db.bundle(id), (old db).bundle(id)) or any i in 0..=done { all[i].id == id }
    }

    invariant every i in 0..=done {
      db.bundle(all[i].id) is some(moved)
        and (old db).bundle(all[i].id) is some(was)
        and moved.history.size > was.history.size
        and moved.release_time() == at
    }

    invariant every id: Text {
      if db.bundles.row(id) is some(row) and (old db).bundles.row(id) is some(was) {
        identical(access.open(user, row).changes, access.open(user, was).changes)
      }
    }

    set_time(edit db, user, tx, Seen.of(other), at, happening)
  }
}

fn set_time(
  edit db: State,
  user: User,
  tx: Tx,
  seen: Seen<Revision>,
  at: Moment?,
  happening: Happening,
) {
  claim succeeds == may_move(old db, user, tx.now, seen.value, at)
  claim if succeeds {
    db.bundle(seen.value.id) is some(moved)
      and (old db).bundle(seen.value.id) is some(was)
      and identical(moved.changes, was.changes)
      and moved.history.size > was.history.size
      and moved.release_time() == at
  }

  claim every other: Text {
    other == seen.value.id or identical(db.bundle(other), (old db).bundle(other))
  }

  id = seen.value.id
  var saved = access.bundle(db, user, tx.now, id, :schedule)
  seen.check_unchanged(
    saved.revision(id),
    "“{saved.details.name}” has changed since you saw it. Look it over, and try again.",
  )
  if at is some(moment) and moment < tx.now {
    fail calls.invalid("That time has passed. Choose a later one, or release it now.")
  }

  if at is none and saved.release_time() is none {
    fail calls.invalid("“{saved.details.name}” isn't scheduled.")
  }

  if at is not none and saved.changes.is_empty() {
    fail calls.invalid("“{saved.details.name}” has no changes in it yet.")
  }

  saved.stage = if at is some(moment) { :scheduled(moment) } else { :draft }
  saved.record(happening, user.id, tx.now)
  db.save(id, saved)
}

// Refuses the change that's being made if it has spoiled the schedule, and then none of it is
// saved. `State.rules` would stop it too, but couldn't say which page is at fault.
pub fn check_schedule(db: State, user: User, now: Moment) {
  claim succeeds == db.is_sound(now)

  whole = access.schedule(db, user, now)
  proof state.any_reading_will_do(db, whole)
  outlook = Forecast(whole, [], none)
  if outlook.objection() is some(reason) { fail calls.invalid(reason) }
}
