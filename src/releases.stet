// What a publisher does to the schedule. Each call takes a bundle and any `others` that go with it,
// since bundles that link to each other can only come and go together.
import calls { Seen }
import server/backend { Now, Tx, User }
import ./access
import ./bundle { Happening, Revision }
import ./forecast
import ./forecast { Forecast }
import ./state { State }

pub type Timing = now | at(Moment) | canceled

// Says what would go wrong if these bundles were given this timing, and changes nothing.
export query foresee(user: User, db: State, now: Now, ids: List<Text>, timing: Timing) -> Forecast {
  at: Moment? = match timing {
    :now => now
    :at(moment) => max(moment, now)
    :canceled => none
  }

  Forecast(access.schedule(db, user, now), ids, at)
}

// Schedules them, or moves those that already have a time.
export mutation schedule(
  user: User,
  edit db: State,
  edit tx: Tx,
  seen: Seen<Revision>,
  others: List<Revision>,
  at: Moment,
) {
  set_times(edit db, user, tx, seen, others, at, :scheduled(at))
}

export mutation release_now(
  user: User,
  edit db: State,
  edit tx: Tx,
  seen: Seen<Revision>,
  others: List<Revision>,
) {
  set_times(edit db, user, tx, seen, others, tx.now, :released)
}

// Makes them drafts again.
export mutation cancel(
  user: User,
  edit db: State,
  edit tx: Tx,
  seen: Seen<Revision>,
  others: List<Revision>,
) {
  set_times(edit db, user, tx, seen, others, none, :canceled)
}

fn set_times(
  edit db: State,
  user: User,
  tx: Tx,
  seen: Seen<Revision>,
  others: [Revision],
  at: Moment?,
  happening: Happening,
) {
  set_time(edit db, user, tx, seen, at, happening)
  for other in others {
    invariant every id: Text {
      if db.bundles.row(id) is some(row) and access.open(user, row).stage is :scheduled(time) {
        time >= tx.now or identical(db.bundles.row(id), (old db).bundles.row(id))
      }
    }

    invariant every id: Text {
      if db.bundles.row(id) is some(row) and (old db).bundles.row(id) is some(was) {
        identical(access.open(user, row).changes, access.open(user, was).changes)
      }
    }

    set_time(edit db, user, tx, Seen.of(other), at, happening)
  }

  check_schedule(db, user, tx.now)
}

fn set_time(
  edit db: State,
  user: User,
  tx: Tx,
  seen: Seen<Revision>,
  at: Moment?,
  happening: Happening,
) {
  id = seen.value.id
  var saved = access.bundle(db, user, tx.now, id, :schedule)
  seen.check_unchanged(
    saved.revision(id),
    "“{saved.details.name}” has changed since you saw it. Look it over, and try again.",
  )
  if at is some(moment) and moment < tx.now {
    fail calls.invalid("That time has passed. Choose a later one, or release it now.")
  }

  if at is none and saved.release_time() is none {
    fail calls.invalid("“{saved.details.name}” isn't scheduled.")
  }

  if at is not none and saved.changes.is_empty() {
    fail calls.invalid("“{saved.details.name}” has no changes in it yet.")
  }

  saved.stage = if at is some(moment) { :scheduled(moment) } else { :draft }
  saved.record(happening, user.id, tx.now)
  db.save(id, saved)
}

// Refuses the change that's being made if it has spoiled the schedule, and then none of it is
// saved. `State.rules` would stop it too, but couldn't say which page is at fault.
pub fn check_schedule(db: State, user: User, now: Moment) {
  claim succeeds == forecast.is_harmless(access.schedule(db, user, now), [], none)

  outlook = Forecast(access.schedule(db, user, now), [], none)
  if outlook.objection() is some(reason) { fail calls.invalid(reason) }
}
