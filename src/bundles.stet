// Starting bundles, describing them, handing them over and deleting them.
import calls { Edit, Seen }
import server/backend { Now, Tx, User }
import ./access
import ./bundle { Bundle, Details, Revision }
import ./state { State }
import ./summary { Summary }

// Gives the oldest first.
export query list(user: User, db: State, now: Now) -> List<Summary> {
  access.schedule(db, user, now).bundles.map((id, saved) => Summary(db, now, id, saved))
}

export mutation create(user: User, edit db: State, edit tx: Tx, details: Details) -> Text {
  id = tx.new_id()
  var started = Bundle { details, author_id: user.id }
  started.record(:started, user.id, tx.now)
  db.add(id, started)
  id
}

export mutation describe(
  user: User,
  edit db: State,
  edit tx: Tx,
  id: Text,
  change: Edit<Details>,
) -> Details {
  var saved = access.bundle(db, user, tx.now, id, :write)
  details = change.over(saved.details)
  if details == saved.details { return details }

  saved.details = details
  saved.record(:described, user.id, tx.now)
  db.save(id, saved)
  details
}

// Tells the publishers that a bundle is finished, or takes that back.
export mutation set_ready(
  user: User,
  edit db: State,
  edit tx: Tx,
  seen: Seen<Revision>,
  is_ready: Bool,
) {
  id = seen.value.id
  var saved = access.bundle(db, user, tx.now, id, :hand_over)
  seen.check_unchanged(saved.revision(id))
  saved.stage = if is_ready { :ready } else { :draft }
  saved.record(if is_ready { :marked_ready } else { :took_back }, user.id, tx.now)
  db.save(id, saved)
}

export mutation delete(user: User, edit db: State, now: Now, seen: Seen<Revision>) {
  id = seen.value.id
  seen.check_unchanged(access.bundle(db, user, now, id, :delete).revision(id))
  db.bundles.remove(id)
}
