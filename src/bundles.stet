// Starting bundles, and listing them.
import server/backend { Now, Tx, User }
import ./access
import ./account
import ./bundle { Bundle, Details, Revision }
import ./state { State }

pub data Summary { key id: Text, revision: Revision, details: Details, author: Text }

export query list(user: User, db: State, now: Now) -> List<Summary> {
  access.schedule(db, user, now).bundles.map((id, saved) => Summary {
    id,
    revision: saved.revision(id),
    details: saved.details,
    author: account.name_of(db, saved.author_id),
  })
}

export mutation create(user: User, edit db: State, edit tx: Tx, details: Details) -> Text {
  id = tx.new_id()
  var started = Bundle { details, author_id: user.id }
  started.record(:started, user.id, tx.now)
  db.add(id, started)
  id
}
