// Starting bundles, and listing them.
import server/backend { Tx, User }
import ./access
import ./account
import ./bundle { Bundle, Details }
import ./state { State }

pub data Summary { key id: Text, details: Details, author: Text }

export query list(user: User, db: State) -> List<Summary> {
  access.all_bundles(db, user).map((id, saved) => Summary {
    id,
    details: saved.details,
    author: account.name_of(db, saved.author_id),
  })
}

export mutation create(user: User, edit db: State, edit tx: Tx, details: Details) -> Text {
  id = tx.new_id()
  db.add(id, Bundle { details, author_id: user.id })
  id
}
