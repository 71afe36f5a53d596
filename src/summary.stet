// A bundle without its pages' text, as the team's lists show it.
import ./account
import ./bundle { Bundle, ChangeKind, Details, Revision, Status }
import ./state { State }

pub data ChangeLine { key address: Text, kind: ChangeKind }

pub data Summary {
  key id: Text,
  revision: Revision,
  details: Details,
  author: Text,
  status: Status,
  release_time: Moment?,
  changes: List<ChangeLine>,
}

pub fn Summary.new(db: State, now: Moment, id: Str, saved: Bundle) -> Summary {
  lines = saved.changes.map((address, change) => ChangeLine { address, kind: change.kind() })
  Summary {
    id,
    revision: saved.revision(id),
    details: saved.details,
    author: account.name_of(db, saved.author_id),
    status: saved.status(now),
    release_time: saved.release_time(),
    changes: lines.sorted_by(line => line.address[..]),
  }
}
