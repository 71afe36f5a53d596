// Who may see and do what. Saved bundles are private, so queries and mutations get them from these
// functions, and don't test the user themselves.
import calls
import server/backend { User }
import server/private_rows { Private }
import ./bundle { Bundle, Status }
import ./roles { Role }
import ./schedule { Schedule, versions_of }
import ./state
import ./state { State }
import ./timeline { Version }

// This is all that a visitor's query can get out of the bundles.
pub fn released_versions(db: State, now: Moment) -> List<Version> {
  claim identical(result, db.versions().filter(it => it.at <= now))
  claim every version in result { version.at <= now }

  // Each version is from a bundle whose time has come.
  claim every version in result {
    any entry in db.bundles.entries() {
      entry.1.read(private_rows.read_as(entry.1.owner)) is some(saved)
        and saved.is_released(now)
        and saved.versions(entry.0).has(version)
    }
  }

  // No change of a released bundle is left out.
  claim every entry in db.bundles.entries() {
    if entry.1.read(private_rows.read_as(entry.1.owner)) is some(saved) and saved.is_released(now) {
      every version in saved.versions(entry.0) { result.has(version) }
    }
  }

  var versions = List<Version>()
  rows = db.bundles.all().to_list()
  for done, (id, stored) in rows {
    invariant identical(versions, state.versions_in(rows[..done]).filter(it => it.at <= now))

    saved = stored.read(private_rows.read_as(stored.owner)) else never
    spec own = versions_of(id, saved, :no_move)
    prove identical(state.versions_in(rows[..done + 1]), state.versions_in(rows[..done]) + own)
    proof filter_join(state.versions_in(rows[..done]), own, it => it.at <= now)
    prove if saved.is_released(now) { identical(own.filter(it => it.at <= now), own) } by {
      filter_all(own, it => it.at <= now)
    }

    prove if not saved.is_released(now) { own.filter(it => it.at <= now).is_empty() } by {
      filter_none(own, it => it.at <= now)
    }

    if saved.is_released(now) { versions.append(saved.versions(id)) }
  }

  versions
}

// Everyone who has an account is on the team, and sees every bundle.
pub fn open(_user: User, stored: Private<Bundle>) -> read Bundle {
  from stored

  stored.read(private_rows.read_as(stored.owner)) else never
}

pub fn schedule(db: State, user: User, now: Moment) -> Schedule {
  claim result.now == now
    and identical(result.own_hosts, db.own_hosts)
    and db.has_just(result.bundles)

  var bundles = Map<Text, Bundle>()
  rows = db.bundles.all().to_list()
  for done, (id, stored) in rows {
    invariant bundles.size == done
    invariant every i in 0..done {
      bundles.entry_list()[i].key == rows[i].0
        and identical(bundles.entry_list()[i].value, open(user, rows[i].1))
    }

    bundles[id] = open(user, stored)
  }

  Schedule { bundles, own_hosts: db.own_hosts, now }
}

// Returns the bundle if `user` may do `action` to it. Otherwise the page shows why they may not.
pub fn bundle(db: State, user: User, now: Moment, id: Str, action: Action) -> Bundle {
  claim succeeds == (db.bundle(id) is some(found) and refusal(user, now, found, action) is none)
  claim if succeeds { identical(db.bundle(id), some(result)) }

  stored = db.bundles.get(id) else fail calls.not_found("That bundle has been deleted.")
  saved = open(user, stored)
  if refusal(user, now, saved, action) is some(reason) { fail calls.forbidden(reason) }
  saved
}

pub type Action = read | write | hand_over | delete | schedule | carry

// The screens ask this too, so they offer only what the server would allow.
pub fn refusal(user: User, now: Moment, saved: Bundle, action: Action) -> Str? {
  is_publisher = user.role >= Role.publisher.rank()
  who_may(action, saved.status(now), is_publisher, is_author: saved.author_id == user.id)
}

// The first row that matches wins.
table who_may(action: Action, status: Status, is_publisher: Bool, is_author: Bool) -> Str? {
  :read      | _                | _     | _     => none
  :carry     | _                | false | _     => "Only a publisher can carry changes forward."
  :carry     | :draft or :ready | _     | _     => "This bundle isn't on the schedule."
  :carry     | _                | _     | _     => none
  _          | :released        | _     | _     => "This bundle has gone live, so it can't be changed."
  :schedule  | _                | false | _     => "Only a publisher can change the schedule."
  :write     | :scheduled       | false | _     => "Only a publisher can edit a scheduled bundle."
  :hand_over | :scheduled       | _     | _     => "This bundle is already scheduled."
  :delete    | :scheduled       | _     | _     => "Cancel this bundle's release before deleting it."
  :delete    | _                | false | false => "Only its author or a publisher can delete a bundle."
  _          | _                | _     | _     => none
}
