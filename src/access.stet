// Who may see and do what. Saved bundles are private, so queries and mutations get them from these
// functions, and don't test the user themselves.
import server/backend { User }
import server/private_rows { Private }
import ./bundle { Bundle }
import ./state { State }

// Everyone who has an account is on the team, and sees every bundle.
pub fn open(_user: User, stored: Private<Bundle>) -> read Bundle {
  from stored

  stored.read(private_rows.read_as(stored.owner)) else never
}

// Every bundle by its id, oldest first.
pub fn all_bundles(db: State, user: User) -> Map<Text, Bundle> {
  var bundles = Map<Text, Bundle>()
  for row in db.bundles.all() { bundles[row.key()] = open(user, row.value()) }
  bundles
}
