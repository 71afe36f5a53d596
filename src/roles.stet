// Each account has one role, which is saved as its rank (`user.role`). An export that takes `Staff`
// in place of `User` refuses anyone whose rank is below a publisher's.
import calls

pub type Role = writer | publisher | admin

// The gap is for roles that you add later, since a saved rank can't change its meaning.
pub table Role.rank(self) -> Int {
  :writer    => 0
  :publisher => 1
  :admin     => 5
}

// The rules about publishers go by these ranks too, so only this claim would notice a slip in them.
claim Role.writer.rank() < Role.publisher.rank() < Role.admin.rank()

pub fn with_rank(rank: Int) -> Role {
  Role.all.filter(role => role.rank() <= rank).max_by(role => role.rank()) else :writer
}

pub table Role.may_invite(self, invited: Role) -> Bool {
  :admin     | _       => true
  :publisher | :writer => true
  _          | _       => false
}

pub fn check_at_least(rank: Int, least: Role) {
  if rank < least.rank() { fail calls.forbidden("You aren't allowed to do that.") }
}
