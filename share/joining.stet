// Whether people can create their own accounts. Everyone who has one sees launches before they're
// public, so they can't, and a publisher has to invite each of them.
pub const anyone_may_join = false
