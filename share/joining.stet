// Whether people can create their own accounts. The cooperative knows who its members are, so the
// postmaster invites each of them.
pub const anyone_may_join = false
