// Whether people can create their own accounts. Anyone who joins can read every trail, so an
// officer has to invite each of them.
pub const anyone_may_join = false
