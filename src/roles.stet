// Each account has one role, which is saved as its rank (`user.role`). A role may do all that the
// lower ones may. An export that takes `Staff` in place of `User` is only for instructors.

pub type Role = learner | assistant | instructor

// The gap is for roles that are added later, since a saved rank can't change its meaning.
pub table Role.rank(self) -> Int {
  :learner    => 0
  :assistant  => 1
  :instructor => 5
}

// Every claim about who may do what compares these ranks, and anyone who joins is given 0.
claim Role.learner.rank() == 0 and 0 < Role.assistant.rank() < Role.instructor.rank()

pub fn with_rank(rank: Int) -> Role {
  Role.all.filter(role => role.rank() <= rank).max_by(role => role.rank()) else :learner
}
