// Who may see and do what. Queries and mutations ask here, and don't test the user themselves.
import server/backend { User }
import ./roles { Role }

pub fn may_observe(user: User) -> Bool { user.role >= Role.assistant.rank() }
pub fn is_instructor(user: User) -> Bool { user.role >= Role.instructor.rank() }
