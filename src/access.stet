// Who may see and do what. Queries and mutations ask here, and don't test the user themselves.
import calls
import server/backend { User }
import server/private_rows { Reader }
import ./roles { Role }
import ./signoff
import ./state { State }

pub fn may_observe(user: User) -> Bool { user.role >= Role.assistant.rank() }
pub fn is_instructor(user: User) -> Bool { user.role >= Role.instructor.rank() }

// Returns the right to read every observation of a learner.
pub fn reader(user: User, learner_id: Str) -> Reader {
  claim succeeds == (user.id == learner_id or user.role >= Role.instructor.rank())
  claim if succeeds { result.owner == learner_id }

  if user.id != learner_id and not is_instructor(user) {
    fail calls.forbidden("Only an instructor can see someone else's checklist.")
  }

  private_rows.read_as(learner_id)
}

// This is for deciding whether a request is still needed, and isn't to be shown to the caller
// unless they're the learner.
pub fn is_confirmed(db: State, learner_id: Str, skill_id: Str) -> Bool {
  history = db.history(private_rows.read_as(learner_id), skill_id)
  signoff.status_of(history, db.skill(skill_id).details.gap_days) == :confirmed
}
