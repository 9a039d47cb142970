// Asking to be watched.
import calls
import server/backend { Now, User }
import ../share/inputs { Message }
import ./access
import ./state { Request, State }

// A learner may ask before the gap is over. The request then waits unseen until it would count.
export mutation ask(user: User, now: Now, edit db: State, skill_id: Text, message: Message) {
  if access.is_confirmed(db, user.id, skill_id) {
    fail calls.invalid("That skill is already confirmed, so there's nothing more to show.")
  }

  if db.requests.has((user.id, skill_id)) {
    fail calls.invalid("You've already asked to be watched for that skill.")
  }

  db.requests.insert((user.id, skill_id), Request { asked_at: now, message })
}

export mutation cancel(user: User, edit db: State, skill_id: Text) {
  if not db.requests.has((user.id, skill_id)) {
    fail calls.not_found("That request has already been answered or canceled.")
  }

  db.requests.remove((user.id, skill_id))
}

pub fn cancel_all_by(edit db: State, learner_id: Str) {
  for key in db.requests.all().under(learner_id).keys() { db.requests.remove(key) }
}

// A skill can become confirmed with no showing, when a miss is withdrawn or its gap is shortened.
pub fn cancel_needless(edit db: State, skill_id: Str) {
  for (learner_id, asked_for) in db.requests.all().keys() {
    if asked_for == skill_id and access.is_confirmed(db, learner_id, skill_id) {
      db.requests.remove((learner_id, skill_id))
    }
  }
}
