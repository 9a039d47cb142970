// An instructor sends an observer to a request, which that observer then holds.
import calls
import unicode
import server/backend { Now, Staff, Tx, User }
import ./access
import ./state { database, Hold, State }

// `hindrance` is why they can't be sent to the request in question.
pub data Candidate { key id: Text, name: Text, email: Text, hindrance: Text? }

// Lists every observer by name. It still answers once the request has ended, so that the choice
// stays on the screen, and the send says what's wrong.
export query candidates(
  staff: Staff,
  now: Now,
  learner_id: Text,
  skill_id: Text,
) -> List<Candidate> {
  (db, sender) = (database.state(), User.of_staff(staff))
  present = db.present(now)
  observers = database.members().list().items.filter(access.is_active_observer)
  listed = observers.map(it => Candidate {
    id: it.id,
    name: db.name_of(it.id),
    email: it.name,
    hindrance: access.hindrance(db, sender, it.id, learner_id, skill_id, present),
  })

  listed.sorted_by(it => (unicode.lower(it.name), it.email[..]))
}

// `asked_at` tells the request that the instructor was shown from a newer one.
export mutation send(
  staff: Staff,
  edit db: State,
  edit tx: Tx,
  learner_id: Text,
  skill_id: Text,
  asked_at: Moment,
  observer_id: Text,
) {
  present = db.present(tx.now)
  if db.requests.get((learner_id, skill_id))?.asked_at != asked_at {
    fail calls.not_found("That request has ended. It may have been answered or canceled.")
  }

  if db.hold_on(learner_id, present) is some(hold) {
    holder = db.name_of(hold.observer_id)
    fail calls.invalid("{holder} is already watching this learner. Wait, or free their hold.")
  }

  if not (tx.members.get(observer_id) is some(person) and access.is_active_observer(person)) {
    fail calls.invalid("Only an assistant or an instructor who can sign in can be sent.")
  }

  sender = User.of_staff(staff)
  if access.hindrance(db, sender, observer_id, learner_id, skill_id, present) is some(reason) {
    fail calls.invalid("{db.name_of(observer_id)} can't be sent. {reason}")
  }

  (id, ends_at) = (tx.new_id(), tx.now + state.hold_time)
  db.holds.put(learner_id, Hold { id, skill_id, observer_id, ends_at, sender_id: staff.id })
}
