// An instructor sends an observer to a request, which that observer then holds.
import calls
import server/backend { Staff, Tx, User }
import ./access
import ./state { Hold, State }

// `asked_at` tells the request that the instructor was shown from a newer one.
export mutation send(
  staff: Staff,
  edit db: State,
  edit tx: Tx,
  learner_id: Text,
  skill_id: Text,
  asked_at: Moment,
  observer_id: Text,
) {
  present = db.present(tx.now)
  if db.requests.get((learner_id, skill_id))?.asked_at != asked_at {
    fail calls.not_found("That request has ended. It may have been answered or canceled.")
  }

  if db.hold_on(learner_id, present) is some(hold) {
    holder = db.name_of(hold.observer_id)
    fail calls.invalid("{holder} is already watching this learner. Wait, or free their hold.")
  }

  if not (tx.members.get(observer_id) is some(person) and access.is_active_observer(person)) {
    fail calls.invalid("Only an assistant or an instructor who can sign in can be sent.")
  }

  sender = User.of_staff(staff)
  if access.hindrance(db, sender, observer_id, learner_id, skill_id, present) is some(reason) {
    fail calls.invalid("{db.name_of(observer_id)} can't be sent. {reason}")
  }

  (id, ends_at) = (tx.new_id(), tx.now + state.hold_time)
  db.holds.put(learner_id, Hold { id, skill_id, observer_id, ends_at, sender_id: staff.id })
}
