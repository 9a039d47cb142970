// Taking a request, so that nobody else sets off to watch that learner.
import calls
import server/backend { Staff, Tx, User }
import ./access
import ./state { Hold, State }

// `asked_at` tells the request that the observer was shown from a newer one.
export mutation take_request(
  user: User,
  edit db: State,
  edit tx: Tx,
  learner_id: Text,
  skill_id: Text,
  asked_at: Moment,
) {
  claim db.differs_only_in_holds(old db)

  answerable = access.request_to_answer(db, user, learner_id, skill_id, tx.now)
  if answerable.request.asked_at != asked_at { fail access.request_has_gone() }

  // A press on a screen that's behind mustn't move the hold's end.
  if answerable.hold is not none { return }
  if access.is_holding(db, user, tx.now) {
    fail calls.invalid("You already hold a request. Record it or hand it back first.")
  }

  ends_at = tx.now + state.hold_time
  db.holds.put(learner_id, Hold { id: tx.new_id(), skill_id, observer_id: user.id, ends_at })
}

export mutation keep(user: User, edit db: State, edit tx: Tx, id: Text) {
  claim db.differs_only_in_holds(old db)

  (learner_id, hold) = access.own_hold(db, user, id, tx.now)
  db.holds.put(learner_id, Hold { ..hold, ends_at: tx.now + state.hold_time })
}

export mutation hand_back(user: User, edit db: State, edit tx: Tx, id: Text) {
  claim db.differs_only_in_holds(old db)

  (learner_id, _) = access.own_hold(db, user, id, tx.now)
  db.holds.remove(learner_id)
}

export mutation free(_: Staff, edit db: State, edit tx: Tx, id: Text) {
  claim db.differs_only_in_holds(old db)

  (learner_id, _) = db.find_hold(tx.now, hold => hold.id == id)
    else fail calls.not_found("That hold has already ended.")
  db.holds.remove(learner_id)
}

// A hold stops counting on time without this. But its row would count again if the clock were then
// set back.
pub fn lapse(edit db: State, edit _tx: Tx, learner_id: Str) {
  claim db.differs_only_in_holds(old db)

  db.holds.remove(learner_id)
}
