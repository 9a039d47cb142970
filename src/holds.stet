// Taking a request, so that nobody else sets off to watch that learner.
import calls
import server/backend { Staff, Tx, User }
import ./access
import ./roles { Role }
import ./state { Hold, Present, State }

// Whether a hold with this id stands, and is this observer's if one is given.
spec fn is_standing(db: State, id: Str, observer_id: Text?, present: Present) -> Bool {
  any learner_id: Text {
    db.standing_hold(learner_id, present) is some(hold)
      and hold.id == id
      and (observer_id is none or observer_id == hold.observer_id)
  }
}

// The hold with this id now has this end, or has gone if there's none, and no other has changed.
spec fn moves_end(before: State, after: State, id: Str, ends_at: Moment?) -> Bool {
  any learner_id: Text {
    before.holds.row(learner_id) is some(was)
      and was.id == id
      and after.holds.row(learner_id) == ends_at.map(it => Hold { ..was, ends_at: it })
      and after.holds.differs_only_at(before.holds, learner_id)
  }
}

// `asked_at` tells the request that the observer was shown from a newer one.
export mutation take_request(
  user: User,
  edit db: State,
  edit tx: Tx,
  learner_id: Text,
  skill_id: Text,
  asked_at: Moment,
) {
  spec then = (old db).present((old tx).now)
  spec is_theirs = (old db).hold_of_request(learner_id, skill_id, then) is not none
  claim db.differs_only_in_holds(old db) and db.holds.differs_only_at(old db.holds, learner_id)
  claim succeeds
    == (access.is_in_queue(old db, user.id, user.role, learner_id, skill_id, then)
      and (old db).requests.row((learner_id, skill_id))?.asked_at == asked_at
      and (is_theirs or not (old db).is_holder(user.id, then)))
  claim if fails or is_theirs {
    identical(db, old db)
  } else {
    db.holds.row(learner_id) is some(hold)
      and hold == Hold { id: hold.id, skill_id, observer_id: user.id, ends_at: tx.now + 30m }
  }

  present = db.present(tx.now)
  answerable = access.request_to_answer(db, user, learner_id, skill_id, present)
  if answerable.request.asked_at != asked_at { fail access.request_has_gone() }

  // A press on a screen that's behind mustn't move the hold's end.
  if answerable.hold is not none { return }
  if db.is_holding(user.id, present) {
    fail calls.invalid("You already hold a request. Record it or hand it back first.")
  }

  ends_at = tx.now + state.hold_time
  db.holds.put(learner_id, Hold { id: tx.new_id(), skill_id, observer_id: user.id, ends_at })
}

export mutation keep(user: User, edit db: State, edit tx: Tx, id: Text) {
  claim db.differs_only_in_holds(old db)
  claim succeeds
    == (user.role >= Role.assistant.rank()
      and is_standing(old db, id, user.id, (old db).present(tx.now)))
  claim if succeeds { moves_end(old db, db, id, tx.now + 30m) }

  (learner_id, hold) = access.own_hold(db, user, id, db.present(tx.now))
  db.holds.put(learner_id, Hold { ..hold, ends_at: tx.now + state.hold_time })
}

export mutation hand_back(user: User, edit db: State, edit tx: Tx, id: Text) {
  claim db.differs_only_in_holds(old db)
  claim succeeds
    == (user.role >= Role.assistant.rank()
      and is_standing(old db, id, user.id, (old db).present(tx.now)))
  claim if succeeds { moves_end(old db, db, id, none) }

  (learner_id, _) = access.own_hold(db, user, id, db.present(tx.now))
  db.holds.remove(learner_id)
}

export mutation free(_: Staff, edit db: State, edit tx: Tx, id: Text) {
  claim db.differs_only_in_holds(old db)
  claim succeeds == is_standing(old db, id, none, (old db).present(tx.now))
  claim if succeeds { moves_end(old db, db, id, none) }

  (learner_id, _) = db.find_hold(db.present(tx.now), hold => hold.id == id)
    else fail calls.not_found("That hold has already ended.")
  db.holds.remove(learner_id)
}

// A hold stops counting on time without this. But its row would count again if the clock were then
// set back.
pub fn lapse(edit db: State, edit tx: Tx, learner_id: Str) {
  claim db.differs_only_in_holds(old db) and db.holds.differs_only_at(old db.holds, learner_id)
  claim db.holds.row(learner_id)
    == if (old db).holds.row(learner_id) is some(hold) and tx.now < hold.ends_at {
      some(hold)
    } else {
      none
    }

  if db.holds.get(learner_id) is some(hold) and hold.ends_at <= tx.now {
    db.holds.remove(learner_id)
  }
}
