// Asking to be watched.
import calls
import server/backend { Now, Tx, User }
import ../share/inputs { Message }
import ./access
import ./state { Request, State }

// A learner may ask before the gap is over. The request then waits unseen until it would count.
export mutation ask(user: User, now: Now, edit db: State, skill_id: Text, message: Message) {
  _ = db.current_skill(skill_id)
  if access.is_confirmed(db, user.id, skill_id) {
    fail calls.invalid("That skill is already confirmed, so there's nothing more to show.")
  }

  if db.requests.has((user.id, skill_id)) {
    fail calls.invalid("You've already asked to be watched for that skill.")
  }

  db.requests.insert((user.id, skill_id), Request { asked_at: now, message })
}

export mutation cancel(user: User, edit db: State, edit tx: Tx, skill_id: Text) {
  spec key = (user.id, skill_id)
  spec then = (old db).present((old tx).now)
  spec is_held = (old db).hold_of_request(user.id, skill_id, then) is not none
  claim succeeds == ((old db).requests.has(key) and not is_held)
  claim if fails {
    identical(db, old db)
  } else {
    identical(db, State { ..old db, requests: db.requests })
      and db.requests.differs_only_at(old db.requests, key)
      and not db.requests.has(key)
  }

  if not db.requests.has((user.id, skill_id)) {
    fail calls.not_found("That request has already been answered or canceled.")
  }

  if db.hold_on_request(user.id, skill_id, db.present(tx.now)) is some(hold) {
    holder = db.name_of(hold.observer_id)
    fail calls.invalid("{holder} is watching. To cancel, ask them to hand this request back.")
  }

  db.requests.remove((user.id, skill_id))
}

pub fn cancel_all_by(edit db: State, learner_id: Str) {
  for key in db.requests.all().under(learner_id).keys() { db.requests.remove(key) }
}

// Ends the requests for skills that are retired or confirmed. One can be confirmed with no showing,
// when a miss is withdrawn, the gap is shortened or the time zone is changed.
pub fn cancel_needless(edit db: State) {
  claim identical(db, State { ..old db, requests: db.requests })
  claim every key: (Text, Text) {
    db.requests.row(key)
      == if (old db).is_still_to_show(key.0, key.1) { (old db).requests.row(key) } else { none }
  }

  claim every key: (Text, Text) {
    if db.requests.has(key) { db.is_still_to_show(key.0, key.1) }
  }

  needless = db.requests.all().keys().filter(((learner_id, skill_id)) => {
    db.skills.get(skill_id)?.is_retired != false or access.is_confirmed(db, learner_id, skill_id)
  })

  prove every key in needless { not db.is_still_to_show(key.0, key.1) }
  prove every key: (Text, Text) {
    if db.requests.has(key) and not db.is_still_to_show(key.0, key.1) { needless.has(key) }
  }

  for done, key in needless {
    invariant every other: (Text, Text) {
      db.requests.row(other)
        == if needless[..done].has(other) { none } else { (old db).requests.row(other) }
    }

    db.requests.remove(key)
  }
}
