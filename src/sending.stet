// An instructor sends an observer to a request, which that observer then holds.
import calls
import unicode
import server/backend { Now, Staff, Tx, User }
import server/members { Member }
import ./access
import ./roles { Role }
import ./signoff
import ./state { database, Hold, Present, State }

// `hindrance` is why they can't be sent to the request in question.
pub data Candidate { key id: Text, name: Text, email: Text, hindrance: Text? }

// Lists every observer by name. It still answers once the request has ended, so that the choice
// stays on the screen and says so.
export query candidates(
  staff: Staff,
  now: Now,
  learner_id: Text,
  skill_id: Text,
  asked_at: Moment,
) -> List<Candidate> {
  (db, sender) = (database.state(), User.of_staff(staff))
  present = db.present(now)
  observers = database.members().list().items.filter(access.is_active_observer)
  observers
    .map(it => candidate(db, sender, it, learner_id, skill_id, asked_at, present))
    .sorted_by(it => (unicode.lower(it.name), it.email[..]))
}

fn candidate(
  db: State,
  sender: User,
  person: Member,
  learner_id: Text,
  skill_id: Text,
  asked_at: Moment,
  present: Present,
) -> Candidate {
  // Someone is grayed out exactly when a send of them would be refused.
  claim if succeeds and access.is_active_observer(person) {
    result.id == person.id
      and (result.hindrance is none)
        == may_be_sent(db, person.id, person, learner_id, skill_id, asked_at, present)
  }

  found = find_hindrance(db, sender, person, learner_id, skill_id, asked_at, present)
  hindrance = found.map(it => it.reason(learner: db.name_of(learner_id)))
  Candidate { id: person.id, name: db.name_of(person.id), email: person.name, hindrance }
}

// They can sign in, the request that was shown is in their queue, and neither they nor its learner
// has a hold.
spec fn may_be_sent(
  db: State,
  observer_id: Str,
  person: Member,
  learner_id: Str,
  skill_id: Str,
  asked_at: Moment,
  present: Present,
) -> Bool {
  not person.disabled
    and not person.invited
    and db.requests.row((learner_id, skill_id))?.asked_at == asked_at
    and access.is_in_queue(db, observer_id, person.role, learner_id, skill_id, present)
    and db.standing_hold(learner_id, present) is none
    and not db.is_holder(observer_id, present)
}

export mutation send(
  staff: Staff,
  edit db: State,
  edit tx: Tx,
  learner_id: Text,
  skill_id: Text,
  asked_at: Moment,
  observer_id: Text,
) {
  spec then = (old db).present((old tx).now)
  claim db.differs_only_in_holds(old db) and db.holds.differs_only_at(old db.holds, learner_id)
  claim if staff.role >= Role.instructor.rank() {
    succeeds
      == ((old tx).members.get(observer_id) is some(chosen)
        and may_be_sent(old db, observer_id, chosen, learner_id, skill_id, asked_at, then))
  }

  claim if fails {
    identical(db, old db)
  } else {
    db.standing_hold(learner_id, then) is some(hold)
      and hold
        == Hold { id: hold.id, skill_id, observer_id, ends_at: tx.now + 30m, sender_id: tx.user_id }
  }

  // Nobody who is watching loses their hold to a send.
  claim every id: Text {
    if (old db).standing_hold(id, then) is some(hold) { db.standing_hold(id, then) == hold }
  }

  (sender, person, present) =
    (User.of_staff(staff), tx.members.get(observer_id), db.present(tx.now))
  if find_hindrance(db, sender, person, learner_id, skill_id, asked_at, present) is some(found) {
    fail found.refusal(observer: db.name_of(observer_id), learner: db.name_of(learner_id))
  }

  (id, ends_at) = (tx.new_id(), tx.now + state.hold_time)
  db.holds.put(learner_id, Hold { id, skill_id, observer_id, ends_at, sender_id: tx.user_id })
}

// ## Why someone can't be sent

type Hindrance =
  | request_ended
  | learner_held(holder: Text)
  | not_an_observer
  | own_request
  | could_not_advance
  | already_holding

// The choice of observer and a send both go by this. `asked_at` tells the request that the sender
// was shown from a newer one. The answer tells of the learner's history, so `sender` has to be
// allowed to read that.
fn find_hindrance(
  db: State,
  sender: User,
  observer: Member?,
  learner_id: Text,
  skill_id: Text,
  asked_at: Moment,
  present: Present,
) -> Hindrance? {
  claim if sender.role >= Role.instructor.rank() and db.skills.has(skill_id) { succeeds }
  claim if succeeds {
    (result is none)
      == (observer is some(chosen)
        and may_be_sent(db, chosen.id, chosen, learner_id, skill_id, asked_at, present))
  }

  if db.requests.get((learner_id, skill_id))?.asked_at != asked_at { return :request_ended }
  if db.hold_on(learner_id, present) is some(hold) {
    return :learner_held(db.name_of(hold.observer_id))
  }

  person = observer else return :not_an_observer
  if not access.is_active_observer(person) { return :not_an_observer }
  if person.id == learner_id { return :own_request }

  history = db.history(access.reader(sender, learner_id), skill_id)
  gap_days = db.skill(skill_id).details.gap_days
  if not signoff.could_advance(history, gap_days, person.id, present.day) {
    return :could_not_advance
  }

  if db.is_holding(person.id, present) { :already_holding } else { none }
}

// What the choice of observer says under their name.
fn Hindrance.reason(self, learner: Str) -> Text {
  match self {
    :request_ended => "This request has ended."
    :learner_held(holder) => "{holder} is watching {learner}."
    :not_an_observer => "Only an assistant or an instructor who can sign in can be sent."
    :own_request => "It's their own request."
    :could_not_advance => "Their pass wouldn't move this skill on today."
    :already_holding => "They already hold a request."
  }
}

fn Hindrance.refusal(self, observer: Str, learner: Str) -> calls.CallError {
  match self {
    :request_ended =>
      calls.not_found("That request has ended. It may have been answered or canceled.")
    :learner_held(holder) =>
      calls.invalid("{holder} is already watching this learner. Wait, or free their hold.")
    :not_an_observer => calls.invalid("{@reason(learner)}")
    :own_request | :could_not_advance | :already_holding =>
      calls.invalid("{observer} can't be sent. {@reason(learner)}")
  }
}
