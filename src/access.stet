// Who may see and do what. Queries and mutations ask here, and don't test the user themselves.
import calls
import time { Date }
import server/backend { User }
import server/members { Member, Members }
import server/private_rows { Reader }
import ../share/inputs { GapDays }
import ./roles { Role }
import ./signoff { Observation }
import ./state { Entry, Hold, Present, Request, State }

pub fn may_observe(user: User) -> Bool { user.role >= Role.assistant.rank() }
pub fn is_instructor(user: User) -> Bool { user.role >= Role.instructor.rank() }

pub fn can_sign_in(person: Member) -> Bool { not person.disabled and not person.invited }

pub fn is_active_observer(person: Member) -> Bool {
  person.role >= Role.assistant.rank() and can_sign_in(person)
}

// Returns the right to read every observation of a learner.
pub fn reader(user: User, learner_id: Str) -> Reader {
  claim succeeds == (user.id == learner_id or user.role >= Role.instructor.rank())
  claim if succeeds { result.owner == learner_id }

  if user.id != learner_id and not is_instructor(user) {
    fail calls.forbidden("Only an instructor can see someone else's checklist.")
  }

  private_rows.read_as(learner_id)
}

// This is for deciding whether a request is still needed, and isn't to be shown to the caller
// unless they're the learner.
pub fn is_confirmed(db: State, learner_id: Str, skill_id: Str) -> Bool {
  claim result
    == (db.skills.row(skill_id) is some(skill)
      and signoff.is_confirmed(db.observations_of(learner_id, skill_id), skill.details.gap_days))

  gap_days = db.skills.get(skill_id)?.details.gap_days else return false
  signoff.status_of(db.history(private_rows.read_as(learner_id), skill_id), gap_days) == :confirmed
}

// ## Observing

pub fn check_may_observe(user: User) {
  if not may_observe(user) {
    fail calls.forbidden("Only assistants and instructors can observe.")
  }
}

pub fn check_may_withdraw(user: User) {
  if not may_observe(user) {
    fail calls.forbidden("Only assistants and instructors can withdraw an observation.")
  }
}

pub fn check_is_someone_else(observer_id: Str, learner_id: Str) {
  if observer_id == learner_id {
    fail calls.forbidden("You can't record an observation of yourself.")
  }
}

// Unlike an assistant, an instructor may be told who holds what.
pub fn check_may_spot_check(db: State, user: User, learner_id: Str, present: Present) {
  if db.hold_on(learner_id, present) is some(hold) and hold.observer_id != user.id {
    holder = db.name_of(hold.observer_id)
    fail calls.invalid("{holder} is watching this learner. Wait for them, or free their hold.")
  }
}

// A request in someone's queue. `would_confirm` is all that they're told of the learner's history,
// and `hold` is their own hold on it.
pub data Answerable {
  learner_id: Text,
  skill_id: Text,
  request: Request,
  would_confirm: Bool,
  hold: Hold?,
}

// Rule 3: a request is in someone's queue if it's waiting, it's someone else's, nobody else holds
// that learner, and they're an observer whose pass today would move the skill on.
pub spec fn is_in_queue(
  db: State,
  user_id: Str,
  role: Int,
  learner_id: Str,
  skill_id: Str,
  present: Present,
) -> Bool {
  role >= Role.assistant.rank()
    and user_id != learner_id
    and not db.is_held_by_another(learner_id, user_id, present)
    and db.requests.has((learner_id, skill_id))
    and db.skills.row(skill_id) is some(skill)
    and signoff.would_advance(
      db.observations_of(learner_id, skill_id),
      skill.details.gap_days,
      user_id,
      present.day,
    )
}

pub spec fn Answerable.is_true_of(self, db: State, present: Present) -> Bool {
  db.requests.row((@learner_id, @skill_id)) == @request
    and @would_confirm == signoff.is_started(db.observations_of(@learner_id, @skill_id))
    and @hold == db.hold_of_request(@learner_id, @skill_id, present)
}

// The queues and the instructor's backlog both decide by this.
pub fn could_watch(
  user_id: Str,
  role: Int,
  learner_id: Str,
  hold: Hold?,
  history: [Observation],
  gap_days: GapDays,
  today: Date,
) -> Bool {
  role >= Role.assistant.rank()
    and user_id != learner_id
    and (hold is none or hold?.observer_id == user_id)
    and signoff.could_advance(history, gap_days, user_id, today)
}

// Returns the request if it's in this user's queue.
pub fn answerable(
  db: State,
  user: User,
  learner_id: Str,
  skill_id: Str,
  present: Present,
) -> Answerable? {
  claim (result is not none) == is_in_queue(db, user.id, user.role, learner_id, skill_id, present)
  claim if result is some(found) {
    found.learner_id == learner_id and found.skill_id == skill_id and found.is_true_of(db, present)
  }

  request = try db.requests.get((learner_id, skill_id))
  gap_days = (try db.skills.get(skill_id)).details.gap_days
  history = db.history(private_rows.read_as(learner_id), skill_id)
  held = db.hold_on(learner_id, present)
  if not could_watch(user.id, user.role, learner_id, held, history, gap_days, present.day) {
    return none
  }

  would_confirm = signoff.status_of(history, gap_days) == :seen_once
  hold = db.hold_on_request(learner_id, skill_id, present)
  Answerable { learner_id, skill_id, request, would_confirm, hold }
}

// This is the same whether the request is gone or hidden, so that it gives nothing away.
pub fn request_has_gone() -> calls.CallError {
  calls.not_found("That request isn't in your queue now. It may have been answered or canceled.")
}

pub fn request_to_answer(
  db: State,
  user: User,
  learner_id: Str,
  skill_id: Str,
  present: Present,
) -> Answerable {
  check_may_observe(user)
  check_is_someone_else(user.id, learner_id)
  answerable(db, user, learner_id, skill_id, present) else fail request_has_gone()
}

// Returns this user's hold, with its learner's id. The refusal is the same whether it has ended or
// is someone else's.
pub fn own_hold(db: State, user: User, id: Str, present: Present) -> (Text, Hold) {
  check_may_observe(user)
  db.find_hold(present, hold => hold.id == id and hold.observer_id == user.id)
    else fail calls.not_found("You no longer hold that request.")
}

pub data OwnEntry { learner_id: Text, entry: Entry }

// Returns an observation that this user recorded.
pub fn own_entry(db: State, user: User, id: Str) -> OwnEntry {
  claim if succeeds { result.entry.observation.observer_id == user.id }
  claim succeeds == db.has_entry_by(id, user.id)
  claim if succeeds {
    db.entry(id) == result.entry and db.entries.row(id)?.owner == result.learner_id
  }

  if db.entries.get(id) is some(stored)
      and stored.read(private_rows.read_as(stored.owner)) is some(entry)
      and entry.observation.observer_id == user.id {
    return OwnEntry { learner_id: stored.owner, entry }
  }

  fail calls.not_found("That isn't one of your observations.")
}

// ## Email addresses

// The library keeps a person's email address as their account's `name`.
pub spec fn email_of(accounts: Members, id: Str) -> Text? { accounts.get(id)?.name }

pub fn Answerable.email(self, accounts: Members) -> Text {
  accounts.get(@learner_id)?.name else panic("whoever has asked has an account")
}

// Returns none to a former observer, or if an earlier release removed the learner's invitation.
pub fn OwnEntry.email_for(self, user: User, accounts: Members) -> Text? {
  if may_observe(user) { accounts.get(@learner_id)?.name } else { none }
}
