// Who may see and do what. Queries and mutations ask here, and don't test the user themselves.
import calls
import time { Date }
import server/backend { User }
import server/members { Members }
import server/private_rows { Reader }
import ../share/inputs { GapDays }
import ./roles { Role }
import ./signoff { Observation }
import ./state { Entry, Request, State }

pub fn may_observe(user: User) -> Bool { user.role >= Role.assistant.rank() }
pub fn is_instructor(user: User) -> Bool { user.role >= Role.instructor.rank() }

// Returns the right to read every observation of a learner.
pub fn reader(user: User, learner_id: Str) -> Reader {
  claim succeeds == (user.id == learner_id or user.role >= Role.instructor.rank())
  claim if succeeds { result.owner == learner_id }

  if user.id != learner_id and not is_instructor(user) {
    fail calls.forbidden("Only an instructor can see someone else's checklist.")
  }

  private_rows.read_as(learner_id)
}

// This is for deciding whether a request is still needed, and isn't to be shown to the caller
// unless they're the learner.
pub fn is_confirmed(db: State, learner_id: Str, skill_id: Str) -> Bool {
  claim result
    == (db.skills.row(skill_id) is some(skill)
      and signoff.is_confirmed(db.observations_of(learner_id, skill_id), skill.details.gap_days))

  gap_days = db.skills.get(skill_id)?.details.gap_days else return false
  signoff.status_of(db.history(private_rows.read_as(learner_id), skill_id), gap_days) == :confirmed
}

// ## Observing

pub fn check_may_observe(user: User) {
  if not may_observe(user) {
    fail calls.forbidden("Only assistants and instructors can observe.")
  }
}

pub fn check_may_withdraw(user: User) {
  if not may_observe(user) {
    fail calls.forbidden("Only assistants and instructors can withdraw an observation.")
  }
}

pub fn check_is_someone_else(observer_id: Str, learner_id: Str) {
  if observer_id == learner_id {
    fail calls.forbidden("You can't record an observation of yourself.")
  }
}

// A request in someone's queue. `would_confirm` is all that they're told of the learner's history.
pub data Answerable { learner_id: Text, skill_id: Text, request: Request, would_confirm: Bool }

// Rule 3: a request is in someone's queue if it's waiting, it's someone else's, and they're an
// observer whose pass today would move the skill on.
pub spec fn is_in_queue(
  db: State,
  user_id: Str,
  role: Int,
  learner_id: Str,
  skill_id: Str,
  today: Date,
) -> Bool {
  role >= Role.assistant.rank()
    and user_id != learner_id
    and db.requests.has((learner_id, skill_id))
    and db.skills.row(skill_id) is some(skill)
    and signoff.would_advance(
      db.observations_of(learner_id, skill_id),
      skill.details.gap_days,
      user_id,
      today,
    )
}

pub spec fn Answerable.is_true_of(self, db: State) -> Bool {
  db.requests.row((@learner_id, @skill_id)) == @request
    and @would_confirm == signoff.is_started(db.observations_of(@learner_id, @skill_id))
}

// The queues and the instructor's backlog both decide by this.
pub fn could_watch(
  user_id: Str,
  role: Int,
  learner_id: Str,
  history: [Observation],
  gap_days: GapDays,
  today: Date,
) -> Bool {
  role >= Role.assistant.rank()
    and user_id != learner_id
    and signoff.could_advance(history, gap_days, user_id, today)
}

// Returns the request if it's in this user's queue.
pub fn answerable(
  db: State,
  user: User,
  learner_id: Str,
  skill_id: Str,
  today: Date,
) -> Answerable? {
  claim (result is not none) == is_in_queue(db, user.id, user.role, learner_id, skill_id, today)
  claim if result is some(found) {
    found.learner_id == learner_id and found.skill_id == skill_id and found.is_true_of(db)
  }

  request = try db.requests.get((learner_id, skill_id))
  gap_days = (try db.skills.get(skill_id)).details.gap_days
  history = db.history(private_rows.read_as(learner_id), skill_id)
  if not could_watch(user.id, user.role, learner_id, history, gap_days, today) { return none }

  would_confirm = signoff.status_of(history, gap_days) == :seen_once
  Answerable { learner_id, skill_id, request, would_confirm }
}

pub fn queue(db: State, user: User, today: Date) -> List<Answerable> {
  claim every i in 0..result.size {
    every j in i + 1..result.size {
      (result[i].learner_id, result[i].skill_id) < (result[j].learner_id, result[j].skill_id)
    }
  }

  claim every found in result {
    is_in_queue(db, user.id, user.role, found.learner_id, found.skill_id, today)
      and found.is_true_of(db)
  }

  claim every key: (Text, Text) {
    if is_in_queue(db, user.id, user.role, key.0, key.1, today) {
      any found in result { found.learner_id == key.0 and found.skill_id == key.1 }
    }
  }

  db.requests.all()
    .keys()
    .filter_map(((learner_id, skill_id)) => { answerable(db, user, learner_id, skill_id, today) })
}

// The last refusal is the same whether the request is gone or hidden, so that it gives nothing
// away.
pub fn request_to_answer(
  db: State,
  user: User,
  learner_id: Str,
  skill_id: Str,
  today: Date,
) -> Answerable {
  check_may_observe(user)
  check_is_someone_else(user.id, learner_id)
  answerable(db, user, learner_id, skill_id, today) else fail calls.not_found(
    "That request isn't in your queue now. It may have been answered or canceled."
  )
}

pub data OwnEntry { learner_id: Text, entry: Entry }

// Returns an observation that this user recorded.
pub fn own_entry(db: State, user: User, id: Str) -> OwnEntry {
  claim if succeeds { result.entry.observation.observer_id == user.id }
  claim succeeds == db.has_entry_by(id, user.id)
  claim if succeeds {
    db.entry(id) == result.entry and db.entries.row(id)?.owner == result.learner_id
  }

  if db.entries.get(id) is some(stored)
      and stored.read(private_rows.read_as(stored.owner)) is some(entry)
      and entry.observation.observer_id == user.id {
    return OwnEntry { learner_id: stored.owner, entry }
  }

  fail calls.not_found("That isn't one of your observations.")
}

// ## Email addresses

// The library keeps a person's email address as their account's `name`.
pub spec fn email_of(accounts: Members, id: Str) -> Text? { accounts.get(id)?.name }

pub fn Answerable.email(self, accounts: Members) -> Text {
  accounts.get(@learner_id)?.name else panic("whoever has asked has an account")
}

// Returns none to a former observer, or if an earlier release removed the learner's invitation.
pub fn OwnEntry.email_for(self, user: User, accounts: Members) -> Text? {
  if may_observe(user) { accounts.get(@learner_id)?.name } else { none }
}
