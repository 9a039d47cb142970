// What the server saves. Rows are held in memory, and each change is synced to a log on disk before
// the reply is sent.
part histories
part history_lemmas
part holding
part rules

import calls
import cores
import error
import time { Date, TimeOfDay }
import tzdata
import unicode
import server/members { Members }
import server/private_rows { Private, Reader }
import server/saved_state
import server/store
import ../share/inputs { Message, Name, SkillDetails }
import ./roles { Role }
import ./signoff { Observation }

pub data Course { name: Name = "Practical skills", zone: Text = "UTC" }

pub fn Course.date_of(self, moment: Moment) -> Date {
  zone = tzdata.load(@zone) else panic("only a known time zone is saved")
  zone.to_local(moment).date
}

pub fn Course.time_of(self, moment: Moment) -> TimeOfDay {
  zone = tzdata.load(@zone) else panic("only a known time zone is saved")
  zone.to_local(moment).time
}

// The time, and its date in the course's zone, which is worked out once for each call.
pub data Present { moment: Moment, day: Date }

pub data Skill { details: SkillDetails, position: Int = 0, is_retired: Bool = false }
pub data SkillIndexes { title: store.Index<Text> }

pub SkillIndexes is store.Indexes<Text, Skill> {
  fn add_keys(edit self, _id: Text, skill: Skill) {
    @title.add_unique(unicode.name_key(skill.details.title))
  }
}

// A learner's request to be watched. If a withdrawal has put it back, `put_back_from` is that
// entry's id.
pub data Request { asked_at: Moment, message: Message, put_back_from: Text? = none }

// An observer has taken a learner's request for this skill, or been sent to it if there's a
// `sender_id`. Each hold has a new `id`, so that a late press can't keep or end a newer one.
pub data Hold {
  id: Text,
  skill_id: Text,
  observer_id: Text,
  ends_at: Moment,
  sender_id: Text? = none,
}

pub data HoldIndexes { lapses: store.Due }

pub HoldIndexes is store.Indexes<Text, Hold> {
  fn add_keys(edit self, _learner_id: Text, hold: Hold) { @lapses.add(hold.ends_at) }
}

// A saved observation. It keeps the request that it answered, so that withdrawing it can put that
// back. Only an entry from an earlier release has no `recorded_at`.
pub data Entry {
  skill_id: Text,
  observation: Observation,
  answered: Request? = none,
  recorded_at: Moment? = none,
}

pub fn Entry.redated(self, course: Course) -> Entry {
  day = course.date_of(@recorded_at else return self)
  Entry { ..self, observation: Observation { ..@observation, day } }
}

pub data EntryIndexes { history: store.Index<(Text, Text)>, observer: store.Index<Text> }

pub EntryIndexes is store.Indexes<Text, Private<Entry>> {
  fn add_keys(edit self, _id: Text, stored: Private<Entry>) {
    entry = stored.read_for_index(@history)
    @history.add((stored.owner, entry.skill_id))
    @observer.add(entry.observation.observer_id)
  }
}

pub type State {
  pub course: Course = Course {},

  // By user id. People choose their own, and may share one. Email addresses are in the accounts.
  pub names: store.Table<Text, Name> = store.Table(),
  pub skills: store.Table<Text, Skill, store.InMemory, SkillIndexes> = store.Table(),  // by id
  pub requests: store.Table<(Text, Text), Request> = store.Table(),  // by learner and skill

  // By id, which is the order that they were recorded in. Each one's owner is its learner.
  pub entries: store.Table<Text, Private<Entry>, store.InMemory, EntryIndexes> = store.Table(),

  // By learner, who is only ever in one place. Read one with `hold_on`.
  pub holds: store.Table<Text, Hold, store.InMemory, HoldIndexes> = store.Table(),
}

pub State is store.Tables

pub fn State.name_of(self, user_id: Str) -> Text { @names.get(user_id) else "" }

pub fn State.today(self, now: Moment) -> Date { @course.date_of(now) }

pub fn State.present(self, now: Moment) -> Present { Present { moment: now, day: @today(now) } }

pub fn State.skill(self, id: Str) -> Skill {
  @skills.get(id) else fail calls.not_found("There's no such skill.")
}

pub fn State.current_skill(self, id: Str) -> Skill {
  skill = @skill(id)
  if skill.is_retired { fail calls.invalid("That skill has been retired.") }
  skill
}

// Returns the skills that aren't retired, with their ids, in the instructor's order.
pub fn State.ordered_skills(self) -> List<(Text, Skill)> {
  claim every (id, skill) in result { @skills.row(id) == skill and not skill.is_retired }
  claim every id: Text {
    if @skills.row(id)?.is_retired == false {
      any (listed, _) in result { listed == id }
    }
  }

  claim every i in 1..result.size { result[i - 1].1.position <= result[i].1.position }

  current = @skills.all().to_list().filter(((_, skill)) => not skill.is_retired)
  current.sorted_by(((_, skill)) => skill.position)
}

pub const database = saved_state.Database<State>.new()

// For a query that needs email addresses, and so can't take `db`. Other requests are served while
// it runs.
pub fn read_with_accounts<T: Copy + Owned>(
  reply: pure fn(State, Members) -> T fails calls.CallError,
) -> T {
  (db, accounts) = fetch_saved()
  match cores.compute(() => outcome(() => reply(db, accounts))) {
    some(:replied(listed)) => listed
    some(:refused(refusal)) => fail refusal
    none => fail overloaded()
  }
}

// The accounts are fetched last, so that they have even the State's newest learner.
pub fn fetch_saved() -> (Frozen<State>, Frozen<Members>) {
  claim any saved_state.Database<State>.state(_) returned db { identical(result.0, db) }
  claim any saved_state.Database<State>.members(_) returned accounts {
    identical(result.1, accounts)
  }

  (database.state(), database.members())
}

// Too many long reads are waiting, or the call is canceled or out of time. This has a name so that
// a claim can ask about it, which it can't of `cores.compute`.
pub fn overloaded() -> error.Error { error.unavailable("too many long reads") }

// A proof can follow a refusal out of a closure if it's a value.
pub type Outcome<T, E> = replied(T) | refused(E)

pub fn outcome<T, E>(call: fn() -> T fails E) -> Outcome<T, E> {
  :replied(call() catch refusal { return :refused(refusal) })
}

// Users sign in with an email address that they've shown is theirs. Their session is in a cookie.
pub const store_options: saved_state.Options = saved_state.Options {
  members: members.Options {
    token_transport: :cookie,
    names: :confirmed_emails,
    // This lets one instructor remove another who has left.
    top_role: Role.instructor.rank(),
  },
}
