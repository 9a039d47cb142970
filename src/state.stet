// What the server saves. Rows are held in memory, and each change is synced to a log on disk before
// the reply is sent.
part histories
part history_lemmas
part holding
part rules

import calls
import cores
import error
import time { Date, TimeOfDay }
import tzdata
import unicode
import zone { LocalTime }
import server/members { Members }
import server/private_rows { Private, Reader }
import server/saved_state
import server/store
import ../share/inputs { Message, Name, SkillDetails }
import ./roles { Role }
import ./signoff { Observation }

pub data Course { name: Name = "Practical skills", zone: Text = "UTC" }

fn Course.local(self, moment: Moment) -> LocalTime {
  (tzdata.load(@zone) else panic("only a known time zone is saved")).to_local(moment)
}

pub fn Course.date_of(self, moment: Moment) -> Date { @local(moment).date }
pub fn Course.time_of(self, moment: Moment) -> TimeOfDay { @local(moment).time }

pub data Skill { details: SkillDetails, position: Int = 0, is_retired: Bool = false }
pub data SkillIndexes { title: store.Index<Text> }

pub SkillIndexes is store.Indexes<Text, Skill> {
  fn add_keys(edit self, _id: Text, skill: Skill) {
    @title.add_unique(unicode.name_key(skill.details.title))
  }
}

// A learner's request to be watched. If a withdrawal has put it back, `put_back_from` is that
// entry's id.
pub data Request { asked_at: Moment, message: Message, put_back_from: Text? = none }

// An observer has taken a learner's request for this skill. Each take has a new `id`, so that a
// late press can't keep or end a newer hold.
pub data Hold { id: Text, skill_id: Text, observer_id: Text, ends_at: Moment }
pub data HoldIndexes { lapses: store.Due }

pub HoldIndexes is store.Indexes<Text, Hold> {
  fn add_keys(edit self, _learner_id: Text, hold: Hold) { @lapses.add(hold.ends_at) }
}

// A saved observation. It keeps the request that it answered, so that withdrawing it can put that
// back. Only an entry from an earlier release has no `recorded_at`.
pub data Entry {
  skill_id: Text,
  observation: Observation,
  answered: Request? = none,
  recorded_at: Moment? = none,
}

pub data EntryIndexes { history: store.Index<(Text, Text)>, observer: store.Index<Text> }

pub EntryIndexes is store.Indexes<Text, Private<Entry>> {
  fn add_keys(edit self, _id: Text, stored: Private<Entry>) {
    entry = stored.read_for_index(@history)
    @history.add((stored.owner, entry.skill_id))
    @observer.add(entry.observation.observer_id)
  }
}

pub type State {
  pub course: Course = Course {},

  // By user id. People choose their own, and may share one. Email addresses are in the accounts.
  pub names: store.Table<Text, Name> = store.Table(),
  pub skills: store.Table<Text, Skill, store.InMemory, SkillIndexes> = store.Table(),  // by id
  pub requests: store.Table<(Text, Text), Request> = store.Table(),  // by learner and skill

  // By id, which is the order that they were recorded in. Each one's owner is its learner.
  pub entries: store.Table<Text, Private<Entry>, store.InMemory, EntryIndexes> = store.Table(),

  // By learner, who is only ever in one place. Read one with `hold_on`.
  pub holds: store.Table<Text, Hold, store.InMemory, HoldIndexes> = store.Table(),
}

pub State is store.Tables

pub fn State.name_of(self, user_id: Str) -> Text { @names.get(user_id) else "" }

pub fn State.today(self, now: Moment) -> Date { @course.date_of(now) }

pub fn State.skill(self, id: Str) -> Skill {
  @skills.get(id) else fail calls.not_found("There's no such skill.")
}

pub fn State.current_skill(self, id: Str) -> Skill {
  skill = @skill(id)
  if skill.is_retired { fail calls.invalid("That skill has been retired.") }
  skill
}

// Returns the skills that aren't retired, with their ids, in the instructor's order.
pub fn State.ordered_skills(self) -> List<(Text, Skill)> {
  claim every (id, skill) in result { @skills.row(id) == skill and not skill.is_retired }
  claim every id: Text {
    if @skills.row(id)?.is_retired == false {
      any (listed, _) in result { listed == id }
    }
  }

  claim every i in 1..result.size { result[i - 1].1.position <= result[i].1.position }

  current = @skills.all().to_list().filter(((_, skill)) => not skill.is_retired)
  current.sorted_by(((_, skill)) => skill.position)
}

pub const database = saved_state.Database<State>.new()

// For a query that needs email addresses, and so can't take `db`. Other requests are served while
// it runs. The accounts are fetched last, so that they have even the State's newest learner.
pub fn read_with_accounts<T: Copy + Owned>(
  reply: pure fn(State, Members) -> T fails calls.CallError,
) -> T {
  (db, accounts) = (database.state(), database.members())
  cores.compute(() => reply(db, accounts)) else fail error.unavailable("too many long reads")
}

// Users sign in with an email address that they've shown is theirs. Their session is in a cookie.
pub const store_options: saved_state.Options = saved_state.Options {
  members: members.Options {
    token_transport: :cookie,
    names: :confirmed_emails,
    // This lets one instructor remove another who has left.
    top_role: Role.instructor.rank(),
  },
}
