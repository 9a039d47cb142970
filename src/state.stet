// What the server saves, and the rules that it follows. Rows are held in memory, and each change is
// synced to a log on disk before the reply is sent.
import calls
import time { Date }
import tzdata
import unicode
import server/members
import server/private_rows { Private, Reader }
import server/saved_state
import server/store
import ../share/inputs { Message, Name, SkillDetails }
import ./roles { Role }
import ./signoff { Observation }

pub data Course { name: Name = "Practical skills", zone: Text = "UTC" }

pub data Skill { details: SkillDetails, position: Int = 0, is_retired: Bool = false }
pub data SkillIndexes { title: store.Index<Text> }

pub SkillIndexes is store.Indexes<Text, Skill> {
  fn add_keys(edit self, _id: Text, skill: Skill) {
    @title.add_unique(unicode.name_key(skill.details.title))
  }
}

// A learner's request to be watched. If a withdrawal has put it back, `put_back_from` is that
// entry's id.
pub data Request { asked_at: Moment, message: Message, put_back_from: Text? = none }

// A saved observation. It keeps the request that it answered, so that withdrawing it can put that
// back.
pub data Entry { skill_id: Text, observation: Observation, answered: Request? = none }

pub data EntryIndexes { history: store.Index<(Text, Text)>, observer: store.Index<Text> }

pub EntryIndexes is store.Indexes<Text, Private<Entry>> {
  fn add_keys(edit self, _id: Text, stored: Private<Entry>) {
    entry = stored.read_for_index(@history)
    @history.add((stored.owner, entry.skill_id))
    @observer.add(entry.observation.observer_id)
  }
}

pub type State {
  pub course: Course = Course {},

  // By user id. These are shown to others, and email addresses aren't.
  pub names: store.Table<Text, Name> = store.Table(),
  pub skills: store.Table<Text, Skill, store.InMemory, SkillIndexes> = store.Table(),  // by id
  pub requests: store.Table<(Text, Text), Request> = store.Table(),  // by learner and skill

  // By id, which is the order that they were recorded in. Each one's owner is its learner.
  pub entries: store.Table<Text, Private<Entry>, store.InMemory, EntryIndexes> = store.Table(),
}

pub State is store.Tables

pub fn State.name_of(self, user_id: Str) -> Text { @names.get(user_id) else "" }

pub fn State.today(self, now: Moment) -> Date {
  zone = tzdata.load(@course.zone) else panic("only a known time zone is saved")
  zone.to_local(now).date
}

pub fn State.skill(self, id: Str) -> Skill {
  @skills.get(id) else fail calls.not_found("There's no such skill.")
}

pub fn State.current_skill(self, id: Str) -> Skill {
  skill = @skill(id)
  if skill.is_retired { fail calls.invalid("That skill has been retired.") }
  skill
}

// Returns the skills that aren't retired, with their ids, in the instructor's order.
pub fn State.ordered_skills(self) -> List<(Text, Skill)> {
  current = @skills.all().to_list().filter(((_, skill)) => not skill.is_retired)
  current.sorted_by(((_, skill)) => skill.position)
}

// Returns the observations of one skill for the learner whom `reader` is for, oldest first.
pub fn State.history(self, reader: Reader, skill_id: Str) -> List<Observation> {
  stored = @entries.all_with_key(it => it.history, (reader.owner, skill_id)).values()
  stored.filter_map(row => copy row.read(reader)?.observation)
}

pub fn State.latest_entry_id(self, learner_and_skill: (Text, Text)) -> Text? {
  @entries.all_with_key(it => it.history, learner_and_skill).keys().last()
}

pub const database = saved_state.Database<State>.new()

// Users sign in with an email address that they've shown is theirs. Their session is in a cookie.
pub const store_options: saved_state.Options = saved_state.Options {
  members: members.Options {
    token_transport: :cookie,
    names: :confirmed_emails,
    // This lets one instructor remove another who has left.
    top_role: Role.instructor.rank(),
  },
}

pub State is saved_state.Stored {
  keeps_members = true
  keeps_jobs = true
  staff_role = Role.instructor.rank()  // The lowest rank for an export that takes `Staff`.

  // This runs after every change, and if a rule is broken, nothing is saved. Each `proved require`
  // has the prover show that no mutation can break its rule.
  fn rules(before: State, after: State, edit tx: saved_state.Tx) {
    // A new table won't compile until it's listed here.
    State { course, names, skills, requests, entries } = after
    is_instructor = tx.role >= Role.instructor.rank()

    kept_names = tx.keeps_rule(
      "only an instructor sets someone else's name",
      is_instructor or names.all_changes(before.names, (id, _, _) => id == tx.user_id),
    )
    proved require kept_names

    kept_skills = tx.keeps_rule(
      "only an instructor changes the skills or the course",
      is_instructor
        or (course == before.course and skills.all_changes(before.skills, (_, _, _) => false)),
    )
    proved require kept_skills

    own_requests = requests.all_changes(before.requests, (key, _, request) => {
      request is none or key.0 == tx.user_id or is_put_back(before, after, key, request)
    })

    kept_requests =
      tx.keeps_rule("a request is the learner's own, or theirs put back", own_requests)
    proved require kept_requests

    honestly_recorded = entries.all_changes(before.entries, (_, earlier, stored) => {
      (none, some(added)) = (earlier, stored) else return true
      seen = opened(added).observation
      tx.role >= Role.assistant.rank()
        and seen.observer_id == tx.user_id
        and seen.day == before.today(tx.now)
    })

    kept_recording =
      tx.keeps_rule("only observers record, in their own name and dated today", honestly_recorded)
    proved require kept_recording

    of_someone_else = entries.all_changes(before.entries, (_, earlier, stored) => {
      (none, some(added)) = (earlier, stored) else return true
      opened(added).observation.observer_id != added.owner
    })

    kept_others = tx.keeps_rule("nobody records an observation of themselves", of_someone_else)
    proved require kept_others

    from_the_queue = entries.all_changes(before.entries, (_, earlier, stored) => {
      (none, some(added)) = (earlier, stored) else return true
      is_instructor or before.was_in_queue(added)
    })

    kept_queue =
      tx.keeps_rule("an assistant only answers a request that they could advance", from_the_queue)
    proved require kept_queue

    only_withdrawn = entries.all_changes(before.entries, (_, earlier, stored) => {
      was = earlier else return true
      var entry = opened(was)
      entry.observation.is_withdrawn = true
      entry.observation.observer_id == tx.user_id and stored == Private(was.owner, entry)
    })

    kept_history =
      tx.keeps_rule("an observation only changes when its observer withdraws it", only_withdrawn)
    proved require kept_history
  }
}

// Only the rules may use these, since they look inside anyone's entries.
fn opened(stored: Private<Entry>) -> Entry {
  stored.read(private_rows.read_as(stored.owner)) else panic("an owner can read their row")
}

fn State.was_in_queue(self, added: Private<Entry>) -> Bool {
  Entry { skill_id, observation, .. } = opened(added)
  history = @history(private_rows.read_as(added.owner), skill_id)
  @requests.has((added.owner, skill_id))
    and @skills.get(skill_id) is some(skill)
    and signoff.could_advance(
      history, skill.details.gap_days, observation.observer_id, observation.day,
    )
}

// Returns whether this change withdraws the observation that answered `request`.
fn is_put_back(before: State, after: State, key: (Text, Text), request: Request?) -> Bool {
  id = request?.put_back_from else return false
  (some(was), some(stored)) = (before.entries.get(id), after.entries.get(id)) else return false
  entry = opened(was)
  (was.owner, entry.skill_id) == key
    and entry.answered is some(answered)
    and request == Request { ..answered, put_back_from: id }
    and opened(stored).observation.is_withdrawn != entry.observation.is_withdrawn
}
