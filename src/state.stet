// What the server saves, and the rules that it follows. Rows are held in memory, and each change is
// synced to a log on disk before the reply is sent.
import calls
import time { Date }
import tzdata
import unicode
import server/members
import server/saved_state
import server/store
import ../share/entries { Name, SkillDetails }
import ./roles { Role }

pub data Course { name: Name = "Practical skills", zone: Text = "UTC" }

pub data Skill { details: SkillDetails, position: Int = 0 }
pub data SkillIndexes { title: store.Index<Text> }

pub SkillIndexes is store.Indexes<Text, Skill> {
  fn add_keys(edit self, _id: Text, skill: Skill) {
    @title.add_unique(unicode.name_key(skill.details.title))
  }
}

pub type State {
  pub course: Course = Course {},

  // By user id. These are shown to others, and email addresses aren't.
  pub names: store.Table<Text, Name> = store.Table(),
  pub skills: store.Table<Text, Skill, store.InMemory, SkillIndexes> = store.Table(),  // by id
}

pub State is store.Tables

pub fn State.name_of(self, user_id: Str) -> Text { @names.get(user_id) else "" }

pub fn State.today(self, now: Moment) -> Date {
  zone = tzdata.load(@course.zone) else panic("only a known time zone is saved")
  zone.to_local(now).date
}

pub fn State.skill(self, id: Str) -> Skill {
  @skills.get(id) else fail calls.not_found("There's no such skill.")
}

// Returns the skills with their ids, in the instructor's order.
pub fn State.ordered_skills(self) -> List<(Text, Skill)> {
  @skills.all().to_list().sorted_by(((_, skill)) => skill.position)
}

pub const database = saved_state.Database<State>.new()

// Users sign in with an email address that they've shown is theirs. Their session is in a cookie.
pub const store_options: saved_state.Options = saved_state.Options {
  members: members.Options {
    token_transport: :cookie,
    names: :confirmed_emails,
    // This lets one instructor remove another who has left.
    top_role: Role.instructor.rank(),
  },
}

pub State is saved_state.Stored {
  keeps_members = true
  keeps_jobs = true
  staff_role = Role.instructor.rank()  // The lowest rank for an export that takes `Staff`.

  // This runs after every change, and if a rule is broken, nothing is saved. Each `proved require`
  // has the prover show that no mutation can break its rule.
  fn rules(before: State, after: State, edit tx: saved_state.Tx) {
    State { course, names, skills } = after  // A new table won't compile until it's listed here.
    is_instructor = tx.role >= Role.instructor.rank()

    kept_names = tx.keeps_rule(
      "only an instructor sets someone else's name",
      is_instructor or names.all_changes(before.names, (id, _, _) => id == tx.user_id),
    )
    proved require kept_names

    kept_skills = tx.keeps_rule(
      "only an instructor changes the skills or the course",
      is_instructor
        or (course == before.course and skills.all_changes(before.skills, (_, _, _) => false)),
    )
    proved require kept_skills
  }
}
