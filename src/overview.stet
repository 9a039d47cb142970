// What an instructor sees of the whole class.
import calls
import fields
import server/backend { Now, Staff, User }
import server/members { Member }
import ../share/status { Status }
import ./access
import ./checklist { Checklist }
import ./roles { Role }
import ./signoff
import ./state { database, State }

pub data SkillColumn { key id: Text, title: Text }

// `statuses` has one for each of the overview's skills.
pub data LearnerRow {
  key id: Text,
  name: Text,
  email: Text,
  confirmed: Int,
  statuses: List<Status>,
}

pub LearnerRow is fields.Fields

pub data Overview { course: Text, skills: List<SkillColumn>, learners: List<LearnerRow> }

export query whole_class(staff: Staff) -> Overview {
  db = database.state()
  Overview {
    course: db.course.name,
    skills: db.ordered_skills()
      .map(((id, skill)) => SkillColumn { id, title: skill.details.title }),
    learners: active_members()
      .filter(member => is_learning(db, member))
      .map(member => learner_row(db, User.of_staff(staff), member)),
  }
}

export query checklist_of(staff: Staff, now: Now, db: State, learner_id: Text) -> Checklist {
  if not db.names.has(learner_id) { fail calls.not_found("There's no such person.") }
  checklist.checklist_for(db, access.reader(User.of_staff(staff), learner_id), now)
}

fn active_members() -> List<Member> {
  database.members().list().items.filter(member => not member.disabled and not member.invited)
}

// An assistant or an instructor joins the class by asking to be watched.
fn is_learning(db: State, member: Member) -> Bool {
  member.role == Role.learner.rank()
    or db.requests.count_under(member.id) > 0
    or db.entries.all_by(it => it.history).under(member.id).count() > 0
}

fn learner_row(db: State, user: User, member: Member) -> LearnerRow {
  reader = access.reader(user, member.id)
  statuses = db.ordered_skills().map(((id, skill)) => {
    signoff.status_of(db.history(reader, id), skill.details.gap_days)
  })

  LearnerRow {
    id: member.id,
    name: db.name_of(member.id),
    email: member.name,
    confirmed: statuses.count(it => it == :confirmed),
    statuses,
  }
}
