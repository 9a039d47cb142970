// What an instructor sees of the whole class.
import calls
import fields
import time { Date }
import server/backend { Now, Staff, User }
import server/members { Member }
import ../share/status { Status }
import ./access
import ./checklist { Checklist }
import ./roles { Role }
import ./signoff
import ./state { database, Request, State }

pub data SkillColumn { key id: Text, title: Text }

// `statuses` has one for each of the overview's skills.
pub data LearnerRow {
  key id: Text,
  name: Text,
  email: Text,
  confirmed: Int,
  statuses: List<Status>,
}

pub LearnerRow is fields.Fields

pub data Overview { course: Text, skills: List<SkillColumn>, learners: List<LearnerRow> }

export query whole_class(staff: Staff) -> Overview {
  db = database.state()
  Overview {
    course: db.course.name,
    skills: db.ordered_skills()
      .map(((id, skill)) => SkillColumn { id, title: skill.details.title }),
    learners: active_members()
      .filter(member => is_learning(db, member))
      .map(member => learner_row(db, User.of_staff(staff), member)),
  }
}

export query checklist_of(staff: Staff, now: Now, db: State, learner_id: Text) -> Checklist {
  claim if succeeds { result.is_true_of(db, learner_id) }

  if not db.names.has(learner_id) { fail calls.not_found("There's no such person.") }
  checklist.checklist_for(db, access.reader(User.of_staff(staff), learner_id), now)
}

fn active_members() -> List<Member> {
  database.members().list().items.filter(member => not member.disabled and not member.invited)
}

// An assistant or an instructor joins the class by asking to be watched.
fn is_learning(db: State, member: Member) -> Bool {
  member.role == Role.learner.rank()
    or db.requests.count_under(member.id) > 0
    or db.entries.all_by(it => it.history).under(member.id).count() > 0
}

fn learner_row(db: State, user: User, member: Member) -> LearnerRow {
  reader = access.reader(user, member.id)
  statuses = db.ordered_skills().map(((id, skill)) => {
    signoff.status_of(db.history(reader, id), skill.details.gap_days)
  })

  LearnerRow {
    id: member.id,
    name: db.name_of(member.id),
    email: member.name,
    confirmed: statuses.count(it => it == :confirmed),
    statuses,
  }
}

// ## The backlog

// `observers` are the names of those who have it in their queue. `not_before` is the day that its
// gap ends, if that's still to come.
pub data OpenRequest {
  id: Text,
  learner: Text,
  skill: Text,
  asked_at: Moment,
  observers: List<Text>,
  not_before: Date?,
}

pub OpenRequest is fields.Fields

export query backlog(staff: Staff, now: Now) -> List<OpenRequest> {
  (db, user) = (database.state(), User.of_staff(staff))
  today = db.today(now)
  observer_ids = active_members().filter(it => it.role >= Role.assistant.rank()).map(it => it.id)

  db.requests.all().to_list().map(((key, request)) => {
    (learner_id, skill_id) = key
    skill = db.skill(skill_id).details
    history = db.history(access.reader(user, learner_id), skill_id)
    opens = signoff.second_showing_from(history, skill.gap_days)
    OpenRequest {
      id: "{learner_id}/{skill_id}",
      learner: db.name_of(learner_id),
      skill: skill.title,
      asked_at: request.asked_at,
      observers: observer_ids
        .filter(
          id => id != learner_id and signoff.could_advance(history, skill.gap_days, id, today)
        )
        .map(id => db.name_of(id)),
      not_before: if opens is some(day) and day > today { day } else { none },
    }
  })
}
