// What an instructor sees of the whole class.
import calls
import fields
import time { Date, TimeOfDay }
import server/backend { Now, Staff, User }
import server/members { Member, Members }
import ../share/status { Status }
import ./access
import ./checklist { Checklist }
import ./roles { Role }
import ./signoff
import ./state { database, Present, Request, State }

pub data SkillColumn { key id: Text, title: Text }

// `statuses` has one for each of the overview's skills.
pub data LearnerRow {
  key id: Text,
  name: Text,
  email: Text,
  confirmed: Int,
  statuses: List<Status>,
}

pub LearnerRow is fields.Fields

pub data Overview { course: Text, skills: List<SkillColumn>, learners: List<LearnerRow> }

spec fn LearnerRow.is_true_of(self, db: State, member: Member) -> Bool {
  listed = db.ordered_skills()
  @id == member.id
    and @name == (db.names.row(member.id) else "")
    and @email == member.name
    and @confirmed == @statuses.count(it => it == :confirmed)
    and @statuses.size == listed.size
    and every at, (skill_id, skill) in listed {
      @statuses[at]
        == signoff.status_of(db.observations_of(member.id, skill_id), skill.details.gap_days)
    }
}

export query whole_class(staff: Staff) -> Overview {
  db = database.state()
  learners =
    database.members().list().items.filter(it => access.can_sign_in(it) and is_learning(db, it))
  overview_of(db, User.of_staff(staff), learners)
}

fn overview_of(db: State, user: User, learners: [Member]) -> Overview {
  claim if user.role >= Role.instructor.rank() { succeeds }
  claim if succeeds {
    result.skills
      == db.ordered_skills().map(((id, skill)) => SkillColumn { id, title: skill.details.title })
  }

  claim if succeeds {
    result.learners.size == learners.size
      and every at, row in result.learners { row.is_true_of(db, learners[at]) }
  }

  Overview {
    course: db.course.name,
    skills: db.ordered_skills()
      .map(((id, skill)) => SkillColumn { id, title: skill.details.title }),
    learners: learners.map(member => learner_row(db, user, member)),
  }
}

export query checklist_of(staff: Staff, now: Now, db: State, learner_id: Text) -> Checklist {
  claim if succeeds { result.is_true_of(db, learner_id, db.present(now)) }

  if not db.names.has(learner_id) { fail calls.not_found("There's no such person.") }
  checklist.checklist_for(db, access.reader(User.of_staff(staff), learner_id), now)
}

// An assistant or an instructor joins the class by asking to be watched.
fn is_learning(db: State, member: Member) -> Bool {
  member.role == Role.learner.rank()
    or db.requests.count_under(member.id) > 0
    or db.has_been_observed(member.id)
}

fn learner_row(db: State, user: User, member: Member) -> LearnerRow {
  claim if user.role >= Role.instructor.rank() { succeeds }
  claim if succeeds { result.is_true_of(db, member) }

  reader = access.reader(user, member.id)
  statuses = db.ordered_skills().map(((id, skill)) => {
    signoff.status_of(db.history(reader, id), skill.details.gap_days)
  })

  LearnerRow {
    id: member.id,
    name: db.name_of(member.id),
    email: member.name,
    confirmed: statuses.count(it => it == :confirmed),
    statuses,
  }
}

// ## The backlog

// Someone's hold on a request's learner, which may be for another of their requests. `until` is in
// the course's time zone, and `holder` and `sent_by` are names.
pub data LearnerHold {
  id: Text,
  holder: Text,
  until: TimeOfDay,
  sent_by: Text?,
  is_this_request: Bool,
}

// `observers` are the names of those who have it in their queue. `not_before` is the day that its
// gap ends, if that's still to come.
pub data OpenRequest {
  learner_id: Text,
  learner: Text,
  email: Text?,
  skill_id: Text,
  skill: Text,
  asked_at: Moment,
  observers: List<Text>,
  not_before: Date?,
  hold: LearnerHold?,
}

pub OpenRequest is fields.Fields

spec fn OpenRequest.is_true_of(
  self,
  db: State,
  accounts: Members,
  key: (Text, Text),
  people: [Member],
  present: Present,
) -> Bool {
  ((learner_id, skill_id), today) = (key, present.day)
  skill = db.skills.row(skill_id)?.details else return false
  opens = signoff.second_showing_from(db.observations_of(learner_id, skill_id), skill.gap_days)
  (@learner_id, @skill_id) == key
    and @learner == (db.names.row(learner_id) else "")
    and @email == access.email_of(accounts, learner_id)
    and @skill == skill.title
    and db.requests.row(key)?.asked_at == @asked_at
    and @observers
      == people
        .filter(it => access.is_in_queue(db, it.id, it.role, learner_id, skill_id, present))
        .map(it => db.name_of(it.id))
    and @not_before == if opens is some(day) and today < day { opens } else { none }
    and match db.standing_hold(learner_id, present) {
      some(hold) => @hold == LearnerHold {
        id: hold.id,
        holder: db.names.row(hold.observer_id) else "",
        until: db.course.time_of(hold.ends_at),
        sent_by: hold.sender_id.map(id => db.names.row(id) else ""),
        is_this_request: hold.skill_id == skill_id,
      }
      none => @hold is none
    }
}

export query backlog(staff: Staff, now: Now) -> List<OpenRequest> {
  db = database.state()
  observers = database.members().list().items.filter(access.is_active_observer)
  open_requests(db, database.members(), User.of_staff(staff), observers, db.present(now))
}

fn open_requests(
  db: State,
  accounts: Members,
  user: User,
  people: [Member],
  present: Present,
) -> List<OpenRequest> {
  spec waiting = db.requests.entries()
  claim if succeeds {
    result.size == waiting.size and every at, shown in result {
      shown.is_true_of(db, accounts, waiting[at].0, people, present)
    }
  }

  db.requests.all()
    .to_list()
    .map(((key, request)) => open_request(db, accounts, user, key, request, people, present))
}

fn open_request(
  db: State,
  accounts: Members,
  user: User,
  key: (Text, Text),
  request: Request,
  people: [Member],
  present: Present,
) -> OpenRequest {
  claim if succeeds and db.requests.row(key) == request {
    result.is_true_of(db, accounts, key, people, present)
  }

  ((learner_id, skill_id), today) = (key, present.day)
  skill = db.skill(skill_id).details
  history = db.history(access.reader(user, learner_id), skill_id)
  opens = signoff.second_showing_from(history, skill.gap_days)
  hold = db.hold_on(learner_id, present)
  OpenRequest {
    learner_id,
    learner: db.name_of(learner_id),
    email: accounts.get(learner_id)?.name,
    skill_id,
    skill: skill.title,
    asked_at: request.asked_at,
    observers: people
      .filter(
        it => access.could_watch(it.id, it.role, learner_id, hold, history, skill.gap_days, today)
      )
      .map(it => db.name_of(it.id)),
    not_before: if opens is some(day) and day > today { day } else { none },
    hold: hold.map(it => LearnerHold {
      id: it.id,
      holder: db.name_of(it.observer_id),
      until: db.course.time_of(it.ends_at),
      sent_by: it.sender_id.map(id => db.name_of(id)),
      is_this_request: it.skill_id == skill_id,
    }),
  }
}
