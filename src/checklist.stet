// A learner's checklist: where they stand with each skill, and what observers have said.
import time { Date }
import server/backend { Now, User }
import server/private_rows { Reader }
import ../share/inputs { SkillDetails, Verdict }
import ../share/status { Status }
import ./access
import ./signoff { Observation }
import ./state { State }

pub data Remark { observer: Text, verdict: Verdict, note: Text, day: Date, is_withdrawn: Bool }

pub data Progress {
  key skill_id: Text,
  skill: SkillDetails,
  status: Status,
  first_pass: Remark?,
  second_pass: Remark?,
  second_showing_from: Date?,
  is_requested: Bool,
  history: List<Remark>,  // newest first
}

pub data Checklist { learner: Text, course: Text, today: Date, skills: List<Progress> }

export query mine(user: User, now: Now, db: State) -> Checklist {
  checklist_for(db, access.reader(user, user.id), now)
}

pub fn checklist_for(db: State, reader: Reader, now: Moment) -> Checklist {
  Checklist {
    learner: db.name_of(reader.owner),
    course: db.course.name,
    today: db.today(now),
    skills: db.ordered_skills().map(((id, skill)) => progress(db, reader, id, skill.details)),
  }
}

pub fn progress(db: State, reader: Reader, skill_id: Str, skill: SkillDetails) -> Progress {
  history = db.history(reader, skill_id)
  confirming = signoff.confirming_passes(history, skill.gap_days)
  first = if confirming is some((earlier, _)) { some(earlier) } else { signoff.first_pass(history) }
  Progress {
    skill_id,
    skill,
    status: signoff.status_of(history, skill.gap_days),
    first_pass: first.map(seen => remark(db, seen)),
    second_pass: confirming.map(((_, later)) => remark(db, later)),
    second_showing_from: signoff.second_showing_from(history, skill.gap_days),
    is_requested: db.requests.has((reader.owner, skill_id)),
    history: history.reversed().map(seen => remark(db, seen)),
  }
}

fn remark(db: State, seen: Observation) -> Remark {
  Observation { observer_id, verdict, note, day, is_withdrawn } = seen
  Remark { observer: db.name_of(observer_id), verdict, note, day, is_withdrawn }
}
