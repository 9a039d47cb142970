// A learner's checklist: where they stand with each skill, and what observers have said.
import time { Date }
import server/backend { Now, User }
import server/private_rows { Reader }
import ../share/inputs { SkillDetails }
import ../share/progress { Progress, Remark }
import ./access
import ./signoff { Observation }
import ./state { Present, State }

pub data Checklist { learner: Text, course: Text, today: Date, skills: List<Progress> }

spec fn tells_of(remark: Remark?, db: State, observation: Observation?) -> Bool {
  seen = observation else return remark is none
  remark is some(shown)
    and shown.observer == (db.names.row(seen.observer_id) else "")
    and shown.verdict == seen.verdict
    and shown.note == seen.note
    and shown.day == seen.day
    and shown.is_withdrawn == seen.is_withdrawn
}

pub spec fn watcher_of(db: State, learner_id: Str, skill_id: Str, present: Present) -> Text? {
  db.names.row((try db.hold_of_request(learner_id, skill_id, present)).observer_id) else ""
}

pub spec fn is_true_progress(
  shown: Progress,
  db: State,
  learner_id: Str,
  present: Present,
) -> Bool {
  history = db.observations_of(learner_id, shown.skill_id)
  has_right_stamps = match signoff.confirming_passes(history, shown.skill.gap_days) {
    some((earlier, later)) =>
      tells_of(shown.first_pass, db, earlier) and tells_of(shown.second_pass, db, later)
    none =>
      tells_of(shown.first_pass, db, signoff.first_pass(history)) and shown.second_pass is none
  }

  has_right_stamps
    and shown.status == signoff.status_of(history, shown.skill.gap_days)
    and shown.second_showing_from == signoff.second_showing_from(history, shown.skill.gap_days)
    and shown.anyone_from == signoff.anyone_from(history, shown.skill.gap_days)
    and shown.ruled_out == signoff.ruled_out(history, shown.skill.gap_days, present.day)
      .map(id => db.names.row(id) else "")
    and shown.is_requested == db.requests.has((learner_id, shown.skill_id))
    and shown.watcher == watcher_of(db, learner_id, shown.skill_id, present)
    and shown.history.size == history.size
    and every at, told in shown.history { tells_of(told, db, history[history.size - 1 - at]) }
}

// It has every skill that isn't retired and no other, each as the learner's observations leave it.
pub spec fn Checklist.is_true_of(self, db: State, learner_id: Str, present: Present) -> Bool {
  listed = db.ordered_skills()
  @learner == (db.names.row(learner_id) else "")
    and @skills.size == listed.size
    and every at, shown in @skills {
      shown.skill_id == listed[at].0
        and shown.skill == listed[at].1.details
        and is_true_progress(shown, db, learner_id, present)
    }
}

export query mine(user: User, now: Now, db: State) -> Checklist {
  claim succeeds and result.is_true_of(db, user.id, db.present(now))
  claim if succeeds {
    result.course == db.course.name and result.today == db.today(now)
  }

  checklist_for(db, access.reader(user, user.id), now)
}

pub fn checklist_for(db: State, reader: Reader, now: Moment) -> Checklist {
  claim result.is_true_of(db, reader.owner, db.present(now))
  claim result.course == db.course.name and result.today == db.today(now)

  present = db.present(now)
  Checklist {
    learner: db.name_of(reader.owner),
    course: db.course.name,
    today: present.day,
    skills: db.ordered_skills()
      .map(((id, skill)) => progress(db, reader, id, skill.details, present)),
  }
}

pub fn progress(
  db: State,
  reader: Reader,
  skill_id: Str,
  skill: SkillDetails,
  present: Present,
) -> Progress {
  claim result.skill_id == skill_id
    and result.skill == skill
    and is_true_progress(result, db, reader.owner, present)

  history = db.history(reader, skill_id)
  confirming = signoff.confirming_passes(history, skill.gap_days)
  first = if confirming is some((earlier, _)) { some(earlier) } else { signoff.first_pass(history) }
  Progress {
    skill_id,
    skill,
    status: signoff.status_of(history, skill.gap_days),
    first_pass: first.map(seen => remark(db, seen)),
    second_pass: confirming.map(((_, later)) => remark(db, later)),
    second_showing_from: signoff.second_showing_from(history, skill.gap_days),
    anyone_from: signoff.anyone_from(history, skill.gap_days),
    ruled_out: signoff.ruled_out(history, skill.gap_days, present.day).map(id => db.name_of(id)),
    is_requested: db.requests.has((reader.owner, skill_id)),
    watcher: db.hold_on_request(reader.owner, skill_id, present)
      .map(it => db.name_of(it.observer_id)),
    history: history.reversed().map(seen => remark(db, seen)),
  }
}

fn remark(db: State, seen: Observation) -> Remark {
  Observation { observer_id, verdict, note, day, is_withdrawn } = seen
  Remark { observer: db.name_of(observer_id), verdict, note, day, is_withdrawn }
}
