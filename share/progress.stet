// Where a learner stands with one skill. src/checklist.stet works that out.
import time { Date }
import ./inputs { SkillDetails, Verdict }
import ./status { Status }

pub data Remark { observer: Text, verdict: Verdict, note: Text, day: Date, is_withdrawn: Bool }

pub data Progress {
  key skill_id: Text,
  skill: SkillDetails,
  status: Status,
  first_pass: Remark?,
  second_pass: Remark?,
  second_showing_from: Date?,
  anyone_from: Date?,
  ruled_out: Text?,  // the name of an observer whose pass wouldn't count as the second
  is_requested: Bool,
  watcher: Text?,         // the name of whoever holds that request
  history: List<Remark>,  // newest first
}

// What an instructor was shown of a skill, without the notes, which could outgrow a call. An
// observation is never removed or restored, so any new verdict or withdrawal changes a count.
pub data Outline {
  skill_id: Text,
  skill: SkillDetails,
  status: Status,
  is_requested: Bool,
  recorded: Int,
  withdrawn: Int,
}

// A spot check is refused unless the page's outline is the server's, so both get it here.
pub fn outline_of(progress: Progress) -> Outline {
  Progress { skill_id, skill, status, is_requested, history, .. } = progress
  withdrawn = history.count(it => it.is_withdrawn)
  Outline { skill_id, skill, status, is_requested, recorded: history.size, withdrawn }
}
