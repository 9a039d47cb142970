// When a skill counts. A history is one learner's observations of one skill, in the order that
// they were recorded. A status is never saved, but worked out from the history each time.
import time { Date }
import ../share/inputs { GapDays, Note, Verdict }
import ../share/status { Status }

pub data Observation {
  observer_id: Text,
  verdict: Verdict,
  note: Note,
  day: Date,
  is_withdrawn: Bool = false,
}

// ## The brief's rule
// These are only for proofs, and share nothing with the code below.

spec fn is_standing_pass(history: [Observation], at: Int) -> Bool {
  0 <= at < history.size
    and history[at].verdict == :pass
    and not history[at].is_withdrawn
    and every later in at + 1..history.size {
      history[later].verdict != :miss or history[later].is_withdrawn
    }
}

pub spec fn is_started(history: [Observation]) -> Bool {
  any at in 0..history.size { is_standing_pass(history, at) }
}

spec fn is_confirming_pair(history: [Observation], gap_days: Int, first: Int, second: Int) -> Bool {
  first < second
    and is_standing_pass(history, first)
    and is_standing_pass(history, second)
    and history[first].observer_id != history[second].observer_id
    and history[second].day.day_number() - history[first].day.day_number() >= gap_days
}

pub spec fn is_confirmed(history: [Observation], gap_days: Int) -> Bool {
  any first in 0..history.size {
    any second in first + 1..history.size { is_confirming_pair(history, gap_days, first, second) }
  }
}

// `advances_as_foretold` shows that this is just when their pass would raise the status.
pub spec fn would_advance(
  history: [Observation],
  gap_days: Int,
  observer_id: Str,
  day: Date,
) -> Bool {
  if not is_started(history) { return true }
  not is_confirmed(history, gap_days) and any at in 0..history.size {
    is_standing_pass(history, at)
      and history[at].observer_id != observer_id
      and day.day_number() - history[at].day.day_number() >= gap_days
  }
}

spec fn anyone_would_advance(history: [Observation], gap_days: Int, day: Date) -> Bool {
  every observer_id: Text { would_advance(history, gap_days, observer_id, day) }
}

// Of the pairs that confirm a skill, this one was complete first, and of those it began first.
spec fn is_first_pair(history: [Observation], gap_days: Int, first: Int, second: Int) -> Bool {
  is_confirming_pair(history, gap_days, first, second) and every a in 0..history.size {
    every b in 0..history.size {
      if is_confirming_pair(history, gap_days, a, b) { second < b or (second == b and first <= a) }
    }
  }
}

// This goes by date, which isn't the order of recording if the server's clock has been set back.
spec fn is_earliest_pass(history: [Observation], at: Int) -> Bool {
  is_standing_pass(history, at) and every other in 0..history.size {
    if is_standing_pass(history, other) {
      history[at].day.day_number() <= history[other].day.day_number()
    }
  }
}

// No later day has a date.
const last_day_number = Date { year: 9999, month: 12, day: 31 }.day_number()

// ## Working it out

// Returns the positions of the passes that no miss has followed.
fn standing_passes(history: [Observation]) -> List<Int> {
  claim every at: Int { result.has(at) == is_standing_pass(history, at) }
  claim every i in 0..result.size {
    every j in i + 1..result.size { result[i] < result[j] }
  }

  var standing = List<Int>()
  for at, seen in history {
    if seen.is_withdrawn { continue }
    match seen.verdict {
      :pass => standing.push(at)
      :miss => standing.clear()
    }
  }

  standing
}

fn could_follow(first: Observation, gap_days: GapDays, observer_id: Str, day: Date) -> Bool {
  observer_id != first.observer_id and time.days_between(first.day, day) >= gap_days
}

fn confirms(history: [Observation], gap_days: GapDays, earlier: Int, later: Int) -> Bool {
  second = history[later]
  earlier < later and could_follow(history[earlier], gap_days, second.observer_id, second.day)
}

// Returns the pass that the gap is counted from.
pub fn first_pass(history: [Observation]) -> Observation? {
  claim (result is not none) == is_started(history)
  claim if result is some(first) {
    any at in 0..history.size { is_earliest_pass(history, at) and first == history[at] }
  }

  history[try standing_passes(history).min_by(at => history[at].day.day_number())]
}

// Returns the two passes that first confirmed the skill, with the earlier one first.
pub fn confirming_passes(history: [Observation], gap_days: GapDays) -> (Observation, Observation)? {
  claim (result is not none) == is_confirmed(history, gap_days)
  claim if result is some(pair) {
    any first in 0..history.size {
      any second in 0..history.size {
        is_first_pair(history, gap_days, first, second)
          and pair == (history[first], history[second])
      }
    }
  }

  standing = standing_passes(history)
  later =
    try standing.first_where(at => standing.any(other => confirms(history, gap_days, other, at)))
  earlier = try standing.first_where(at => confirms(history, gap_days, at, later))
  prove every a in 0..history.size {
    every b in 0..later { not is_confirming_pair(history, gap_days, a, b) }
  }

  prove every a in 0..earlier { not is_confirming_pair(history, gap_days, a, later) }
  prove is_first_pair(history, gap_days, earlier, later)
  (history[earlier], history[later])
}

pub fn status_of(history: [Observation], gap_days: GapDays) -> Status {
  claim (result == :confirmed) == is_confirmed(history, gap_days)
  claim (result != :unstarted) == is_started(history)

  if confirming_passes(history, gap_days) is not none { return :confirmed }
  if standing_passes(history).is_empty() { :unstarted } else { :seen_once }
}

// Returns the first date on which a second showing would count, for a skill that's been seen once.
pub fn second_showing_from(history: [Observation], gap_days: GapDays) -> Date? {
  claim (result is not none)
    == (status_of(history, gap_days) == :seen_once
      and first_pass(history) is some(first)
      and first.day.day_number() + gap_days <= last_day_number)
  claim if result is some(given) {
    first_pass(history) is some(first) and given.day_number() == first.day.day_number() + gap_days
  }

  if status_of(history, gap_days) != :seen_once { return none }
  (try first_pass(history)).day.plus_days(gap_days)
}

// Returns the first date on which anyone's pass would confirm a skill that's been seen once.
// There's none while the passes that count are all one person's.
pub fn anyone_from(history: [Observation], gap_days: GapDays) -> Date? {
  claim every day: Date {
    (result is some(given) and given.day_number() <= day.day_number())
      == (is_started(history) and anyone_would_advance(history, gap_days, day))
  }

  if status_of(history, gap_days) != :seen_once { return none }
  first = try first_pass(history)
  others = standing_passes(history).filter(at => history[at].observer_id != first.observer_id)
  given = if others.min_by(at => history[at].day.day_number()) is some(at) {
    history[at].day.plus_days(gap_days)
  } else {
    none
  }

  // The first observer is the last to be able to confirm it.
  prove every day: Date {
    (given is some(date) and date.day_number() <= day.day_number())
      == would_advance(history, gap_days, first.observer_id, day)
  }

  given
}

// Returns the id of the observer whom the learner is told not to go back to.
pub fn ruled_out(history: [Observation], gap_days: GapDays, today: Date) -> Text? {
  // Nobody is ruled out whose pass today would confirm the skill.
  claim if result is some(id) { not would_advance(history, gap_days, id, today) }

  // Anyone else's would, today or on the date for a second showing if that's still to come.
  claim if second_showing_from(history, gap_days) is some(opens) {
    day = if today < opens { opens } else { today }
    every id: Text { (result == id) != would_advance(history, gap_days, id, day) }
  } else {
    result is none
  }

  opens = try second_showing_from(history, gap_days)
  observer_id = (try first_pass(history)).observer_id
  day = if today < opens { opens } else { today }
  if could_advance(history, gap_days, observer_id, day) { none } else { observer_id }
}

// Returns whether a pass by this observer on this day would move the skill on.
pub fn could_advance(
  history: [Observation],
  gap_days: GapDays,
  observer_id: Str,
  day: Date,
) -> Bool {
  claim result == would_advance(history, gap_days, observer_id, day)

  match status_of(history, gap_days) {
    :unstarted => true
    :seen_once =>
      standing_passes(history).any(at => could_follow(history[at], gap_days, observer_id, day))
    :confirmed => false
  }
}

// ## What follows from that

// `could_advance` is true just when recording the pass would raise the status. That pass then
// confirms the skill if it had been started, and not otherwise.
pub proof fn advances_as_foretold(
  history: [Observation],
  pass: Observation,
  after: [Observation],
  gap_days: GapDays,
) {
  require pass.verdict == :pass and not pass.is_withdrawn and after == history + [pass]
  claim could_advance(history, gap_days, pass.observer_id, pass.day)
    == (Int(status_of(after, gap_days)) > Int(status_of(history, gap_days)))
  claim if could_advance(history, gap_days, pass.observer_id, pass.day) {
    is_confirmed(after, gap_days) == is_started(history)
  }
}

// No showing counts before the date that a learner is given, and from then on anyone's does,
// unless they gave the first pass.
pub proof fn date_is_the_first_that_counts(
  history: [Observation],
  gap_days: GapDays,
  given: Date,
  observer_id: Str,
  day: Date,
) {
  require second_showing_from(history, gap_days) == given
  claim if day.day_number() < given.day_number() {
    not could_advance(history, gap_days, observer_id, day)
  } else if first_pass(history)?.observer_id != observer_id {
    could_advance(history, gap_days, observer_id, day)
  }
}

// One generous observer can't sign anybody off, however often they watch.
pub proof fn one_observer_is_never_enough(history: [Observation], gap_days: GapDays, friend: Str) {
  require every seen in history { seen.observer_id == friend or seen.is_withdrawn }
  claim status_of(history, gap_days) != :confirmed
}

// Nobody is shown as having a skill that they've just been seen to get wrong.
pub proof fn a_fresh_miss_leaves_nothing(history: [Observation], gap_days: GapDays) {
  require history.last() is some(latest) and latest.verdict == :miss and not latest.is_withdrawn
  claim status_of(history, gap_days) == :unstarted
}

pub spec fn differ_only_in_notes(a: [Observation], b: [Observation]) -> Bool {
  a.size == b.size and every at in 0..a.size { b[at] == Observation { ..a[at], note: b[at].note } }
}

// What's written in a note makes no difference to anyone's queue.
pub proof fn notes_are_ignored(
  a: [Observation],
  b: [Observation],
  gap_days: Int,
  observer_id: Str,
  day: Date,
) {
  require differ_only_in_notes(a, b)
  claim is_started(a) == is_started(b)
  claim would_advance(a, gap_days, observer_id, day) == would_advance(b, gap_days, observer_id, day)

  prove every at in 0..a.size { is_standing_pass(a, at) == is_standing_pass(b, at) }
  prove every first in 0..a.size {
    every second in 0..a.size {
      is_confirming_pair(a, gap_days, first, second)
        == is_confirming_pair(b, gap_days, first, second)
    }
  }

  prove is_confirmed(a, gap_days) == is_confirmed(b, gap_days)
}
