// When a hold stands. Each change removes those that don't, so that none can come back.
part of state

pub const hold_time = 30m

// Its time isn't up, its request is waiting and is someone else's, and its holder's pass would move
// that skill on.
pub spec fn Hold.stands(self, db: State, learner_id: Str, present: Present) -> Bool {
  present.moment < @ends_at
    and @observer_id != learner_id
    and db.requests.has((learner_id, @skill_id))
    and db.skills.row(@skill_id) is some(skill)
    and signoff.would_advance(
      db.observations_of(learner_id, @skill_id),
      skill.details.gap_days,
      @observer_id,
      present.day,
    )
}

pub spec fn State.standing_hold(self, learner_id: Str, present: Present) -> Hold? {
  hold = try @holds.row(learner_id)
  if hold.stands(self, learner_id, present) { hold } else { none }
}

pub spec fn State.hold_of_request(self, learner_id: Str, skill_id: Str, present: Present) -> Hold? {
  hold = try @standing_hold(learner_id, present)
  if hold.skill_id == skill_id { hold } else { none }
}

pub spec fn State.is_held_by_another(
  self,
  learner_id: Str,
  user_id: Str,
  present: Present,
) -> Bool {
  @standing_hold(learner_id, present) is some(hold) and hold.observer_id != user_id
}

pub spec fn State.is_holder(self, user_id: Str, present: Present) -> Bool {
  any learner_id: Text { @standing_hold(learner_id, present)?.observer_id == user_id }
}

// Rule 11. That a learner has one holder at most follows from the table's key.
spec fn State.has_one_hold_each(self) -> Bool {
  every a: Text {
    every b: Text {
      if a != b and @holds.row(a) is some(hold) { @holds.row(b)?.observer_id != hold.observer_id }
    }
  }
}

pub proof fn new_state_has_one_hold_each() { claim State {}.has_one_hold_each() }

// Rule 12: every observation, skill and request is as it was, and so is every status and place.
pub spec fn State.differs_only_in_holds(self, before: State) -> Bool {
  identical(self, State { ..before, holds: @holds })
}

fn State.supports(self, learner_id: Str, hold: Hold, present: Present) -> Bool {
  claim result == hold.stands(self, learner_id, present)

  if present.moment >= hold.ends_at or hold.observer_id == learner_id { return false }
  if not @requests.has((learner_id, hold.skill_id)) { return false }
  skill = @skills.get(hold.skill_id) else return false
  history = @history(private_rows.read_as(learner_id), hold.skill_id)
  signoff.could_advance(history, skill.details.gap_days, hold.observer_id, present.day)
}

// A saved row isn't enough, since the clock may have moved since the last change.
pub fn State.hold_on(self, learner_id: Str, present: Present) -> Hold? {
  claim identical(result, @standing_hold(learner_id, present))

  hold = try @holds.get(learner_id)
  if @supports(learner_id, hold, present) { hold } else { none }
}

// Returns the hold on this learner, if it's for this request of theirs.
pub fn State.hold_on_request(self, learner_id: Str, skill_id: Str, present: Present) -> Hold? {
  claim identical(result, @hold_of_request(learner_id, skill_id, present))

  hold = try @holds.get(learner_id)
  if hold.skill_id == skill_id and @supports(learner_id, hold, present) { hold } else { none }
}

// Returns a hold that stands, with its learner's id.
pub fn State.find_hold(self, present: Present, is_wanted: fn(Hold) -> Bool) -> (Text, Hold)? {
  learner_id = try @holds.all()
    .keys()
    .first_where(id => @hold_on(id, present) is some(hold) and is_wanted(hold))
  (learner_id, try @holds.get(learner_id))
}

pub fn State.is_holding(self, observer_id: Str, present: Present) -> Bool {
  @find_hold(present, hold => hold.observer_id == observer_id) is not none
}

fn State.may_hold(self, accounts: Members, learner_id: Str, hold: Hold, present: Present) -> Bool {
  holder = accounts.get(hold.observer_id) else return false
  holder.role >= Role.assistant.rank()
    and not holder.disabled
    and @supports(learner_id, hold, present)
}

// Returns their learners' ids. There's at most one hold for each observer, so this is cheap enough
// for every change.
fn State.ended_holds(self, accounts: Members, present: Present) -> List<Text> {
  claim every id: Text {
    result.has(id) == (@holds.row(id) is some(hold) and not @may_hold(accounts, id, hold, present))
  }

  @holds.all()
    .keys()
    .filter(id => @holds.get(id) is some(hold) and not @may_hold(accounts, id, hold, present))
}

// This is given just the table, so that it plainly changes nothing else.
fn remove_holds(
  edit holds: store.Table<Text, Hold, store.InMemory, HoldIndexes>,
  learner_ids: [Text],
) {
  claim every id: Text {
    holds.row(id) == if learner_ids.has(id) { none } else { (old holds).row(id) }
  }

  for done, learner_id in learner_ids {
    invariant every id: Text {
      holds.row(id) == if learner_ids[..done].has(id) { none } else { (old holds).row(id) }
    }

    holds.remove(learner_id)
  }
}
