// When a hold stands. Each change removes those that don't, so that none can come back.
part of state

pub const hold_time = 30m

// Its time isn't up, its request is waiting, and its holder's pass would move that skill on.
pub spec fn Hold.stands(self, db: State, learner_id: Str, now: Moment) -> Bool {
  now < @ends_at
    and db.requests.has((learner_id, @skill_id))
    and db.skills.row(@skill_id) is some(skill)
    and signoff.would_advance(
      db.observations_of(learner_id, @skill_id),
      skill.details.gap_days,
      @observer_id,
      db.today(now),
    )
}

pub spec fn State.standing_hold(self, learner_id: Str, now: Moment) -> Hold? {
  hold = try @holds.row(learner_id)
  if hold.stands(self, learner_id, now) { hold } else { none }
}

pub spec fn State.hold_of_request(self, learner_id: Str, skill_id: Str, now: Moment) -> Hold? {
  hold = try @standing_hold(learner_id, now)
  if hold.skill_id == skill_id { hold } else { none }
}

pub spec fn State.is_held_by_another(self, learner_id: Str, user_id: Str, now: Moment) -> Bool {
  @standing_hold(learner_id, now) is some(hold) and hold.observer_id != user_id
}

// Rule 16: every observation, skill and request is as it was, and so is every status and place.
pub spec fn State.differs_only_in_holds(self, before: State) -> Bool {
  identical(self, State { ..before, holds: @holds })
}

fn State.supports(self, learner_id: Str, hold: Hold, now: Moment) -> Bool {
  claim result == hold.stands(self, learner_id, now)

  if now >= hold.ends_at or not @requests.has((learner_id, hold.skill_id)) { return false }
  skill = @skills.get(hold.skill_id) else return false
  history = @history(private_rows.read_as(learner_id), hold.skill_id)
  signoff.could_advance(history, skill.details.gap_days, hold.observer_id, @today(now))
}

// A saved row isn't enough, since the clock may have moved since the last change.
pub fn State.hold_on(self, learner_id: Str, now: Moment) -> Hold? {
  claim identical(result, @standing_hold(learner_id, now))

  hold = try @holds.get(learner_id)
  if @supports(learner_id, hold, now) { hold } else { none }
}

// Returns a hold that stands, with its learner's id.
pub fn State.find_hold(self, now: Moment, is_wanted: fn(Hold) -> Bool) -> (Text, Hold)? {
  learner_id =
    try @holds.all().keys().first_where(id => @hold_on(id, now) is some(hold) and is_wanted(hold))
  (learner_id, try @holds.get(learner_id))
}

fn State.may_hold(self, accounts: Members, learner_id: Str, hold: Hold, now: Moment) -> Bool {
  holder = accounts.get(hold.observer_id) else return false
  holder.role >= Role.assistant.rank() and not holder.disabled and @supports(learner_id, hold, now)
}

// Returns their learners' ids. There's at most one hold for each observer, so this is cheap enough
// for every change.
fn State.ended_holds(self, accounts: Members, now: Moment) -> List<Text> {
  @holds.all()
    .keys()
    .filter(id => @holds.get(id) is some(hold) and not @may_hold(accounts, id, hold, now))
}

fn State.remove_ended_holds(edit self, accounts: Members, now: Moment) {
  for learner_id in @ended_holds(accounts, now) { @holds.remove(learner_id) }
}
