// When a hold stands. Each change removes those that don't, so that none can come back.
part of state

pub const hold_time = 30m

// Its time isn't up, its request is waiting, and its holder's pass would move that skill on.
pub spec fn Hold.stands(self, db: State, learner_id: Str, now: Moment) -> Bool {
  now < @ends_at
    and db.requests.has((learner_id, @skill_id))
    and db.skills.row(@skill_id) is some(skill)
    and signoff.would_advance(
      db.observations_of(learner_id, @skill_id),
      skill.details.gap_days,
      @observer_id,
      db.today(now),
    )
}

pub spec fn State.standing_hold(self, learner_id: Str, now: Moment) -> Hold? {
  hold = try @holds.row(learner_id)
  if hold.stands(self, learner_id, now) { hold } else { none }
}

pub spec fn State.hold_of_request(self, learner_id: Str, skill_id: Str, now: Moment) -> Hold? {
  hold = try @standing_hold(learner_id, now)
  if hold.skill_id == skill_id { hold } else { none }
}

pub spec fn State.is_held_by_another(self, learner_id: Str, user_id: Str, now: Moment) -> Bool {
  @standing_hold(learner_id, now) is some(hold) and hold.observer_id != user_id
}

// Rule 16: every observation, skill and request is as it was, and so is every status and place.
pub spec fn State.differs_only_in_holds(self, before: State) -> Bool {
  identical(self, State { ..before, holds: @holds })
}

// A saved row isn't enough, since the clock may have moved since the last change.
pub fn State.hold_on(self, learner_id: Str, now: Moment) -> Hold? {
  claim identical(result, @standing_hold(learner_id, now))

  hold = try @holds.get(learner_id)
  if now >= hold.ends_at or not @requests.has((learner_id, hold.skill_id)) { return none }
  gap_days = (try @skills.get(hold.skill_id)).details.gap_days
  history = @history(private_rows.read_as(learner_id), hold.skill_id)
  if signoff.could_advance(history, gap_days, hold.observer_id, @today(now)) { hold } else { none }
}

fn is_active_observer(accounts: Members, id: Str) -> Bool {
  accounts.get(id) is some(member) and member.role >= Role.assistant.rank() and not member.disabled
}

fn State.may_stay_held(self, accounts: Members, learner_id: Str, now: Moment) -> Bool {
  @hold_on(learner_id, now) is some(hold) and is_active_observer(accounts, hold.observer_id)
}

// There's at most one for each observer, so this is cheap enough for every change.
fn State.remove_ended_holds(edit self, accounts: Members, now: Moment) {
  ended = @holds.all().keys().filter(id => not @may_stay_held(accounts, id, now))
  for learner_id in ended { @holds.remove(learner_id) }
}
