// The rules that every change has to keep, by subject. If one is broken, nothing is saved. They
// repeat the routes' own checks on purpose, so that one slip can't change both. The rules may look
// inside anyone's entries, and main.stet lists the few other functions that may.
part of state

pub State is saved_state.Stored {
  keeps_members = true
  keeps_jobs = true
  staff_role = Role.instructor.rank()  // The lowest rank for an export that takes `Staff`.

  // A hold ends in the very change that ends its reason, whichever route or job makes that.
  fn add_to_change(_before: State, edit after: State, edit tx: saved_state.Tx) {
    ended = after.ended_holds(tx.members, after.present(tx.now))
    remove_holds(edit after.holds, ended)
  }

  // Each `proved require` has the prover show that no mutation can break its rule.
  fn rules(before: State, after: State, edit tx: saved_state.Tx) {
    // A new table won't compile until it's listed here, which is a reminder to give it rules.
    State { course: _, names: _, skills: _, requests: _, entries: _, holds: _ } = after

    present_before = before.present(tx.now)
    course_rules(before, after, edit tx)
    request_rules(before, after, edit tx, present_before)
    recording_rules(before, after, edit tx, present_before)
    history_rules(before, after, edit tx)
    hold_rules(before, after, edit tx, present_before)
    people_rules(before, after, edit tx)

    // `invariants` guards this. Only the tests that break a rule on purpose skip the proof.
    if not tx.skips_proof {
      proof untouched_histories_stay(before, after)
      prove every key: (Text, Text) {
        if after.requests.has(key) and is_touched(before, after, key.0, key.1) {
          after.is_still_to_show(key.0, key.1)
        }
      }

      proved require if before.is_valid() { after.is_valid() }
      proved require if before.has_one_hold_each() { after.has_one_hold_each() }
    }
  }

  // No request waits on a retired or confirmed skill. A change to any of three tables could break
  // that. A start also tests these on rows that an earlier release saved.
  fn invariants(before: State, after: State, edit checks: saved_state.Checks) {
    kept_by_requests = checks.keeps_rule(
      "nobody asks for a retired or confirmed skill",
      after.requests.all_changes(
        before.requests,
        (key, _, _) => not after.is_needless(key.0, key.1),
      ),
    )
    proved require kept_by_requests

    // A start or a new time zone can change every entry, and then it's far quicker to go by
    // request.
    is_sweeping = before.entries.size() == 0 or before.course.zone != after.course.zone
    are_all_needed =
      is_sweeping and after.requests.all().keys().all(key => not after.is_needless(key.0, key.1))
    kept_by_entries = checks.keeps_rule(
      "an observation or a withdrawal that confirms a skill ends its request",
      are_all_needed or after.entries.all_changes(before.entries, (_, _, stored) => {
        row = stored else return false
        not after.is_needless(row.owner, opened(row).skill_id)
      }),
    )
    proved require kept_by_entries

    kept_by_skills = checks.keeps_rule(
      "retiring a skill or changing its gap ends the requests that it settles",
      after.skills.all_changes(before.skills, (id, was, skill) => {
        if was is none
            or (was?.is_retired == skill?.is_retired
              and was?.details.gap_days == skill?.details.gap_days) {
          return true
        }

        after.requests.all().keys().all(key => key.1 != id or not after.is_needless(key.0, id))
      }),
    )
    proved require kept_by_skills
  }
}

fn is_instructor(tx: saved_state.Tx) -> Bool { tx.role >= Role.instructor.rank() }

// ## The course and its skills

fn course_rules(before: State, after: State, edit tx: saved_state.Tx) {
  edited_by_instructor = tx.keeps_rule(
    "only an instructor changes the skills or the course",
    is_instructor(tx)
      or (after.course == before.course
        and after.skills.all_changes(before.skills, (_, _, _) => false)),
  )
  proved require edited_by_instructor

  no_skill_deleted = tx.keeps_rule(
    "a skill is never deleted",
    after.skills.all_changes(before.skills, (_, _, skill) => skill is not none),
  )
  proved require no_skill_deleted
}

// ## Requests

fn request_rules(before: State, after: State, edit tx: saved_state.Tx, present_before: Present) {
  asked_by_learner = tx.keeps_rule(
    "a request is the learner's own, or theirs put back",
    after.requests.all_changes(before.requests, (key, _, request) => {
      request is none or key.0 == tx.user_id or is_put_back(before, after, key, request)
    }),
  )
  proved require asked_by_learner

  no_place_lost = tx.keeps_rule(
    "nobody loses their place in the queue without a reason",
    is_instructor(tx) or after.requests.all_changes(before.requests, (key, _, request) => {
      request is not none
        or key.0 == tx.user_id
        or is_observed(before, after, key)
        or after.is_settled(key.0, key.1)
    }),
  )
  proved require no_place_lost

  // Otherwise a learner could dodge a miss. That goes for one who is an instructor too.
  not_canceled_while_held = tx.keeps_rule(
    "a learner doesn't end their own request while it's held",
    after.requests.all_changes(before.requests, (key, _, _) => {
      key.0 != tx.user_id
        or before.hold_on(key.0, present_before)?.skill_id != key.1
        or after.is_settled(key.0, key.1)
    }),
  )
  proved require not_canceled_while_held
}

// Returns whether this change withdraws the observation that answered `request`, and no newer
// request is lost to it.
fn is_put_back(before: State, after: State, key: (Text, Text), request: Request?) -> Bool {
  id = request?.put_back_from else return false
  (some(was), some(stored)) = (before.entries.get(id), after.entries.get(id)) else return false
  entry = opened(was)
  (was.owner, entry.skill_id) == key
    and not before.requests.has(key)
    and entry.answered is some(answered)
    and request == Request { ..answered, put_back_from: id }
    and opened(stored).observation.is_withdrawn != entry.observation.is_withdrawn
}

// Returns whether this change records an observation of this learner's skill.
fn is_observed(before: State, after: State, key: (Text, Text)) -> Bool {
  claim if after.has_new_entry_about(before, key.0, key.1) { result }

  ids = after.entries.all_with_key(it => it.history, key).keys()
  prove every id: Text {
    if after.has_entry_about(id, key.0, key.1) { ids.has(id) }
  }

  ids.any(id => not before.entries.has(id))
}

// ## Recording an observation

fn recording_rules(before: State, after: State, edit tx: saved_state.Tx, present_before: Present) {
  signed_and_dated = tx.keeps_rule(
    "only observers record, in their own name and dated today",
    all_added(before, after, added => {
      seen = opened(added).observation
      tx.role >= Role.assistant.rank()
        and seen.observer_id == tx.user_id
        and seen.day == before.today(tx.now)
        and opened(added).recorded_at == tx.now
    }),
  )
  proved require signed_and_dated

  of_someone_else = tx.keeps_rule(
    "nobody records an observation of themselves",
    all_added(before, after, added => opened(added).observation.observer_id != added.owner),
  )
  proved require of_someone_else

  from_own_queue = tx.keeps_rule(
    "an assistant only answers a request that they could advance",
    all_added(before, after, added => is_instructor(tx) or before.was_in_queue(added)),
  )
  proved require from_own_queue

  by_holder_if_held = tx.keeps_rule(
    "while someone holds a learner's request, nobody else observes that learner",
    all_added(before, after, added => {
      hold = before.hold_on(added.owner, present_before) else return true
      hold.observer_id == tx.user_id
    }),
  )
  proved require by_holder_if_held

  // Otherwise one showing could be counted twice, or a withdrawal put back a made-up request.
  ends_its_request = tx.keeps_rule(
    "a verdict ends the request that it answers, and keeps a true copy",
    all_added(before, after, added => {
      Entry { skill_id, answered, .. } = opened(added)
      key = (added.owner, skill_id)
      if not before.was_in_queue(added) { return answered is none }
      answered == before.requests.get(key) and not after.requests.has(key)
    }),
  )
  proved require ends_its_request

  // What's "recorded after" a pass goes by id. A proof isn't told that a new id sorts last.
  tx.guard_rule(
    "a new observation comes last in its history",
    after.entries.all_changes(before.entries, (id, earlier, stored) => {
      (none, some(added)) = (earlier, stored) else return true
      after.latest_entry_id((added.owner, opened(added).skill_id)) == id
    }),
  )
}

// Tests each entry that this change adds.
fn all_added(before: State, after: State, rule: fn(Private<Entry>) -> Bool) -> Bool {
  after.entries.all_changes(before.entries, (_, earlier, stored) => {
    (none, some(added)) = (earlier, stored) else return true
    rule(added)
  })
}

fn State.was_in_queue(self, added: Private<Entry>) -> Bool {
  spec entry = opened(added)
  claim result
    == (@requests.has((added.owner, entry.skill_id))
      and @skills.row(entry.skill_id) is some(skill)
      and signoff.would_advance(
        @observations_of(added.owner, entry.skill_id),
        skill.details.gap_days,
        entry.observation.observer_id,
        entry.observation.day,
      ))

  Entry { skill_id, observation, .. } = opened(added)
  history = @history(private_rows.read_as(added.owner), skill_id)
  @requests.has((added.owner, skill_id))
    and @skills.get(skill_id) is some(skill)
    and signoff.could_advance(
      history, skill.details.gap_days, observation.observer_id, observation.day,
    )
}

// ## Changing an observation

fn history_rules(before: State, after: State, edit tx: saved_state.Tx) {
  only_withdrawn_or_redated = tx.keeps_rule(
    "an observation only changes when its observer withdraws it, or a new zone redates it",
    if after.course.zone != before.course.zone {
      is_only_redated(before, after)
    } else {
      after.entries.all_changes(before.entries, (_, earlier, stored) => {
        was = earlier else return true
        var entry = opened(was)
        entry.observation.is_withdrawn = true
        entry.observation.observer_id == tx.user_id and stored == Private(was.owner, entry)
      })
    },
  )
  proved require only_withdrawn_or_redated

  changed_by_observer = tx.keeps_rule(
    "only someone who is an observer now changes an observation",
    tx.role >= Role.assistant.rank()
      or after.entries.all_changes(before.entries, (_, _, _) => false),
  )
  proved require changed_by_observer

  // The days between two dates only measure a gap if both are from the same calendar.
  dated_in_zone = tx.keeps_rule(
    "every observation is dated in the course's time zone",
    after.course.zone == before.course.zone or is_dated_in_zone(before, after),
  )
  proved require dated_in_zone
}

fn is_only_redated(before: State, after: State) -> Bool {
  claim if are_redated(before.entries, after.entries, after.course) { result }

  after.entries.all_changes(before.entries, (_, earlier, stored) => {
    was = earlier else return true
    var entry = opened(was)
    entry.observation.day = after.course.date_of(entry.recorded_at else return false)
    stored == Private(was.owner, entry)
  })
}

fn is_dated_in_zone(_before: State, after: State) -> Bool {
  claim if are_redated(_before.entries, after.entries, after.course) { result }

  rows = after.entries.all().values()
  prove every stored in rows {
    any id: Text { identical(after.entries.row(id), some(stored)) }
  }

  rows.all(stored => {
    Entry { observation, recorded_at, .. } = opened(stored)
    observation.day == after.course.date_of(recorded_at else return true)
  })
}

// ## Holds

fn hold_rules(before: State, after: State, edit tx: saved_state.Tx, present_before: Present) {
  present = after.present(tx.now)
  no_ended_hold_left = tx.keeps_rule(
    "a hold is on a waiting request that its holder, who is an observer, could advance now",
    after.ended_holds(tx.members, present).is_empty(),
  )
  proved require no_ended_hold_left

  taken_or_sent_fairly = tx.keeps_rule(
    "a hold is the caller's own or newly sent, for 30 minutes, and is taken from nobody",
    after.holds.all_changes(before.holds, (learner_id, _, stored) => {
      hold = stored else return true
      standing = before.hold_on(learner_id, present_before)
      if standing is some(was) and hold != Hold { ..was, ends_at: hold.ends_at } { return false }
      is_newly_sent = standing is none and hold.sender_id is not none
      (hold.observer_id == tx.user_id or is_newly_sent) and hold.ends_at == tx.now + 30m
    }),
  )
  proved require taken_or_sent_fairly

  sent_by_instructor = tx.keeps_rule(
    "only an instructor sends anyone, and in their own name",
    after.holds.all_changes(before.holds, (learner_id, _, stored) => {
      sender_id = stored?.sender_id else return true
      before.hold_on(learner_id, present_before) is not none
        or (is_instructor(tx) and sender_id == tx.user_id)
    }),
  )
  proved require sent_by_instructor

  one_hold_each = tx.keeps_rule(
    "an observer holds at most one request",
    after.holds.all_changes(before.holds, (learner_id, _, stored) => {
      hold = stored else return true
      before.hold_on(learner_id, present_before) is not none
        or after.holds.all().keys().all(other => {
          other == learner_id or after.holds.get(other)?.observer_id != hold.observer_id
        })
    }),
  )
  proved require one_hold_each

  ended_by_holder_or_instructor = tx.keeps_rule(
    "only its holder or an instructor ends a hold that could go on",
    is_instructor(tx) or after.holds.all_changes(before.holds, (learner_id, earlier, stored) => {
      (some(was), none) = (earlier, stored) else return true
      was.observer_id == tx.user_id or not after.may_hold(tx.members, learner_id, was, present)
    }),
  )
  proved require ended_by_holder_or_instructor
}

// ## People

fn people_rules(before: State, after: State, edit tx: saved_state.Tx) {
  named_by_self_or_instructor = tx.keeps_rule(
    "only an instructor sets someone else's name",
    is_instructor(tx) or after.names.all_changes(before.names, (id, _, _) => id == tx.user_id),
  )
  proved require named_by_self_or_instructor

  no_needed_name_removed = tx.keeps_rule(
    "an observation's learner and observer keep their names",
    after.names.all_changes(before.names, (id, _, name) => {
      name is not none or not (after.has_been_observed(id) or after.has_recorded(id))
    }),
  )
  proved require no_needed_name_removed

  // A proof isn't told that a change starts with no new roles, so main.stet proves this one.
  tx.guard_rule(
    "only an instructor changes anyone's role",
    is_instructor(tx) or tx.members.new_roles().is_empty(),
  )
}

// ## Requests that are still needed

// No request waits on a retired or confirmed skill.
pub spec fn State.is_valid(self) -> Bool {
  every key: (Text, Text) {
    if @requests.has(key) { @is_still_to_show(key.0, key.1) }
  }
}

pub proof fn new_state_is_valid() { claim State {}.is_valid() }

fn State.is_needless(self, learner_id: Str, skill_id: Str) -> Bool {
  @requests.has((learner_id, skill_id)) and @is_settled(learner_id, skill_id)
}

fn State.is_settled(self, learner_id: Str, skill_id: Str) -> Bool {
  claim result != @is_still_to_show(learner_id, skill_id)

  skill = @skills.get(skill_id) else return true
  history = @history(private_rows.read_as(learner_id), skill_id)
  skill.is_retired or signoff.status_of(history, skill.details.gap_days) == :confirmed
}
