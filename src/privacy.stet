// Proves that what a learner or an assistant is sent depends only on what they may know. Each
// function here makes the same call on two States, and compares the replies. Nothing calls them.
import calls { Seen }
import server/backend { Now, Tx, User }
import server/members { Members }
import ../share/inputs { Message, Note, Verdict }
import ../share/progress { Progress }
import ./access
import ./account
import ./checklist
import ./holds
import ./queue { Waiting }
import ./recorded
import ./requests
import ./roles { Role }
import ./signoff
import ./state { Hold, Present, Request, State, outcome }

spec fn concerns(db: State, id: Text, user: User) -> Bool {
  db.entries.row(id)?.owner == user.id or db.has_entry_by(id, user.id)
}

// The two agree on what's public, on the user's requests, and on observations of them or by them.
spec fn agree_on_own(a: State, b: State, user: User) -> Bool {
  identical(a.course, b.course)
    and identical(a.names, b.names)
    and identical(a.skills, b.skills)
    and (every key: (Text, Text) {
      if key.0 == user.id { identical(a.requests.row(key), b.requests.row(key)) }
    })
    and every id: Text {
      if concerns(a, id, user) or concerns(b, id, user) {
        identical(a.entries.row(id), b.entries.row(id))
      }
    }
}

// Of a hold on their own request, a user may know just the holder's name.
spec fn agree_on_watchers(a: State, b: State, user: User, present: Present) -> Bool {
  every skill_id: Text {
    checklist.watcher_of(a, user.id, skill_id, present)
      == checklist.watcher_of(b, user.id, skill_id, present)
  }
}

// All that a user may know of someone else's request: nothing, unless it's in their queue. A hold
// on it is then their own.
spec fn known_of(
  db: State,
  user: User,
  key: (Text, Text),
  present: Present,
) -> (Request, Bool, Hold?)? {
  if not access.is_in_queue(db, user.id, user.role, key.0, key.1, present) { return none }
  (
    try db.requests.row(key),
    signoff.is_started(db.observations_of(key.0, key.1)),
    db.hold_of_request(key.0, key.1, present),
  )
}

spec fn agree_on_queue(a: State, b: State, user: User, present: Present) -> Bool {
  every key: (Text, Text) {
    identical(known_of(a, user, key, present), known_of(b, user, key, present))
  }
}

// Rule 10: besides their own, a learner may know no email address, and an assistant just those of
// the people who are in their queue or whom they have observed.
spec fn may_know_email(db: State, user: User, person_id: Str, present: Present) -> Bool {
  is_queued = any skill_id: Text {
    access.is_in_queue(db, user.id, user.role, person_id, skill_id, present)
  }

  is_observed = any id: Text {
    db.has_entry_by(id, user.id) and db.entries.row(id)?.owner == person_id
  }

  person_id == user.id or (user.role >= Role.assistant.rank() and (is_queued or is_observed))
}

spec fn agree_on_emails(
  db: State,
  accounts: Members,
  other_accounts: Members,
  user: User,
  present: Present,
) -> Bool {
  every id: Text {
    if may_know_email(db, user, id, present) {
      access.email_of(accounts, id) == access.email_of(other_accounts, id)
    }
  }
}

// ## What that hides

// Rule 9: a note isn't among what someone may know, unless it's about them or by them.
pub proof fn a_note_is_hidden(a: State, b: State, id: Text, user: User, present: Present) {
  require state.differ_in_one_note(a, b, id)
  require a.entries.row(id)?.owner != user.id and a.entry(id)?.observation.observer_id != user.id
  claim agree_on_own(a, b, user) and agree_on_queue(a, b, user, present)
  claim agree_on_watchers(a, b, user, present)

  prove every learner_id: Text {
    identical(a.standing_hold(learner_id, present), b.standing_hold(learner_id, present))
  } by {
    if a.holds.row(learner_id) is some(hold) {
      state.history_keeps_all_but_a_note(a, b, id, learner_id, hold.skill_id)
      signoff.notes_are_ignored(
        a.observations_of(learner_id, hold.skill_id),
        b.observations_of(learner_id, hold.skill_id),
        a.skills.row(hold.skill_id)?.details.gap_days else 0,
        hold.observer_id,
        present.day,
      )
    }
  }

  prove every key: (Text, Text) {
    identical(known_of(a, user, key, present), known_of(b, user, key, present))
  } by {
    state.history_keeps_all_but_a_note(a, b, id, key.0, key.1)
    gap_days = a.skills.row(key.1)?.details.gap_days else 0
    signoff.notes_are_ignored(
      a.observations_of(key.0, key.1),
      b.observations_of(key.0, key.1),
      gap_days,
      user.id,
      present.day,
    )
  }
}

// Rule 3: nor is someone else's request that they couldn't advance, or whether there is one.
// If it's held, an assistant may see its learner's other requests go, and the next proof has that.
pub proof fn a_request_is_hidden(
  a: State,
  b: State,
  key: (Text, Text),
  user: User,
  present: Present,
) {
  require identical(b, State { ..a, requests: b.requests })
  require every other: (Text, Text) {
    other == key or identical(b.requests.row(other), a.requests.row(other))
  }

  require key.0 != user.id
  require user.role == Role.learner.rank()
    or (a.holds.row(key.0)?.skill_id != key.1
      and a.skills.row(key.1) is some(skill)
      and not signoff.would_advance(
        a.observations_of(key.0, key.1),
        skill.details.gap_days,
        user.id,
        present.day,
      ))
  claim agree_on_own(a, b, user) and agree_on_queue(a, b, user, present)
  claim agree_on_watchers(a, b, user, present)
}

spec fn is_held_or_gone(db: State, learner_id: Str, user: User, present: Present) -> Bool {
  db.is_held_by_another(learner_id, user.id, present)
    or every skill_id: Text { not db.requests.has((learner_id, skill_id)) }
}

// Rule 13: a learner whom someone else holds can't be told from one who isn't waiting, whoever
// holds whichever request until whenever. Another learner can't tell anything of them.
pub proof fn a_hold_is_hidden(a: State, b: State, learner_id: Text, user: User, present: Present) {
  require identical(b, State { ..a, requests: b.requests, holds: b.holds })
  require every key: (Text, Text) {
    key.0 == learner_id or identical(b.requests.row(key), a.requests.row(key))
  }

  require b.holds.differs_only_at(a.holds, learner_id) and learner_id != user.id
  require user.role == Role.learner.rank()
    or (is_held_or_gone(a, learner_id, user, present)
      and is_held_or_gone(b, learner_id, user, present))
  claim agree_on_own(a, b, user) and agree_on_queue(a, b, user, present)
  claim agree_on_watchers(a, b, user, present)
}

// Rule 13: nobody but its holder can tell who sent a hold, or whether anyone did. That includes its
// learner.
pub proof fn a_sender_is_hidden(
  a: State,
  b: State,
  learner_id: Text,
  user: User,
  present: Present,
) {
  require b.differs_only_in_holds(a) and b.holds.differs_only_at(a.holds, learner_id)
  require a.holds.row(learner_id) is some(first)
    and b.holds.row(learner_id) is some(second)
    and second == Hold { ..first, sender_id: second.sender_id }
    and first.observer_id != user.id
  claim agree_on_own(a, b, user) and agree_on_queue(a, b, user, present)
  claim agree_on_watchers(a, b, user, present)
}

// ## Every query that isn't only for instructors

pub fn same_checklist(a: State, b: State, user: User, now: Now, present: Present) -> Bool
    fails nothing {
  proved require agree_on_own(a, b, user) and agree_on_watchers(a, b, user, present)
  proved require present == a.present(now)
  claim result

  first = checklist.mine(user, now, a) catch _ { return false }
  second = checklist.mine(user, now, b) catch _ { return false }
  prove identical(a.ordered_skills(), b.ordered_skills())
  prove first.skills.size == second.skills.size
  prove every at in 0..first.skills.size { first.skills[at] == second.skills[at] } by {
    same_progress(a, b, user, present, first.skills[at], second.skills[at])
  }

  prove first.today == second.today

  first == second
}

proof fn same_progress(
  a: State,
  b: State,
  user: User,
  present: Present,
  first: Progress,
  second: Progress,
) {
  require agree_on_own(a, b, user)
    and checklist.is_true_progress(first, a, user.id, present)
    and checklist.is_true_progress(second, b, user.id, present)
  require agree_on_watchers(a, b, user, present)
  require first.skill_id == second.skill_id and first.skill == second.skill
  claim first == second

  same_history(a, b, user, first.skill_id)
  prove every at in 0..first.history.size { first.history[at] == second.history[at] }
}

proof fn same_history(a: State, b: State, user: User, skill_id: Text) {
  require agree_on_own(a, b, user)
  claim identical(a.observations_of(user.id, skill_id), b.observations_of(user.id, skill_id))

  state.untouched_histories_stay(a, b)
  key = (user.id, skill_id)
  prove not state.is_touched(a, b, key.0, key.1)
}

pub fn same_queue(
  a: State,
  b: State,
  accounts: Members,
  other_accounts: Members,
  user: User,
  now: Now,
) -> ProofOnly<Bool> fails nothing {
  proved require agree_on_own(a, b, user)
  claim result

  present = a.present(now)
  spec do_agree = agree_on_queue(a, b, user, present)
    and agree_on_emails(a, accounts, other_accounts, user, present)
  first = outcome(() => queue.list_for(user, now, a, accounts))
  second = outcome(() => queue.list_for(user, now, b, other_accounts))
  prove b.present(now) == present
  if first is :replied(xs) and second is :replied(ys) {
    prove if do_agree { identical(xs, ys) } by {
      prove every x in xs {
        any y in ys { identical(x, y) }
      } by {
        prove may_know_email(a, user, x.learner_id, present)
        in_both_queues(a, b, accounts, other_accounts, user, present, x, ys)
      }

      prove every y in ys {
        any x in xs { identical(y, x) }
      } by {
        prove known_of(a, user, (y.learner_id, y.skill_id), present) is not none
        prove may_know_email(a, user, y.learner_id, present)
        in_both_queues(b, a, other_accounts, accounts, user, present, y, xs)
      }

      same_members_sorted(xs, ys, (x, y) => x.is_ahead_of(y))
    }
  }

  proof_only(if do_agree { identical(first, second) })
}

proof fn in_both_queues(
  a: State,
  b: State,
  accounts: Members,
  other_accounts: Members,
  user: User,
  present: Present,
  shown: Waiting,
  others: [Waiting],
) {
  require agree_on_own(a, b, user) and agree_on_queue(a, b, user, present)
  require access.is_in_queue(a, user.id, user.role, shown.learner_id, shown.skill_id, present)
    and shown.is_true_of(a, accounts, present)
  require access.email_of(accounts, shown.learner_id)
    == access.email_of(other_accounts, shown.learner_id)
  require every other in others { other.is_true_of(b, other_accounts, present) }
  require every key: (Text, Text) {
    if access.is_in_queue(b, user.id, user.role, key.0, key.1, present) {
      any other in others { other.learner_id == key.0 and other.skill_id == key.1 }
    }
  }

  claim any other in others { identical(shown, other) }

  key = (shown.learner_id, shown.skill_id)
  prove identical(known_of(a, user, key, present), known_of(b, user, key, present))
  prove access.is_in_queue(b, user.id, user.role, key.0, key.1, present)
}

pub fn same_recorded(
  a: State,
  b: State,
  accounts: Members,
  other_accounts: Members,
  user: User,
  present: Present,
) -> Bool fails nothing {
  proved require agree_on_own(a, b, user)
    and agree_on_emails(a, accounts, other_accounts, user, present)
  claim result

  first = recorded.list_for(user, a, accounts) catch _ { return false }
  second = recorded.list_for(user, b, other_accounts) catch _ { return false }
  prove every x in first {
    any y in second { identical(x, y) }
  } by {
    prove concerns(a, x.id, user) and b.has_entry_by(x.id, user.id)
    prove if user.role >= Role.assistant.rank() and a.entries.row(x.id) is some(row) {
      may_know_email(a, user, row.owner, present)
    }
  }

  prove every y in second {
    any x in first { identical(y, x) }
  } by {
    prove concerns(b, y.id, user) and a.has_entry_by(y.id, user.id)
    prove if user.role >= Role.assistant.rank() and a.entries.row(y.id) is some(row) {
      may_know_email(a, user, row.owner, present)
    }
  }

  proof same_members_sorted(first, second, (x, y) => y.id < x.id)
  first == second
}

pub fn same_account(a: State, b: State, user: User) -> Bool fails nothing {
  proved require agree_on_own(a, b, user)
  claim result

  prove every id: Text { a.has_entry_by(id, user.id) == b.has_entry_by(id, user.id) }
  first = (account.me(user, a), account.own_name(user, a)) catch _ { return false }
  second = (account.me(user, b), account.own_name(user, b)) catch _ { return false }
  first == second
}

// ## Their mutations' refusals

pub fn same_reply_to_asking(
  edit a: State,
  edit b: State,
  user: User,
  now: Now,
  skill_id: Text,
  message: Message,
) -> ProofOnly<Bool> fails nothing {
  proved require agree_on_own(a, b, user)
  claim result

  proof same_history(a, b, user, skill_id)
  first = outcome(() => requests.ask(user, now, edit a, skill_id, message))
  second = outcome(() => requests.ask(user, now, edit b, skill_id, message))
  proof_only(identical(first, second))
}

pub fn same_reply_to_canceling(
  edit a: State,
  edit b: State,
  edit tx: Tx,
  edit other_tx: Tx,
  user: User,
  skill_id: Text,
) -> ProofOnly<Bool> fails nothing {
  proved require agree_on_own(a, b, user) and tx.now == other_tx.now
  claim result

  present = a.present(tx.now)
  spec do_agree = agree_on_watchers(a, b, user, present)
  first = outcome(() => requests.cancel(user, edit a, edit tx, skill_id))
  second = outcome(() => requests.cancel(user, edit b, edit other_tx, skill_id))
  proof_only(if do_agree { identical(first, second) })
}

pub fn same_reply_to_recording(
  edit a: State,
  edit b: State,
  edit tx: Tx,
  edit other_tx: Tx,
  user: User,
  seen: Seen<Waiting>,
  verdict: Verdict,
  note: Note,
) -> ProofOnly<Bool> fails nothing {
  proved require agree_on_own(a, b, user) and tx.now == other_tx.now
  claim result

  present = a.present(tx.now)
  spec do_agree = agree_on_queue(a, b, user, present)
    and agree_on_emails(a, tx.members, other_tx.members, user, present)
  spec key = (seen.value.learner_id, seen.value.skill_id)
  prove if do_agree {
    identical(known_of(a, user, key, present), known_of(b, user, key, present))
  }

  first = outcome(() => queue.record(user, edit a, edit tx, seen, verdict, note))
  second = outcome(() => queue.record(user, edit b, edit other_tx, seen, verdict, note))
  proof_only(if do_agree { identical(first, second) })
}

pub fn same_reply_to_taking(
  edit a: State,
  edit b: State,
  edit tx: Tx,
  edit other_tx: Tx,
  user: User,
  key: (Text, Text),
  asked_at: Moment,
) -> ProofOnly<Bool> fails nothing {
  proved require agree_on_own(a, b, user) and tx.now == other_tx.now
  claim result

  present = a.present(tx.now)
  spec do_agree = agree_on_queue(a, b, user, present)
  proof same_own_holds(a, b, user, present)
  prove if do_agree {
    identical(known_of(a, user, key, present), known_of(b, user, key, present))
  }

  first = outcome(() => holds.take_request(user, edit a, edit tx, key.0, key.1, asked_at))
  second = outcome(() => holds.take_request(user, edit b, edit other_tx, key.0, key.1, asked_at))
  proof_only(if do_agree { identical(first, second) })
}

// What an observer holds is in their queue.
proof fn same_own_holds(a: State, b: State, user: User, present: Present) {
  spec do_agree = agree_on_queue(a, b, user, present)
  claim every learner_id: Text {
    (first, second) = (a.standing_hold(learner_id, present), b.standing_hold(learner_id, present))
    if do_agree
        and user.role >= Role.assistant.rank()
        and (first?.observer_id == user.id or second?.observer_id == user.id) {
      first == second
    }
  } by {
    if do_agree and a.standing_hold(learner_id, present) is some(hold) {
      key = (learner_id, hold.skill_id)
      prove identical(known_of(a, user, key, present), known_of(b, user, key, present))
    }

    if do_agree and b.standing_hold(learner_id, present) is some(hold) {
      key = (learner_id, hold.skill_id)
      prove identical(known_of(a, user, key, present), known_of(b, user, key, present))
    }
  }
}

pub fn same_reply_to_keeping(
  edit a: State,
  edit b: State,
  edit tx: Tx,
  edit other_tx: Tx,
  user: User,
  id: Text,
) -> ProofOnly<Bool> fails nothing {
  proved require agree_on_own(a, b, user) and tx.now == other_tx.now
  claim result

  present = a.present(tx.now)
  spec do_agree = agree_on_queue(a, b, user, present)
  proof same_own_holds(a, b, user, present)
  first = outcome(() => holds.keep(user, edit a, edit tx, id))
  second = outcome(() => holds.keep(user, edit b, edit other_tx, id))
  proof_only(if do_agree { identical(first, second) })
}

pub fn same_reply_to_handing_back(
  edit a: State,
  edit b: State,
  edit tx: Tx,
  edit other_tx: Tx,
  user: User,
  id: Text,
) -> ProofOnly<Bool> fails nothing {
  proved require agree_on_own(a, b, user) and tx.now == other_tx.now
  claim result

  present = a.present(tx.now)
  spec do_agree = agree_on_queue(a, b, user, present)
  proof same_own_holds(a, b, user, present)
  first = outcome(() => holds.hand_back(user, edit a, edit tx, id))
  second = outcome(() => holds.hand_back(user, edit b, edit other_tx, id))
  proof_only(if do_agree { identical(first, second) })
}

pub fn same_reply_to_withdrawing(
  edit a: State,
  edit b: State,
  edit tx: Tx,
  edit other_tx: Tx,
  user: User,
  id: Text,
) -> ProofOnly<Bool> fails nothing {
  proved require agree_on_own(a, b, user)
  claim result

  first = outcome(() => recorded.withdraw(user, edit a, edit tx, id))
  second = outcome(() => recorded.withdraw(user, edit b, edit other_tx, id))
  proof_only(identical(first, second))
}
