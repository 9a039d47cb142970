// The requests that an observer could advance, and their answers.
import calls { Seen }
import time { TimeOfDay }
import server/backend { Now, Tx, User }
import server/members { Members }
import server/private_rows { Private }
import ../share/inputs { Note, SkillDetails, Verdict }
import ./access { Answerable }
import ./roles { Role }
import ./signoff { Observation }
import ./state { Entry, Present, State }

// An observer's own hold. `until` is in the course's time zone, and `sent_by` is a name.
pub data OwnHold { id: Text, until: TimeOfDay, sent_by: Text?, is_sent_by_another: Bool }

pub data Waiting {
  learner_id: Text,
  learner: Text,
  email: Text,
  skill_id: Text,
  skill: SkillDetails,
  asked_at: Moment,
  message: Text,
  would_confirm: Bool,
  hold: OwnHold?,
}

spec fn Waiting.describes(self, db: State, accounts: Members) -> Bool {
  db.requests.row((@learner_id, @skill_id)) is some(request)
    and @asked_at == request.asked_at
    and @message == request.message
    and @learner == (db.names.row(@learner_id) else "")
    and access.email_of(accounts, @learner_id) == @email
    and db.skills.row(@skill_id)?.details == @skill
    and @would_confirm == signoff.is_started(db.observations_of(@learner_id, @skill_id))
}

pub spec fn Waiting.is_true_of(self, db: State, accounts: Members, present: Present) -> Bool {
  @describes(db, accounts) and match db.hold_of_request(@learner_id, @skill_id, present) {
    some(hold) => @hold == OwnHold {
      id: hold.id,
      until: db.course.time_of(hold.ends_at),
      sent_by: hold.sender_id.map(id => db.names.row(id) else ""),
      is_sent_by_another: hold.sender_id is some(sender_id) and sender_id != hold.observer_id,
    }
    none => @hold is none
  }
}

pub spec fn Waiting.is_ahead_of(self, other: Waiting) -> Bool {
  if (@hold is none) != (other.hold is none) { return other.hold is none }
  @asked_at < other.asked_at
    or (@asked_at == other.asked_at
      and (@learner_id, @skill_id) < (other.learner_id, other.skill_id))
}

// An observer is answered unless the server is overloaded, and only with `list_for` of what's
// saved.
export query list(user: User, now: Now) -> List<Waiting> {
  claim if succeeds {
    any list_for(caller, at, _, _) returned listed {
      identical((caller, at, listed), (user, now, result))
    }
  }

  claim before list_for(_, _, db, accounts) {
    any state.fetch_saved() returned saved {
      identical((db, accounts), (saved.0.value, saved.1.value))
    }
  }

  claim if fails and user.role >= Role.assistant.rank() { state.overloaded called }
  claim if succeeds {
    user.role >= Role.assistant.rank() and state.overloaded never called
  }

  state.read_with_accounts((db, accounts) => list_for(user, now, db, accounts))
}

// Gives every request that's in the user's queue and no other, with the one that they hold first,
// and then the oldest.
pub fn list_for(user: User, now: Now, db: State, accounts: Members) -> List<Waiting> {
  spec present = db.present(now)
  claim succeeds == (user.role >= Role.assistant.rank())
  claim if succeeds {
    every shown in result {
      access.is_in_queue(db, user.id, user.role, shown.learner_id, shown.skill_id, present)
        and shown.is_true_of(db, accounts, present)
    }
  }

  claim if succeeds {
    every key: (Text, Text) {
      if access.is_in_queue(db, user.id, user.role, key.0, key.1, present) {
        any shown in result { shown.learner_id == key.0 and shown.skill_id == key.1 }
      }
    }
  }

  claim if succeeds { result.strictly_sorted((a, b) => a.is_ahead_of(b)) }

  access.check_may_observe(user)
  answerable = all_answerable(db, user, db.present(now))
  rows = answerable.map(it => waiting(db, accounts, it))
  prove every i in 0..rows.size {
    every j in i + 1..rows.size {
      (rows[i].learner_id, rows[i].skill_id) < (rows[j].learner_id, rows[j].skill_id)
    }
  }

  rows.sorted_by(it => (it.hold is none, it.asked_at))
}

// Returns the requests in this user's queue, by learner and skill.
fn all_answerable(db: State, user: User, present: Present) -> List<Answerable> {
  claim every i in 0..result.size {
    every j in i + 1..result.size {
      (result[i].learner_id, result[i].skill_id) < (result[j].learner_id, result[j].skill_id)
    }
  }

  claim every found in result {
    access.is_in_queue(db, user.id, user.role, found.learner_id, found.skill_id, present)
      and found.is_true_of(db, present)
  }

  claim every key: (Text, Text) {
    if access.is_in_queue(db, user.id, user.role, key.0, key.1, present) {
      any found in result { found.learner_id == key.0 and found.skill_id == key.1 }
    }
  }

  db.requests.all()
    .keys()
    .filter_map(
      ((learner_id, skill_id)) => access.answerable(db, user, learner_id, skill_id, present)
    )
}

// `seen` is the request as the observer was shown it, so that their verdict can't land on a newer
// request, or on criteria that they haven't read. A verdict needs no hold, so that part is ignored.
export mutation record(
  user: User,
  edit db: State,
  edit tx: Tx,
  seen: Seen<Waiting>,
  verdict: Verdict,
  note: Note,
) {
  spec key = (seen.value.learner_id, seen.value.skill_id)
  claim if succeeds { db.has_new_entry_about(old db, key.0, key.1) }
  claim if succeeds {
    db.adds_only(old db, key.0, Entry {
      skill_id: key.1,
      observation: Observation { observer_id: user.id, verdict, note, day: (old db).today(tx.now) },
      answered: (old db).requests.row(key),
      recorded_at: tx.now,
    })
  }

  claim if access.is_in_queue(old db, user.id, user.role, key.0, key.1, (old db).present(tx.now))
      and seen.value.describes(old db, (old tx).members) {
    succeeds
  }

  (learner_id, skill_id, present) = (seen.value.learner_id, seen.value.skill_id, db.present(tx.now))
  answerable = access.request_to_answer(db, user, learner_id, skill_id, present)
  seen.check_unchanged(Waiting { ..waiting(db, tx.members, answerable), hold: seen.value.hold })

  observation = Observation { observer_id: user.id, verdict, note, day: present.day }
  entry = Entry { skill_id, observation, answered: answerable.request, recorded_at: tx.now }
  id = tx.new_id()
  db.entries.insert(id, Private(learner_id, entry))
  db.requests.remove((learner_id, skill_id))
  prove (old db).entries.row(id) is none and db.has_entry_about(id, learner_id, skill_id)
}

fn waiting(db: State, accounts: Members, answerable: Answerable) -> Waiting {
  claim succeeds == db.skills.has(answerable.skill_id)
  claim if succeeds {
    every present: Present {
      if answerable.is_true_of(db, present) { result.is_true_of(db, accounts, present) }
    }
  }

  claim if succeeds {
    result.learner_id == answerable.learner_id and result.skill_id == answerable.skill_id
  }

  Answerable { learner_id, skill_id, request, would_confirm, hold } = answerable
  Waiting {
    learner_id,
    learner: db.name_of(learner_id),
    email: answerable.email(accounts),
    skill_id,
    skill: db.skill(skill_id).details,
    asked_at: request.asked_at,
    message: request.message,
    would_confirm,
    hold: hold.map(it => OwnHold {
      id: it.id,
      until: db.course.time_of(it.ends_at),
      sent_by: it.sender_id.map(id => db.name_of(id)),
      is_sent_by_another: it.sender_id is not none and it.sender_id != it.observer_id,
    }),
  }
}
