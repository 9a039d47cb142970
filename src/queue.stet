// The requests that an observer could advance, and their answers.
import calls { Seen }
import time { TimeOfDay }
import server/backend { Now, Tx, User }
import server/members { Members }
import server/private_rows { Private }
import ../share/inputs { Note, SkillDetails, Verdict }
import ./access { Answerable }
import ./roles { Role }
import ./signoff { Observation }
import ./state { Entry, State }

// An observer's own hold. `until` is in the course's time zone.
pub data OwnHold { id: Text, until: TimeOfDay }

pub data Waiting {
  learner_id: Text,
  learner: Text,
  email: Text,
  skill_id: Text,
  skill: SkillDetails,
  asked_at: Moment,
  message: Text,
  would_confirm: Bool,
  hold: OwnHold?,
}

pub spec fn Waiting.is_true_of(self, db: State, accounts: Members, now: Moment) -> Bool {
  db.requests.row((@learner_id, @skill_id)) is some(request)
    and @asked_at == request.asked_at
    and @message == request.message
    and @learner == (db.names.row(@learner_id) else "")
    and access.email_of(accounts, @learner_id) == @email
    and db.skills.row(@skill_id)?.details == @skill
    and @would_confirm == signoff.is_started(db.observations_of(@learner_id, @skill_id))
    and match db.hold_of_request(@learner_id, @skill_id, now) {
      some(hold) => @hold == OwnHold { id: hold.id, until: db.course.time_of(hold.ends_at) }
      none => @hold is none
    }
}

pub spec fn Waiting.is_ahead_of(self, other: Waiting) -> Bool {
  if (@hold is none) != (other.hold is none) { return other.hold is none }
  @asked_at < other.asked_at
    or (@asked_at == other.asked_at
      and (@learner_id, @skill_id) < (other.learner_id, other.skill_id))
}

export query list(user: User, now: Now) -> List<Waiting> {
  claim if succeeds {
    any list_for(caller, at, _, _) returned listed {
      identical((caller, at, listed), (user, now, result))
    }
  }

  state.read_with_accounts((db, accounts) => list_for(user, now, db, accounts))
}

// Gives every request that's in the user's queue and no other, with the one that they hold first,
// and then the oldest.
pub fn list_for(user: User, now: Now, db: State, accounts: Members) -> List<Waiting> {
  claim succeeds == (user.role >= Role.assistant.rank())
  claim if succeeds {
    every shown in result {
      access.is_in_queue(db, user.id, user.role, shown.learner_id, shown.skill_id, now)
        and shown.is_true_of(db, accounts, now)
    }
  }

  claim if succeeds {
    every key: (Text, Text) {
      if access.is_in_queue(db, user.id, user.role, key.0, key.1, now) {
        any shown in result { shown.learner_id == key.0 and shown.skill_id == key.1 }
      }
    }
  }

  claim if succeeds { result.strictly_sorted((a, b) => a.is_ahead_of(b)) }

  access.check_may_observe(user)
  answerable = access.queue(db, user, now)
  rows = answerable.map(it => waiting(db, accounts, it))
  prove every i in 0..rows.size {
    every j in i + 1..rows.size {
      (rows[i].learner_id, rows[i].skill_id) < (rows[j].learner_id, rows[j].skill_id)
    }
  }

  rows.sorted_by(it => (it.hold is none, it.asked_at))
}

// `seen` is the request as the observer was shown it, so that their verdict can't land on a newer
// request, or on criteria that they haven't read. A verdict needs no hold, so that part is ignored.
export mutation record(
  user: User,
  edit db: State,
  edit tx: Tx,
  seen: Seen<Waiting>,
  verdict: Verdict,
  note: Note,
) {
  spec key = (seen.value.learner_id, seen.value.skill_id)
  claim if succeeds { db.has_new_entry_about(old db, key.0, key.1) }
  claim if succeeds {
    db.adds_only(old db, key.0, Entry {
      skill_id: key.1,
      observation: Observation { observer_id: user.id, verdict, note, day: (old db).today(tx.now) },
      answered: (old db).requests.row(key),
      recorded_at: tx.now,
    })
  }

  (learner_id, skill_id, day) = (seen.value.learner_id, seen.value.skill_id, db.today(tx.now))
  answerable = access.request_to_answer(db, user, learner_id, skill_id, tx.now)
  seen.check_unchanged(Waiting { ..waiting(db, tx.members, answerable), hold: seen.value.hold })

  observation = Observation { observer_id: user.id, verdict, note, day }
  entry = Entry { skill_id, observation, answered: answerable.request, recorded_at: tx.now }
  id = tx.new_id()
  db.entries.insert(id, Private(learner_id, entry))
  db.requests.remove((learner_id, skill_id))
  prove (old db).entries.row(id) is none and db.has_entry_about(id, learner_id, skill_id)
}

fn waiting(db: State, accounts: Members, answerable: Answerable) -> Waiting {
  claim succeeds == db.skills.has(answerable.skill_id)
  claim if succeeds {
    every now: Moment {
      if answerable.is_true_of(db, now) { result.is_true_of(db, accounts, now) }
    }
  }

  claim if succeeds {
    result.learner_id == answerable.learner_id and result.skill_id == answerable.skill_id
  }

  Answerable { learner_id, skill_id, request, would_confirm, hold } = answerable
  Waiting {
    learner_id,
    learner: db.name_of(learner_id),
    email: answerable.email(accounts),
    skill_id,
    skill: db.skill(skill_id).details,
    asked_at: request.asked_at,
    message: request.message,
    would_confirm,
    hold: hold.map(it => OwnHold { id: it.id, until: db.course.time_of(it.ends_at) }),
  }
}
