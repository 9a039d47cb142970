// What an observer has recorded, and withdrawing it.
import calls
import fields
import time { Date }
import server/backend { Tx, User }
import server/members { Members }
import server/private_rows { Private }
import ../share/inputs { Verdict }
import ./access { OwnEntry }
import ./requests
import ./roles { Role }
import ./signoff { Observation }
import ./state { Entry, Request, State }

pub data Recorded {
  key id: Text,
  day: Date,
  learner: Text,
  email: Text?,
  skill: Text,
  verdict: Verdict,
  note: Text,
  is_withdrawn: Bool,
}

pub Recorded is fields.Fields

pub spec fn Recorded.is_true_of(self, db: State, accounts: Members, user: User) -> Bool {
  (some(row), some(entry)) = (db.entries.row(@id), db.entry(@id)) else return false
  @learner == (db.names.row(row.owner) else "")
    and @email
      == if user.role >= Role.assistant.rank() {
        access.email_of(accounts, row.owner)
      } else {
        none
      }
    and db.skills.row(entry.skill_id)?.details.title == @skill
    and @day == entry.observation.day
    and @verdict == entry.observation.verdict
    and @note == entry.observation.note
    and @is_withdrawn == entry.observation.is_withdrawn
}

// It's answered unless the server is overloaded, and only with `list_for` of what's saved.
export query mine(user: User) -> List<Recorded> {
  claim if succeeds {
    any list_for(caller, _, _) returned listed { identical((caller, listed), (user, result)) }
  }

  claim before list_for(_, db, accounts) {
    any state.fetch_saved() returned saved {
      identical((db, accounts), (saved.0.value, saved.1.value))
    }
  }

  claim if fails { state.overloaded called }
  claim if succeeds { state.overloaded never called }

  state.read_with_accounts((db, accounts) => list_for(user, db, accounts))
}

// Gives each of the user's observations and nobody else's, with the newest first.
pub fn list_for(user: User, db: State, accounts: Members) -> List<Recorded> {
  claim succeeds and every shown in result {
    db.has_entry_by(shown.id, user.id) and shown.is_true_of(db, accounts, user)
  }

  claim if succeeds {
    every id: Text {
      if db.has_entry_by(id, user.id) {
        any shown in result { shown.id == id }
      }
    }
  }

  claim if succeeds { result.strictly_sorted((a, b) => b.id < a.id) }

  ids = db.entries.all_with_key(it => it.observer, user.id).reversed().keys()
  prove every id in ids { db.has_entry_by(id, user.id) }
  prove every id: Text {
    if db.has_entry_by(id, user.id) { ids.has(id) }
  }

  ids.map(id => recorded(db, accounts, user, id))
}

fn recorded(db: State, accounts: Members, user: User, id: Text) -> Recorded {
  claim succeeds == db.has_entry_by(id, user.id)
  claim if succeeds { result.id == id and result.is_true_of(db, accounts, user) }

  own = access.own_entry(db, user, id)
  OwnEntry { learner_id, entry } = own
  skill = db.skills.get(entry.skill_id) else panic("a skill is never deleted")
  seen = entry.observation
  Recorded {
    id,
    day: seen.day,
    learner: db.name_of(learner_id),
    email: own.email_for(user, accounts),
    skill: skill.details.title,
    verdict: seen.verdict,
    note: seen.note,
    is_withdrawn: seen.is_withdrawn,
  }
}

export mutation withdraw(user: User, edit db: State, edit tx: Tx, id: Text) {
  spec saved = (old db).entry(id)
  claim succeeds
    == (user.role >= Role.assistant.rank()
      and (old db).has_entry_by(id, user.id)
      and saved?.observation.is_withdrawn == false)
  claim if succeeds {
    (old db).entries.row(id) is some(row)
      and saved is some(was)
      and db.changes_only(old db, id, row.owner, Entry {
        ..was,
        observation: Observation { ..was.observation, is_withdrawn: true },
      })
  }

  OwnEntry { learner_id, entry } = access.own_entry(db, user, id)
  access.check_may_withdraw(user)
  if entry.observation.is_withdrawn {
    fail calls.invalid("You've already withdrawn that observation.")
  }

  // A slip that's caught on the day shouldn't cost the learner their place in the queue.
  key = (learner_id, entry.skill_id)
  if entry.answered is some(request)
      and entry.observation.day == db.today(tx.now)
      and db.latest_entry_id(key) == id
      and not db.requests.has(key)
      and tx.members.get(learner_id)?.disabled == false {
    db.requests.insert(key, Request { ..request, put_back_from: id })
  }

  var withdrawn = copy entry
  withdrawn.observation.is_withdrawn = true
  db.entries.put(id, Private(learner_id, withdrawn))
  requests.cancel_needless(edit db)
}
