// What an observer has recorded, and withdrawing it.
import calls
import fields
import time { Date }
import server/backend { Tx, User }
import server/private_rows { Private }
import ../share/inputs { Verdict }
import ./access { OwnEntry }
import ./requests
import ./state { Request, State }

pub data Recorded {
  key id: Text,
  day: Date,
  learner: Text,
  skill: Text,
  verdict: Verdict,
  note: Text,
  is_withdrawn: Bool,
}

pub Recorded is fields.Fields

// Gives the newest first.
export query mine(user: User, db: State) -> List<Recorded> {
  ids = db.entries.all_with_key(it => it.observer, user.id).reversed().keys()
  ids.map(id => {
    OwnEntry { learner_id, entry } = access.own_entry(db, user, id)
    seen = entry.observation
    Recorded {
      id,
      day: seen.day,
      learner: db.name_of(learner_id),
      skill: db.skill(entry.skill_id).details.title,
      verdict: seen.verdict,
      note: seen.note,
      is_withdrawn: seen.is_withdrawn,
    }
  })
}

export mutation withdraw(user: User, edit db: State, edit tx: Tx, id: Text) {
  OwnEntry { learner_id, entry } = access.own_entry(db, user, id)
  if entry.observation.is_withdrawn {
    fail calls.invalid("You've already withdrawn that observation.")
  }

  // A slip that's caught on the day shouldn't cost the learner their place in the queue.
  key = (learner_id, entry.skill_id)
  if entry.answered is some(request)
      and entry.observation.day == db.today(tx.now)
      and db.latest_entry_id(key) == id
      and not db.requests.has(key)
      and tx.members.get(learner_id)?.disabled == false {
    db.requests.insert(key, Request { ..request, put_back_from: id })
  }

  var withdrawn = copy entry
  withdrawn.observation.is_withdrawn = true
  db.entries.put(id, Private(learner_id, withdrawn))
  requests.cancel_needless(edit db, entry.skill_id)
}
