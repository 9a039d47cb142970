// An instructor's observation that needs no request, as to see that a confirmed skill has lasted.
import calls { Seen }
import server/backend { Staff, Tx, User }
import server/private_rows { Private }
import ../share/inputs { Note, Verdict }
import ../share/progress { Outline, outline_of }
import ./access
import ./checklist
import ./requests
import ./roles { Role }
import ./signoff { Observation }
import ./state { Entry, State }

export mutation record(
  staff: Staff,
  edit db: State,
  edit tx: Tx,
  learner_id: Text,
  seen: Seen<Outline>,
  verdict: Verdict,
  note: Note,
) {
  spec then = (old db).present((old tx).now)
  spec key = (learner_id, seen.value.skill_id)
  spec is_answer =
    access.is_in_queue(old db, (old tx).user_id, Role.instructor.rank(), key.0, key.1, then)
  claim if succeeds and is_answer { not db.requests.has(key) }
  claim if succeeds {
    db.adds_only(old db, learner_id, Entry {
      skill_id: key.1,
      observation: Observation { observer_id: tx.user_id, verdict, note, day: then.day },
      answered: if is_answer { (old db).requests.row(key) } else { none },
      recorded_at: tx.now,
    })
  }

  (user, skill_id, present) = (User.of_staff(staff), seen.value.skill_id, db.present(tx.now))
  if user.id != tx.user_id { panic("a change is made for its caller") }  // A proof isn't told so.
  access.check_is_someone_else(tx.user_id, learner_id)
  if not db.names.has(learner_id) { fail calls.not_found("There's no such person.") }
  access.check_may_spot_check(db, user, learner_id, present)
  reader = access.reader(user, learner_id)
  progress = checklist.progress(db, reader, skill_id, db.current_skill(skill_id).details, present)
  seen.check_unchanged(outline_of(progress))

  // A request that's waiting for another day or another observer stays.
  answered = access.answerable(db, user, learner_id, skill_id, present)?.request
  if answered is not none { db.requests.remove((learner_id, skill_id)) }

  observation = Observation { observer_id: tx.user_id, verdict, note, day: present.day }
  entry = Entry { skill_id, observation, answered, recorded_at: tx.now }
  spec saved = entry
  id = tx.new_id()
  db.entries.insert(id, Private(learner_id, entry))

  // A pass that confirms has answered the request already. But that rests on its being last in the
  // history, and a proof isn't told that a new id sorts last.
  requests.cancel_needless(edit db)
  prove (old db).entries.row(id) is none and db.changes_only(old db, id, learner_id, saved)
}
