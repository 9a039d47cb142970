// The requests that an observer could advance, and their answers.
import calls { Seen }
import server/backend { Now, Tx, User }
import server/private_rows { Private }
import ../share/inputs { Note, SkillDetails, Verdict }
import ./access { Answerable }
import ./signoff { Observation }
import ./state { Entry, State }

pub data Waiting {
  learner_id: Text,
  learner: Text,
  skill_id: Text,
  skill: SkillDetails,
  asked_at: Moment,
  message: Text,
  would_confirm: Bool,
}

// Gives the oldest request first.
export query list(user: User, now: Now, db: State) -> List<Waiting> {
  access.check_may_observe(user)
  answerable = access.queue(db, user, db.today(now))
  answerable.map(it => waiting(db, it)).sorted_by(it => it.asked_at)
}

// `seen` is the request as the observer was shown it, so that their verdict can't land on a newer
// request, or on criteria that they haven't read.
export mutation record(
  user: User,
  edit db: State,
  edit tx: Tx,
  seen: Seen<Waiting>,
  verdict: Verdict,
  note: Note,
) {
  (learner_id, skill_id, day) = (seen.value.learner_id, seen.value.skill_id, db.today(tx.now))
  answerable = access.request_to_answer(db, user, learner_id, skill_id, day)
  seen.check_unchanged(waiting(db, answerable))

  observation = Observation { observer_id: user.id, verdict, note, day }
  entry = Entry { skill_id, observation, answered: answerable.request }
  db.entries.insert(tx.new_id(), Private(learner_id, entry))
  db.requests.remove((learner_id, skill_id))
}

fn waiting(db: State, answerable: Answerable) -> Waiting {
  Answerable { learner_id, skill_id, request, would_confirm } = answerable
  Waiting {
    learner_id,
    learner: db.name_of(learner_id),
    skill_id,
    skill: db.skill(skill_id).details,
    asked_at: request.asked_at,
    message: request.message,
    would_confirm,
  }
}
