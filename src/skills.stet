// The instructor's list of skills.
import calls { Edit }
import unicode
import server/backend { Staff, Tx, User }
import ../share/inputs { GapDays, SkillDetails }
import ./access
import ./requests
import ./signoff
import ./state { Skill, State }

pub data ListedSkill { key id: Text, details: SkillDetails }

export query list(_: Staff, db: State) -> List<ListedSkill> {
  db.ordered_skills().map(((id, skill)) => ListedSkill { id, details: skill.details })
}

export query retired(_: Staff, db: State) -> List<ListedSkill> {
  found = db.skills.all().to_list().filter(((_, skill)) => skill.is_retired)
  found.map(((id, skill)) => ListedSkill { id, details: skill.details })
}

export mutation add(_: Staff, edit db: State, edit tx: Tx, details: SkillDetails) -> Text {
  id = tx.new_id()
  check_title_is_free(db, id, details.title)
  db.skills.insert(id, Skill { details, position: db.skills.size() })
  id
}

export mutation update(
  _: Staff,
  edit db: State,
  id: Text,
  change: Edit<SkillDetails>,
) -> SkillDetails {
  skill = db.skill(id)
  details = change.over(skill.details)
  check_title_is_free(db, id, details.title)
  db.skills.put(id, Skill { ..skill, details })
  requests.cancel_needless(edit db)
  details
}

// How many people would gain a skill's confirmation if its gap were changed, and how many lose it.
pub data GapEffect { gained: Int = 0, lost: Int = 0 }

// Whether the skill is confirmed with the first gap, and not with the other.
spec fn is_confirmed_only_with(
  db: State,
  learner_id: Str,
  id: Str,
  gap_days: Int,
  other: Int,
) -> Bool {
  history = db.observations_of(learner_id, id)
  signoff.is_confirmed(history, gap_days) and not signoff.is_confirmed(history, other)
}

export query effect_of_gap(staff: Staff, db: State, id: Text, gap_days: GapDays) -> GapEffect {
  spec people = db.names.entries().map(row => row.0)
  claim if succeeds {
    db.skills.row(id)?.details.gap_days is some(was)
      and result.gained == people.count(who => is_confirmed_only_with(db, who, id, gap_days, was))
      and result.lost == people.count(who => is_confirmed_only_with(db, who, id, was, gap_days))
  }

  saved_gap = db.skill(id).details.gap_days
  var effect = GapEffect {}
  for learner_id in db.names.all().keys() {
    history = db.history(access.reader(User.of_staff(staff), learner_id), id)
    is_confirmed = signoff.status_of(history, saved_gap) == :confirmed
    would_be = signoff.status_of(history, gap_days) == :confirmed
    if would_be and not is_confirmed { effect.gained += 1 }
    if is_confirmed and not would_be { effect.lost += 1 }
  }

  effect
}

// Puts a skill before another, or at the end if `before` is none. Retired skills keep their places
// in the order, for when they're restored.
export mutation move(_: Staff, edit db: State, id: Text, before: Text?) {
  claim every skill_id: Text {
    db.skills.row(skill_id)?.details == (old db).skills.row(skill_id)?.details
      and db.skills.row(skill_id)?.is_retired == (old db).skills.row(skill_id)?.is_retired
  }

  if before == id { return }
  var order = db.skills.all().to_list().filter(((other, _)) => other != id)
  order.sort_by(((_, skill)) => skill.position)
  place = if before is none {
    order.size
  } else {
    order.find_where(((other, _)) => before == other)
      else fail calls.not_found("There's no such skill.")
  }

  order.insert(place, (id, db.skill(id)))
  for position, (skill_id, skill) in order { db.skills.put(skill_id, Skill { ..skill, position }) }
}

// Its observations stay, so retiring a skill loses nothing but the requests for it.
export mutation set_retired(_: Staff, edit db: State, id: Text, is_retired: Bool) {
  db.skills.put(id, Skill { ..db.skill(id), is_retired })
  requests.cancel_needless(edit db)
}

fn check_title_is_free(db: State, id: Str, title: Str) {
  (other_id, other) = db.skills.find(it => it.title, unicode.name_key(title)) else return
  if other_id == id { return }
  if other.is_retired {
    fail calls.invalid("A retired skill has that title. You can restore it.", field: "title")
  }

  fail calls.invalid("There's already a skill with that title.", field: "title")
}
