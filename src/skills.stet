// The instructor's list of skills.
import calls { Edit }
import unicode
import server/backend { Staff, Tx }
import ../share/inputs { SkillDetails }
import ./state { Skill, State }

pub data ListedSkill { key id: Text, details: SkillDetails }

export query list(_: Staff, db: State) -> List<ListedSkill> {
  db.ordered_skills().map(((id, skill)) => ListedSkill { id, details: skill.details })
}

export mutation add(_: Staff, edit db: State, edit tx: Tx, details: SkillDetails) -> Text {
  id = tx.new_id()
  check_title_is_free(db, id, details.title)
  db.skills.insert(id, Skill { details, position: db.skills.size() })
  id
}

export mutation update(
  _: Staff,
  edit db: State,
  id: Text,
  change: Edit<SkillDetails>,
) -> SkillDetails {
  skill = db.skill(id)
  details = change.over(skill.details)
  check_title_is_free(db, id, details.title)
  db.skills.put(id, Skill { ..skill, details })
  details
}

// Puts a skill before another, or at the end if `before` is none.
export mutation move(_: Staff, edit db: State, id: Text, before: Text?) {
  var order = db.ordered_skills().filter(((other, _)) => other != id)
  place = order.find_where(((other, _)) => before == other) else order.size
  order.insert(place, (id, db.skill(id)))
  for position, (skill_id, skill) in order { db.skills.put(skill_id, Skill { ..skill, position }) }
}

fn check_title_is_free(db: State, id: Str, title: Str) {
  if db.skills.find(it => it.title, unicode.name_key(title)) is some((other, _)) and other != id {
    fail calls.invalid("There's already a skill with that title.", field: "title")
  }
}
