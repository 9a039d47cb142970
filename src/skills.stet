// The instructor's list of skills.
import server/backend { Staff }
import ../share/entries { SkillDetails }
import ./state { State }

pub data ListedSkill { key id: Text, details: SkillDetails }

export query list(_: Staff, db: State) -> List<ListedSkill> {
  db.skills.all().map(row => ListedSkill { id: row.key(), details: row.value().details })
}
