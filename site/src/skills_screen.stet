// The instructor's list of skills.
import icons { Icon }
import extra/sortable { Sortable }
import widgets/dialog
import ../../src/course
import ../../src/skills { ListedSkill }
import ./layout { Shell }
import ./parts { Empty, Heading }
import ./skill_forms { NewSkillDialog, SkillEditor }
import ./wording

view SkillsScreen() at "/skills" in Shell {
  live listed = await Server.skills.list()
  live retired = await Server.skills.retired()
  live settings = await Server.course.settings()
  var is_adding = false
  var edited_id: Text? = none

  // A row stays where it was dropped while the move is being saved.
  live shown = {
    var order = copy @listed
    for call in Server.skills.move.pending {
      move_before(edit order, call.args.id, call.args.before)
    }

    order
  }

  <Heading title="Skills" lead="Every checklist has these, in this order.">
    <button class="primary" on.click={@is_adding = true}>
      <Icon name={icons.plus}/>"Add a skill"
    </button>
  </Heading>
  if @shown.is_empty() {
    <Empty icon={icons.clipboard_list} title="No skills yet">
      "Add the first thing that your learners have to be seen doing."
    </Empty>
  } else {
    <Sortable
      items={@shown}
      id={skill => skill.id}
      name={skill => skill.details.title}
      label="Skills"
      by_handle_only={true}
      on.move={Server.skills.move(value.id, value.before)}
    >
      view row(skill) {
        <SkillRow skill={skill} on.open={@edited_id = skill.id}/>
      }
    </Sortable>
  }
  <p class="muted zone">
    "Days are counted in this time zone: " <a href="/course">{@settings.zone}</a>
  </p>
  if not @retired.is_empty() { <RetiredSkills retired={@retired}/> }

  if @is_adding { <NewSkillDialog on.close={@is_adding = false}/> }
  if @listed.first_where(skill => @edited_id == skill.id) is some(skill) {
    <SkillEditor skill={skill} on.close={@edited_id = none}/>
  }
}

fn move_before(edit order: List<ListedSkill>, id: Str, before: Text?) {
  if before is not none and not order.any(skill => before == skill.id) { return }
  moved = order.remove(order.find_where(skill => skill.id == id) else return)
  place = order.find_where(skill => before == skill.id) else order.size
  order.insert(place, moved)
}

view SkillRow(skill: ListedSkill, on.open) {
  live title = skill.details.title

  <div class="skill-row">
    <div>
      <h2>{@title}</h2>
      <p class="muted">
        {skill.details.criteria.lines().filter(it => not it.is_blank()).join(" · ")}
      </p>
    </div>
    <span class="badge">{wording.gap(skill.details.gap_days)}</span>
    <button class="ghost small" aria-label="Edit {@title}" on.click={on.open()}>"Edit"</button>
    <button class="ghost small" aria-label="Retire {@title}" on.click={await retire(skill)}>
      "Retire"
    </button>
  </div>
}

fn retire(skill: ListedSkill) {
  is_sure = await dialog.confirm(
    "Retire “{skill.details.title}”?",
    detail: "It leaves every checklist, and its waiting requests are canceled. Its observations are kept, in case you restore it.",
    accept: "Retire",
  )
  if is_sure { await Server.skills.set_retired(skill.id, true) }
}

view RetiredSkills(retired: [ListedSkill]) {
  <section>
    <h2>"Retired"</h2>
    <ul class="list">
      for skill in retired {
        <li>
          <div>{skill.details.title}</div>
          <button
            class="small"
            aria-label="Restore {skill.details.title}"
            on.click={await Server.skills.set_retired(skill.id, false)}
          >
            "Restore"
          </button>
        </li>
      }
    </ul>
  </section>
}
