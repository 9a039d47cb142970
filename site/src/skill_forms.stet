// The dialogs that add a skill and edit one.
import editing { Draft }
import widgets/dialog
import ../../share/inputs { GapDays, SkillDetails }
import ../../src/skills { ListedSkill }
import ./parts { Field }

pub view NewSkillDialog(on.close) {
  var draft = Draft<SkillDetails>.blank()

  <dialog.AlertDialog aria-label="New skill" on.close={on.close()}>
    <form
      edits={edit @draft}
      key={1}
      on.submit={
        _ = await Server.skills.add(form)
        on.close()
      }
    >
      <h2>"New skill"</h2>
      <SkillFields draft={edit @draft}/>
      <footer>
        <button type="button" on.click={on.close()}>"Cancel"</button>
        <button class="primary">"Add"</button>
      </footer>
    </form>
  </dialog.AlertDialog>
}

pub view SkillEditor(skill: ListedSkill, on.close) {
  var draft = Draft.of(skill.details)

  <dialog.AlertDialog aria-label="Edit skill" on.close={on.close()}>
    <form
      edits={edit @draft}
      key={skill.id}
      on.submit={
        await Server.skills.update(skill.id, form)
        on.close()
      }
    >
      <h2>"Edit skill"</h2>
      <SkillFields draft={edit @draft}/>
      if @draft.gap_days.value() is some(gap_days) and gap_days != skill.details.gap_days {
        <GapWarning skill_id={skill.id} gap_days={gap_days}/>
      }
      <footer>
        <button type="button" on.click={on.close()}>"Cancel"</button>
        <button class="primary">"Save"</button>
      </footer>
    </form>
  </dialog.AlertDialog>
}

view SkillFields(edit draft: Draft<SkillDetails>) {
  <Field label="Title" value={edit @draft.title} required autofocus/>
  <div>
    <label>
      "What a pass looks like"
      <textarea
        rows="4"
        value={edit @draft.criteria}
        placeholder="One point on each line"
      ></textarea>
    </label>
  </div>
  <Field label="Days between the two passes" type="number" value={edit @draft.gap_days} required/>
}

// A new gap applies to the passes that are already recorded, so this says whom it would affect.
view GapWarning(skill_id: Str, gap_days: GapDays) {
  live answer = Server.skills.effect_of_gap(skill_id, gap_days)

  effect = @answer else return

  <p class="alert" class.warning={effect.lost > 0} role="status">
    if effect.lost > 0 {
      "With this gap, {people(effect.lost)} would no longer be confirmed."
    } else if effect.gained > 0 {
      "With this gap, {people(effect.gained)} would become confirmed."
    } else {
      "This gap changes nobody's status."
    }
  </p>
}

fn people(count: Int) -> Text { count.with_noun("person", "people") }
