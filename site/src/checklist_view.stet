// A checklist, as both its learner and an instructor see it.
import icons
import widgets/tabs
import ../../share/progress { Progress }
import ../../share/status { Status }
import ../../src/checklist { Checklist }
import ./parts { Empty, ProgressBar }
import ./skill_card { SkillCard }

const filters: List<Status?> = [none, :unstarted, :seen_once, :confirmed]

// `buttons` draws what the reader can do about each skill.
pub view ChecklistView(checklist: Checklist, buttons: view(Progress)) {
  var chosen: Status? = none
  live shown = with_status(checklist, @chosen)
  live confirmed = with_status(checklist, :confirmed).size

  if checklist.skills.is_empty() {
    <Empty icon={icons.clipboard_list} title="No skills yet">
      "They'll appear here as soon as an instructor lists them."
    </Empty>
    return
  }

  <div class="summary">
    <p class="tally">"{@confirmed} of {checklist.skills.size} confirmed"</p>
    <ProgressBar statuses={checklist.skills.map(it => it.status)}/>
  </div>
  <tabs.Tabs
    id="status"
    aria-label="Status"
    items={filters}
    selected={@chosen}
    on.select={@chosen = value}
  >
    view label(filter) {
      "{filter?.label else "All"} "
      <span class="muted">"{with_status(checklist, filter).size}"</span>
    }
  </tabs.Tabs>
  <tabs.Panel id="status">
    if @shown.is_empty() { <p class="empty">"No skill is at this stage."</p> }
    <div class="card-grid">
      for progress in @shown {
        <SkillCard progress={progress} today={checklist.today}>buttons(progress)</SkillCard>
      }
    </div>
  </tabs.Panel>
}

fn with_status(checklist: Checklist, status: Status?) -> List<Progress> {
  checklist.skills.filter(it => status is none or status == it.status)
}
