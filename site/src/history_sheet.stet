// A drawer with everything that has been recorded about one skill on a checklist.
import icons { Icon }
import locale
import widgets/dialog
import ../../share/progress { Progress, Remark }
import ./parts { CriteriaList, StatusBadge, VerdictBadge }
import ./wording

pub view HistorySheet(progress: Progress, on.close) {
  <dialog.Sheet side={:right} aria-label="Details" on.close={on.close()}>
    <div class="stack">
      <div class="top">
        <h2>{progress.skill.title}</h2>
        <button class="ghost icon" aria-label="Close" on.click={on.close()}>
          <Icon name={icons.x}/>
        </button>
      </div>
      <div class="row">
        <StatusBadge status={progress.status}/>
        <span class="muted">{wording.gap(progress.skill.gap_days)}</span>
      </div>
      <CriteriaList criteria={progress.skill.criteria}/>
      <h3>"Observations"</h3>
      if progress.history.is_empty() { <p class="muted">"Nobody has watched this yet."</p> }
      <ol class="history">
        for i, remark in progress.history key i { <RemarkRow remark={remark}/> }
      </ol>
    </div>
  </dialog.Sheet>
}

view RemarkRow(remark: Remark) {
  <li class.withdrawn={remark.is_withdrawn}>
    <div class="row">
      <VerdictBadge verdict={remark.verdict} is_withdrawn={remark.is_withdrawn}/>
      <strong>{remark.observer}</strong>
      <small class="muted end">{locale.date(remark.day)}</small>
    </div>
    <p>{remark.note}</p>
  </li>
}
