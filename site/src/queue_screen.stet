// The requests that an observer could advance.
import avatar { Avatar }
import calls
import icons { Icon }
import widgets/dialog
import widgets/relative_time { RelativeTime }
import widgets/toasts
import ../../src/queue { Waiting }
import ./layout { Shell }
import ./parts { CriteriaList, Empty, Heading }
import ./verdict_fields { VerdictFields }
import ./wording { name_with_email }

view QueueScreen() at "/queue" in Shell {
  live listed = await Server.queue.list()

  // This is a copy, so that the dialog doesn't vanish in mid-sentence if someone else answers
  // first.
  var watched: Waiting? = none

  <Heading
    title="Waiting to be watched"
    lead="Only the requests that a pass from you would move on today, oldest first."
  />
  if @listed.is_empty() {
    <Empty icon={icons.coffee} title="Nobody is waiting for you">
      "New requests appear here by themselves."
    </Empty>
  }
  <ul class="queue">
    for waiting in @listed key (waiting.learner_id, waiting.skill_id) {
      <QueueRow waiting={waiting} on.watch={@watched = waiting}/>
    }
  </ul>

  if @watched is some(opened) {
    current = @listed.first_where(it => is_same_request(it, opened))
    <RecordDialog
      waiting={current else opened}
      is_gone={current is none}
      on.close={@watched = none}
    />
  }
}

fn is_same_request(a: Waiting, b: Waiting) -> Bool {
  a.learner_id == b.learner_id and a.skill_id == b.skill_id and a.asked_at == b.asked_at
}

view QueueRow(waiting: Waiting, on.watch) {
  <li class="card">
    <Avatar name={waiting.learner}/>
    <div class="about">
      <h2>{waiting.skill.title}</h2>
      <p>
        <strong>{waiting.learner}</strong>
        <span class="muted">" asked " <RelativeTime at={waiting.asked_at} is_past={true}/></span>
      </p>
      <p class="email">{waiting.email}</p>
      if not waiting.message.is_blank() { <p class="message">"“{waiting.message}”"</p> }
    </div>
    <span class="badge" class.success={waiting.would_confirm}>
      if waiting.would_confirm { "Second showing" } else { "First showing" }
    </span>
    <button
      aria-label="Watch {waiting.learner}: {waiting.skill.title}"
      aria-description={waiting.email}
      on.click={on.watch()}
    >
      <Icon name={icons.eye}/>"Watch"
    </button>
  </li>
}

view RecordDialog(waiting: Waiting, is_gone: Bool, on.close) {
  live decision = calls.deciding_on(waiting)
  live has_left = is_gone and Server.queue.record.pending.is_empty()
  live email = if @has_left { none } else { some(waiting.email) }

  <dialog.AlertDialog aria-label="Record an observation" on.close={on.close()}>
    <form
      data-never-store=""
      on.submit={
        await Server.queue.record(@decision.seen, form)
        toasts.show("Recorded for {waiting.learner}.", kind: :success)
        on.close()
      }
    >
      <hgroup>
        <h2>{waiting.skill.title}</h2>
        <p>
          "You're watching {name_with_email(waiting.learner, @email)}."
          if waiting.would_confirm { " A pass confirms the skill, and a miss starts it again." }
        </p>
      </hgroup>
      if @has_left {
        <p class="alert warning" role="alert">
          "This request has just left your queue. It may have been answered or canceled."
        </p>
      }
      <CriteriaList criteria={waiting.skill.criteria}/>
      <VerdictFields/>
      <footer>
        <button type="button" on.click={on.close()}>"Cancel"</button>
        <button class="primary" disabled={is_gone}>"Record"</button>
      </footer>
    </form>
  </dialog.AlertDialog>
}
