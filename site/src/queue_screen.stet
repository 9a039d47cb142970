// The requests that an observer could advance.
import avatar { Avatar }
import calls
import icons { Icon }
import locale
import widgets/dialog
import widgets/relative_time { RelativeTime }
import widgets/toasts
import ../../src/holds
import ../../src/queue { OwnHold, Waiting }
import ./layout { Shell }
import ./parts { CriteriaList, Empty, Heading, SentBy }
import ./sent_notice { NoticeTarget }
import ./stations { Stations, is_for }
import ./verdict_fields { VerdictFields }
import ./wording { name_with_email }

view QueueScreen() at "/queue" in Shell {
  live listed = await Server.queue.list()

  // This is a copy, so that the dialog doesn't vanish in mid-sentence if someone else answers
  // first.
  var watched: Waiting? = none

  fn watch(waiting: Waiting) {
    await Server.holds.take_request(waiting.learner_id, waiting.skill_id, waiting.asked_at)
    @watched = waiting
  }

  <Heading
    title="Waiting to be watched"
    lead="Only the requests that a pass from you would move on today, oldest first."
  />
  <Stations listed={@listed}>
    view rows(shown, station) {
      <ul class="queue">
        for waiting in shown key (waiting.learner_id, waiting.skill_id) {
          <QueueRow
            waiting={waiting}
            on.watch={await watch(waiting)}
            on.record={@watched = waiting}
          />
        }
      </ul>
      if not shown.any(it => is_for(it, station?.skill_id)) {
        <Empty icon={icons.coffee} title="Nobody is waiting for {station?.title else "you"}">
          "New requests appear here by themselves."
        </Empty>
      }
    }
  </Stations>

  if @watched is some(opened) {
    current = @listed.first_where(it => is_same_request(it, opened))
    <RecordDialog
      waiting={current else opened}
      is_gone={current is none}
      on.close={@watched = none}
    />
  }
}

fn is_same_request(a: Waiting, b: Waiting) -> Bool {
  a.learner_id == b.learner_id and a.skill_id == b.skill_id and a.asked_at == b.asked_at
}

view QueueRow(waiting: Waiting, on.watch, on.record) {
  live subject = "{waiting.learner}: {waiting.skill.title}"

  <li
    class="card"
    class.held={waiting.hold is not none}
    id={if waiting.hold is not none { "held" }}
    tabindex={if waiting.hold is not none { "-1" }}
  >
    <Avatar name={waiting.learner}/>
    <div class="about">
      <h2>{waiting.skill.title}</h2>
      <p>
        <strong>{waiting.learner}</strong>
        <span class="muted">" asked " <RelativeTime at={waiting.asked_at} is_past={true}/></span>
      </p>
      <p class="email">{waiting.email}</p>
      if not waiting.message.is_blank() { <p class="message">"“{waiting.message}”"</p> }
    </div>
    <span class="badge" class.success={waiting.would_confirm}>
      if waiting.would_confirm { "Second showing" } else { "First showing" }
    </span>
    if waiting.hold is some(hold) {
      <div class="hold">
        <div class="row"><HeldUntil hold={hold}/><SentBy sender={hold.sent_by}/></div>
        <div class="row" id="held-buttons">
          <button
            class="primary"
            aria-label="Record {@subject}"
            aria-description={waiting.email}
            on.click={on.record()}
          >
            "Record"
          </button>
          <KeepButton hold={hold}/>
          <button on.click={await Server.holds.hand_back(hold.id)}>"Hand back"</button>
        </div>
      </div>
      <NoticeTarget hold_id={hold.id} row_id="held" buttons_id="held-buttons"/>
    } else {
      <button
        aria-label="Watch {@subject}"
        aria-description={waiting.email}
        on.click={await on.watch()}
      >
        <Icon name={icons.eye}/>"Watch"
      </button>
    }
  </li>
}

view HeldUntil(hold: OwnHold) {
  <span class="status primary" role="status">"Yours until {locale.time(hold.until)}"</span>
}

view KeepButton(hold: OwnHold) {
  <button type="button" on.click={await Server.holds.keep(hold.id)}>"Keep watching"</button>
}

view RecordDialog(waiting: Waiting, is_gone: Bool, on.close) {
  // A verdict needs no hold, so one that's kept or has lapsed mustn't stop it.
  live decision = calls.deciding_on(Waiting { ..waiting, hold: none })
  live has_left = is_gone and Server.queue.record.pending.is_empty()
  live email = if @has_left { none } else { some(waiting.email) }

  <dialog.AlertDialog aria-label="Record an observation" on.close={on.close()}>
    <form
      data-never-store=""
      on.submit={
        await Server.queue.record(@decision.seen, form)
        toasts.show("Recorded for {waiting.learner}.", kind: :success)
        on.close()
      }
    >
      <hgroup>
        <h2>{waiting.skill.title}</h2>
        <p>
          "You're watching {name_with_email(waiting.learner, @email)}."
          if waiting.would_confirm { " A pass confirms the skill, and a miss starts it again." }
        </p>
      </hgroup>
      if @has_left {
        <p class="alert warning" role="alert">
          "This request has just left your queue. It may have been answered or canceled."
        </p>
      } else if waiting.hold is some(hold) {
        <div class="hold"><HeldUntil hold={hold}/><KeepButton hold={hold}/></div>
      } else if not is_gone {
        <p class="alert" role="status">
          "You no longer hold this request. You can still record it while it's in your queue."
        </p>
      }
      <CriteriaList criteria={waiting.skill.criteria}/>
      <VerdictFields/>
      <footer>
        <button type="button" on.click={on.close()}>"Close"</button>
        <button class="primary" disabled={is_gone}>"Record"</button>
      </footer>
    </form>
  </dialog.AlertDialog>
}
