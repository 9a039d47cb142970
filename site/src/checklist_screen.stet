// A person's own checklist, where they ask to be watched.
import icons { Icon }
import locale
import time { Date }
import widgets/dialog
import ../../share/progress { Progress }
import ../../src/checklist
import ../../src/requests
import ./checklist_view { ChecklistView }
import ./layout { Shell }
import ./parts { CriteriaList, Field, Heading }

view ChecklistScreen() at "/checklist" in Shell {
  live mine = await Server.checklist.mine()

  <Heading
    title={@mine.course}
    lead="Your checklist. A skill counts once two different people have seen you do it well, on days far enough apart."
  />
  <ChecklistView checklist={@mine}>
    view buttons(progress) {
      <RequestButtons progress={progress} today={@mine.today}/>
    }
  </ChecklistView>
}

view RequestButtons(progress: Progress, today: Date) {
  live title = progress.skill.title
  live opens = if progress.second_showing_from is some(day) and day > today {
    some(day)
  } else {
    none
  }

  var is_asking = false

  if progress.watcher is some(name) {
    <span class="status primary">"{name} is watching"</span>
    <small class="muted">"To cancel, ask them to hand it back."</small>
  } else if progress.is_requested {
    <span class="status primary">
      if @opens is some(day) {
        "Queued for {locale.date(day, :month_and_day)}"
      } else {
        "In the queue"
      }
    </span>
    <button
      class="ghost small"
      aria-label="Cancel the request for {@title}"
      on.click={await Server.requests.cancel(progress.skill_id)}
    >
      "Cancel"
    </button>
  } else if progress.status != :confirmed {
    verb = if @opens is none { "Ask to be watched" } else { "Ask ahead" }
    <button
      class="small"
      class.primary={progress.status == :seen_once and @opens is none}
      aria-label="{verb} for {@title}"
      on.click={@is_asking = true}
    >
      <Icon name={icons.hand}/>{verb}
    </button>
  }
  if @is_asking {
    <AskDialog progress={progress} opens={@opens} on.close={@is_asking = false}/>
  }
}

// `opens` is the day that the gap ends, if that's still to come.
view AskDialog(progress: Progress, opens: Date?, on.close) {
  <dialog.Dialog aria-label="Ask to be watched" on.close={on.close()}>
    <form
      on.submit={
        await Server.requests.ask(progress.skill_id, form)
        on.close()
      }
    >
      <h2>{progress.skill.title}</h2>
      <CriteriaList criteria={progress.skill.criteria}/>
      if opens is some(day) {
        <p class="alert">
          "Assistants will see this from {locale.date(day)}, the first day that it would count."
        </p>
      }
      <Field
        label="Where and when (optional)"
        name="message"
        placeholder="Bench 4, after lunch"
        autofocus
      />
      <p class="muted">"Observers will see your name and email address."</p>
      <footer>
        <button type="button" on.click={on.close()}>"Not yet"</button>
        <button class="primary">"Ask"</button>
      </footer>
    </form>
  </dialog.Dialog>
}
