// Every waiting request, with who could answer it. No queue shows one that nobody can.
import locale
import extra/data_table
import widgets/relative_time { RelativeTime }
import ../../src/holds
import ../../src/overview { LearnerHold, OpenRequest }
import ./parts { NameWithEmail, SentBy }

pub view BacklogTable(requests: List<OpenRequest>, on.send: OpenRequest) {
  live columns = [
    data_table.column("learner", "Learner", cell_class: "wrap", also_shows: ["email"]),
    data_table.column("skill", "Skill", cell_class: "wrap"),
    data_table.column("asked_at", "Asked"),
    data_table.column("watchers", "Who can watch", cell_class: "wrap", has_data: false),
    data_table.actions_column("Actions", width: 80),
  ]
  live table = data_table.table(
    requests,
    it => "{it.learner_id}/{it.skill_id}",
    @columns,
    default_sort: "asked_at",
  )

  <section class="backlog">
    <h2>"All waiting requests"</h2>
    <data_table.Table table={@table} label="Waiting requests" empty="Nobody is waiting.">
      view cell(request, field) {
        match field {
          "learner" => <NameWithEmail name={request.learner} email={request.email}/>
          "asked_at" => <RelativeTime at={request.asked_at} is_past={true}/>
          "watchers" => <Watchers request={request}/>
          "actions" => <SendButton request={request} on.click={on.send(request)}/>
          else => "{@table.cell_text(request, field)}"
        }
      }
    </data_table.Table>
    if @table.page_count > 1 { <data_table.Footer table={@table}/> }
  </section>
}

// It's only drawn while someone could be sent. Otherwise the row says why nobody can.
view SendButton(request: OpenRequest, on.click) {
  if request.hold is not none or request.observers.is_empty() { return }
  <button
    class="small"
    aria-label="Send an observer to {request.learner}: {request.skill}"
    aria-description={request.email}
    on.click={on.click()}
  >
    "Send"
  </button>
}

view Watchers(request: OpenRequest) {
  if request.hold is some(hold) {
    <Holder request={request} hold={hold}/>
  } else if request.not_before is some(day) {
    <span class="muted">"Not before {locale.date(day)}"</span>
  } else if request.observers.is_empty() {
    <span class="badge danger">"Needs another assistant"</span>
  } else {
    "{locale.list(request.observers, :disjunction)}"
  }
}

view Holder(request: OpenRequest, hold: LearnerHold) {
  if not hold.is_this_request {
    <span class="muted">
      "Waiting for {hold.holder} to finish"
      if request.not_before is some(day) { ", and not before {locale.date(day)}" }
    </span>
    return
  }

  <div class="row">
    <span>"{hold.holder} is watching, until {locale.time(hold.until)}"</span>
    <SentBy sender={hold.sent_by}/>
    <button
      class="small"
      aria-label="Free {request.learner}: {request.skill}"
      aria-description={request.email}
      on.click={await Server.holds.free(hold.id)}
    >
      "Free"
    </button>
  </div>
}
