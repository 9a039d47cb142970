// The instructor's overview of everyone's progress.
import icons { Icon }
import ../../share/status { Status }
import ../../src/overview { OpenRequest, Overview }
import ./backlog_table { BacklogTable }
import ./class_table { ClassTable }
import ./layout { Shell }
import ./parts { Empty, Heading }
import ./send_dialog { SendDialog }

view ClassScreen() at "/class" in Shell {
  live everyone = await Server.overview.whole_class()
  live backlog = await Server.overview.backlog()

  // This is a copy, so that a send is for the request that was shown, and its dialog outlasts the
  // row.
  var sending_to: OpenRequest? = none

  <Heading
    title={@everyone.course}
    lead="Where everyone stands. Open a learner to read their notes."
  >
    if not @everyone.learners.is_empty() {
      <a class="button" href="/sign-offs.csv" download="">
        <Icon name={icons.download}/>"Download CSV"
      </a>
    }
  </Heading>
  if @everyone.skills.is_empty() {
    <Empty icon={icons.clipboard_list} title="Set up your course">
      <a href="/course">"Name it and choose its time zone"</a> ", "
      <a href="/skills">"list its skills"</a> ", and "
      <a href="/people">"invite your assistants"</a> "."
    </Empty>
  } else if @everyone.learners.is_empty() {
    <Empty icon={icons.users} title="No learners yet">
      "Give them this site's address, or " <a href="/people">"invite them"</a> "."
    </Empty>
  } else {
    <Totals everyone={@everyone}/>
    <ClassTable everyone={@everyone}/>
    <BacklogTable requests={@backlog} on.send={@sending_to = value}/>
  }

  if @sending_to is some(request) {
    <SendDialog request={request} on.close={@sending_to = none}/>
  }
}

view Totals(everyone: Overview) {
  live finished = everyone.learners.count(it => it.confirmed == everyone.skills.size)

  <dl class="stats">
    <div><dt>"Learners finished"</dt><dd>"{@finished} of {everyone.learners.size}"</dd></div>
    for status in Status.all.reversed() {
      total = everyone.learners.sum(learner => learner.statuses.count(it => it == status))
      <div><dt>"Skills {status.label.lower_ascii()}"</dt><dd>{total.with_commas()}</dd></div>
    }
  </dl>
}
