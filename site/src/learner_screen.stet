// One learner's checklist, as an instructor sees it.
import calls
import widgets/dialog
import ../../share/progress { Progress, outline_of }
import ../../src/account
import ../../src/overview
import ../../src/people
import ../../src/spot_checks
import ./checklist_view { ChecklistView }
import ./layout { Shell }
import ./parts { CriteriaList, Heading }
import ./verdict_fields { VerdictFields }
import ./wording { name_with_email }

view LearnerScreen(id: Text) at "/class/{id}" in Shell {
  live theirs = await Server.overview.checklist_of(id)
  live email = await Server.people.email_of(id)
  live me = await Server.account.me()

  <Heading title={@theirs.learner} lead="{@email} · Their checklist for {@theirs.course}.">
    <a class="button" href="/class">"Back to the class"</a>
  </Heading>
  <ChecklistView checklist={@theirs}>
    view buttons(progress) {
      if id != @me.id {
        <SpotCheck
          learner_id={id}
          learner={name_with_email(@theirs.learner, @email)}
          progress={progress}
        />
      }
      if progress.is_requested { <span class="status primary">"Has asked"</span> }
    }
  </ChecklistView>
}

view SpotCheck(learner_id: Str, learner: Str, progress: Progress) {
  live decision = calls.deciding_on(outline_of(progress))
  var is_open = false

  <button class="small" aria-label="Spot check {progress.skill.title}" on.click={@is_open = true}>
    "Spot check"
  </button>
  if not @is_open { return }
  <dialog.AlertDialog aria-label="Record a spot check" on.close={@is_open = false}>
    <form
      data-never-store=""
      on.submit={
        await Server.spot_checks.record(learner_id, @decision.seen, form)
        @is_open = false
      }
    >
      <hgroup>
        <h2>{progress.skill.title}</h2>
        <p>
          "A spot check of {learner} counts like any observation. A miss starts the skill again, even if it's confirmed."
        </p>
      </hgroup>
      <CriteriaList criteria={progress.skill.criteria}/>
      <VerdictFields/>
      <footer>
        <button type="button" on.click={@is_open = false}>"Cancel"</button>
        <button class="primary">"Record"</button>
      </footer>
    </form>
  </dialog.AlertDialog>
}
