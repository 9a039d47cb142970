// One learner's checklist, as an instructor sees it.
import ../../src/overview
import ./checklist_view { ChecklistView }
import ./layout { Shell }
import ./parts { Heading }

view LearnerScreen(id: Text) at "/class/{id}" in Shell {
  live theirs = await Server.overview.checklist_of(id)

  <Heading title={@theirs.learner} lead="Their checklist for {@theirs.course}.">
    <a class="button" href="/class">"Back to the class"</a>
  </Heading>
  <ChecklistView checklist={@theirs}>
    view buttons(progress) {
      if progress.is_requested { <span class="status primary">"Has asked"</span> }
    }
  </ChecklistView>
}
