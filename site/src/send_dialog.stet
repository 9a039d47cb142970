// An instructor chooses whom to send to a request.
import widgets/dialog
import widgets/toasts
import ../../src/overview { OpenRequest }
import ../../src/sending { Candidate }
import ./wording { name_with_email }

pub view SendDialog(request: OpenRequest, on.close) {
  live candidates =
    Server.sending.candidates(request.learner_id, request.skill_id, request.asked_at)

  <dialog.AlertDialog aria-label="Send an observer" on.close={on.close()}>
    // allow(unchecked-edit): Nobody is chosen at first, and a send replaces no hold.
    <form
      data-never-store=""
      on.submit={
        await Server.sending.send(request.learner_id, request.skill_id, request.asked_at, form)
        toasts.show("Sent an observer to {request.learner}.", kind: :success)
        on.close()
      }
    >
      <hgroup>
        <h2>{request.skill}</h2>
        <p>"Who should watch {name_with_email(request.learner, request.email)}?"</p>
      </hgroup>
      <fieldset name="observer_id" aria-label="Observer">
        <div class="candidates">
          for candidate in @candidates else [] { <Choice candidate={candidate}/> }
        </div>
      </fieldset>
      <footer>
        <button type="button" on.click={on.close()}>"Cancel"</button>
        <button class="primary" disabled={@candidates is none}>"Send"</button>
      </footer>
    </form>
  </dialog.AlertDialog>
}

view Choice(candidate: Candidate) {
  <label>
    <input
      type="radio"
      name="observer_id"
      value={candidate.id}
      disabled={candidate.hindrance is not none}
      required
    />
    <span class="person">
      <span>{candidate.name}</span>
      <span class="email">{candidate.email}</span>
      if candidate.hindrance is some(reason) { <small>{reason}</small> }
    </span>
  </label>
}
