// Tells an observer that they've been sent to a request, wherever they are in the app.
import router
import widgets/toasts
import ../../src/queue { Waiting }

// These are ids of holds. They're outside the view, so that only a reload forgets them.
var acknowledged: Text? = none
pub var going_to: Text? = none

// The queue calls this once it has brought that request into view.
pub fn arrive() { @going_to = none }

data Notice { hold_id: Text, text: Text }

// A toast would cover their buttons, and leaving by it would lose what's typed.
const forms = "dialog form, dialog.confirm"

// It draws nothing itself. A toast goes when its task stops, and so when its hold ends.
pub view SentNotice(listed: List<Waiting>) {
  live notice = notice_for(listed)
  var is_form_open = false

  task follow_forms {
    run while @notice is not none

    loop {
      @is_form_open = not Window.find(forms, "open").is_empty()
      await Window.wait_for_match(forms)
    }
  }

  task tell {
    // Once the session has ended, someone else may have the device.
    run while not @is_form_open and not Server.session_ended
    restart on @notice

    Notice { hold_id, text } = copy @notice else return
    if @acknowledged == hold_id { return }
    is_going = await toasts.show_with_button(text, "Go to the request", duration: 0s)
    @acknowledged = hold_id
    if is_going {
      @going_to = hold_id
      router.push("/queue")
    }
  }
}

// What an observer holds is first in their queue.
fn notice_for(listed: [Waiting]) -> Notice? {
  waiting = try listed.first()
  hold = try waiting.hold
  if not hold.is_sent_by_another { return none }
  text = "{try hold.sent_by} sent you to watch {waiting.learner}: {waiting.skill.title}."
  Notice { hold_id: hold.id, text }
}
