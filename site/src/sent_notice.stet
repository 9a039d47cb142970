// Tells an observer that they've been sent to a request, wherever they are in the app.
import router
import widgets/toasts
import ../../src/queue { Waiting }

// These are ids of holds. They're outside the view, so that only a reload forgets them.
var acknowledged: Text? = none
pub var going_to: Text? = none

// The queue calls this once it has brought that request into view.
pub fn arrive() { @going_to = none }

data Notice { hold_id: Text, text: Text }

// It draws nothing itself. A toast goes when its task stops, and so when its hold ends.
pub view SentNotice(listed: List<Waiting>) {
  live notice = notice_for(listed)

  task tell {
    // A toast would show above the form for signing in again, to whoever has the device.
    run while not Server.session_ended
    restart on @notice

    Notice { hold_id, text } = copy @notice else return
    if @acknowledged == hold_id { return }
    is_going = await toasts.show_with_button(text, "Go to the request", duration: 0s)
    @acknowledged = hold_id
    if is_going {
      @going_to = hold_id
      router.push("/queue")
    }
  }
}

// What an observer holds is first in their queue.
fn notice_for(listed: [Waiting]) -> Notice? {
  waiting = try listed.first()
  hold = try waiting.hold
  if not hold.is_sent_by_another { return none }
  text = "{try hold.sent_by} sent you to watch {waiting.learner}: {waiting.skill.title}."
  Notice { hold_id: hold.id, text }
}
