// Tells an observer that they've been sent to a request, wherever they are in the app. SentNotice
// shows a toast, NoticeMark gives that its look, and NoticeTarget is where its button leads.
import page
import router
import widgets/toasts
import ../../src/queue { Waiting }

// These are ids of holds. They're outside the views, so that only a reload forgets them.
var acknowledged: Text? = none
var going_to: Text? = none

data Notice { hold_id: Text, text: Text }

const button_label = "Go to the request"

// A toast would cover their buttons, and leaving by it would lose what's typed.
const forms = "dialog form, dialog.confirm"

// It draws nothing itself. A toast goes when its task stops, and so when its hold ends.
pub view SentNotice() {
  live listed = Server.queue.list()
  live notice = notice_for(@listed else [])
  var is_form_open = false

  task follow_forms {
    run while @notice is not none

    loop {
      @is_form_open = not Window.find(forms, "open").is_empty()
      await Window.wait_for_match(forms)
    }
  }

  task tell {
    // Once the session has ended, someone else may have the device.
    run while not @is_form_open and not Server.session_ended
    restart on @notice

    Notice { hold_id, text } = copy @notice else return
    if @acknowledged == hold_id { return }
    is_going = await toasts.show_with_button(text, button_label, duration: 0s)
    @acknowledged = hold_id
    if is_going {
      @going_to = hold_id
      router.push("/queue")
    }
  }
}

// What an observer holds is first in their queue.
fn notice_for(listed: [Waiting]) -> Notice? {
  waiting = try listed.first()
  hold = try waiting.hold
  if not hold.is_sent_by_another { return none }
  text = "{try hold.sent_by} sent you to watch {waiting.learner}: {waiting.skill.title}."
  Notice { hold_id: hold.id, text }
}

// A toast can't be given a class, so this goes in each one in place of an icon. It knows the
// notice by its button, and sent_notice.css styles only the toast that it marks.
pub view NoticeMark() {
  var id = page.uuid()
  var is_notice = false

  task recognize {
    // This starts before its toast is drawn, and is done before that is painted.
    buttons: Text = "#mark-{@id} ~ button"
    if Window.find(buttons, "").is_empty() { await Window.wait_for_match(buttons) }
    @is_notice = Window.find(buttons, "").any(((label, _)) => label == button_label)
  }

  <span id="mark-{@id}" class.sent-notice={@is_notice} hidden></span>
}

// This goes in a held request's row, and brings that into view if the notice's button led here.
// Long names can make a row taller than the window, and then its buttons matter most.
pub view NoticeTarget(hold_id: Str, row_id: Str, buttons_id: Str) {
  task come_into_view {
    run while @going_to == hold_id

    Window.focus(row_id)
    Window.scroll_into_view(row_id)
    Window.scroll_into_view(buttons_id)
    @going_to = none
  }
}
