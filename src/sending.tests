// Sending an observer to a request, and who is told of that.
import tasks
import test_tabs { BrowserTab, css }
import server/scenarios { TestClient, becomes_true, kill, start, wait }
import ./checklist
import ./holds
import ./overview
import ./people
import ./queue
import ./recorded
import ./requests
import ./testing/accounts { assistant, id_of, invited, leave_invited, take_name }
import ./testing/lab { Lab, all_three }
import ./testing/scenes { play }
import ./testing/screens {
  card_statuses, choose_skill, fill_in, pick_observer, press_send, rows_on, texts_of, watchers,
}
import ./testing/steps {
  answer, answering, ask, backlog, held_by, history_size, hold, hold_id, listed, queue_of, row_of,
  send_to, sending_to, statuses, taking, watch, withdraw_newest,
}

with scenarios

// The holder's queue and the instructors' list have to agree on it.
fn sender_of(holder: TestClient, request: Str) -> Text? {
  sent_by = row_of(holder, request).hold?.sent_by
  expect listed(request).hold?.sent_by == sent_by
  sent_by
}

fn hold_count() -> Int { backlog().count(it => it.hold?.is_this_request == true) }

// Returns the reason that's given, having checked that nothing changed.
fn refusal_of(sender: TestClient, call: calls.ExportCall<()>) -> Text {
  before = backlog()
  sender.send(call) catch e {
    expect backlog() == before
    return e.message
  }

  panic("it was accepted")
}

test "a sent hold is handed back or freed as usual, and an instructor can send themselves" {
  play(() => {
    (lab, jo) = (Lab(), invited("Jo", :instructor))
    Lab { cy, ida, lea, .. } = lab
    send_to(ida, cy, "Lea: Knots")
    expect held_by(cy) == ["Lea: Knots until 9:30"] and queue_of(jo) == ["Kim: Knots"]
    cy.send(Server.holds.hand_back(hold_id(cy)))
    for observer in lab.observers() + [jo] { expect queue_of(observer) == all_three }
    expect history_size(lea) == 0

    send_to(ida, jo, "Lea: Knots")
    ida.send(Server.holds.free(hold_id(jo)))
    expect hold_count() == 0
    send_to(ida, ida, "Kim: Knots")
    expect held_by(ida) == ["Kim: Knots until 9:30"] and sender_of(ida, "Kim: Knots") == "Ida"
  })
}

test "an assistant or a learner sends nobody" {
  play(() => {
    Lab { ann, bo, kim, .. } = Lab()
    for (sender, observer) in [(ann, bo), (kim, ann), (ann, ann)] {
      expect send_to(sender, observer, "Kim: Knots") fails e and e.kind is :forbidden
    }

    expect hold_count() == 0
  })
}

test "a send is only for the request that was shown, which a withdrawal may put back" {
  play(() => {
    Lab { knots, ann, bo, ida, kim, .. } = Lab()
    (late, ended) = (sending_to(id_of(ann), listed("Kim: Knots")), "That request has ended.")
    answer(bo, "Kim: Knots", :miss)
    expect refusal_of(ida, late).starts_with(ended)
    withdraw_newest(bo)
    ida.send(late)

    ann.send(Server.holds.hand_back(hold_id(ann)))
    kim.send(Server.requests.cancel(knots))
    ask(kim, knots)
    expect refusal_of(ida, late).starts_with(ended) and hold_count() == 0
  })
}

test "a send takes no learner from their holder, and gives nobody a second hold" {
  play(() => {
    Lab { ann, bo, ida, .. } = Lab()
    hold(ann, "Lea: Knots")
    wait(5m)
    for observer in [ann, bo] {
      for request in ["Lea: Knots", "Lea: Splices"] {
        expect refusal_of(ida, sending_to(id_of(observer), listed(request)))
          == "Ann is already watching this learner. Wait, or free their hold."
      }
    }

    expect refusal_of(ida, sending_to(id_of(ann), listed("Kim: Knots")))
      == "Ann can't be sent. They already hold a request."
    wait(25m)
    send_to(ida, ann, "Kim: Knots")
    send_to(ida, bo, "Lea: Splices")
  })
}

test "nobody is sent to their own request, or to one that they couldn't advance today" {
  play(() => {
    Lab { knots, splices, ann, bo, ida, lea, .. } = Lab()
    ask(ann, knots)
    expect refusal_of(ida, sending_to(id_of(ann), listed("Ann: Knots")))
      == "Ann can't be sent. It's their own request."

    for request in ["Lea: Knots", "Lea: Splices"] { answer(ann, request, :pass) }
    for skill_id in [knots, splices] { ask(lea, skill_id) }
    expect refusal_of(ida, sending_to(id_of(ann), listed("Lea: Knots")))
      == "Ann can't be sent. Their pass wouldn't move this skill on today."
    wait(6 * 24h)
    expect refusal_of(ida, sending_to(id_of(bo), listed("Lea: Splices")))
      == "Bo can't be sent. Their pass wouldn't move this skill on today."
    wait(24h)
    send_to(ida, bo, "Lea: Splices")
  })
}

test "a learner isn't sent, and nor is anyone who can't sign in" {
  play(() => {
    Lab { bo, ida, lea, .. } = Lab()
    bo_id = id_of(bo)
    ida.send(Server.people.set_disabled(bo_id, true))
    for id in [id_of(lea), bo_id, leave_invited("Di", :assistant), "nobody"] {
      expect refusal_of(ida, sending_to(id, listed("Kim: Knots")))
        == "Only an assistant or an instructor who can sign in can be sent."
    }
  })
}

test "of a send and a rival for its learner or its observer, just one is accepted" {
  set_time_limit(2m)
  play(() => {
    (Lab { ann, bo, ida, .. }, jo) = (Lab(), invited("Jo", :instructor))
    rival = match each(0..4) {
      0 => jo.new_call(sending_to(id_of(bo), listed("Lea: Splices")))
      1 => jo.new_call(sending_to(id_of(ann), listed("Kim: Knots")))
      2 => bo.new_call(taking(row_of(bo, "Lea: Splices")))
      else => ann.new_call(taking(row_of(ann, "Kim: Knots")))
    }

    racing = [ida.new_call(sending_to(id_of(ann), listed("Lea: Knots"))), rival]
    replies = simulate(only: [], () => tasks.map_index(2, i => racing[i].send()))
    expect replies.count(it => it.status() == 200) == 1 and replies.all(it => it.status() < 500)
    expect hold_count() == 1
  })
}

test "a send races a verdict on its request, or its observer's demotion" {
  play(() => {
    Lab { ann, bo, ida, lea, .. } = Lab()
    (ann_id, is_demoted) = (id_of(ann), each(false, true))
    rival = if is_demoted {
      ida.new_call(Server.people.set_role(ann_id, :learner))
    } else {
      bo.new_call(answering(row_of(bo, "Lea: Knots")))
    }

    racing = [ida.new_call(sending_to(ann_id, listed("Lea: Knots"))), rival]
    replies = simulate(only: [], () => tasks.map_index(2, i => racing[i].send()))
    expect replies.all(it => it.status() < 500)
    expect hold_count() + history_size(lea) == if is_demoted { 0 } else { 1 }
  })
}

// ## Who is told

test "a sent observer's open queue has the request first, and only instructors are told too"
    with test_tabs {
  set_time_limit(2m)
  play(() => {
    (Lab { ann, bo, ida, lea, kim, .. }, jo) = (Lab(), invited("Jo", :instructor))
    wait(5m)
    (tab, office, card) =
      (ann.open_tab("/queue"), jo.open_tab("/class"), kim.open_tab("/checklist"))
    choose_skill(tab, "Splices")
    send_to(ida, ann, "Kim: Knots")
    expect becomes_true(3s, () => rows_on(tab) == ["Kim: Knots", "Lea: Splices"])
    expect texts_of(tab, ".held .status, .sent-by") == ["Yours until 9:35 AM", "Sent by Ida"]
    expect tab.count(css("dialog")) == 0 and queue_of(bo) == ["Lea: Knots", "Lea: Splices"]
    wait(2s)
    expect watchers(office)[2] == "Ann is watching, until 9:35 AM Sent by Ida Free"
    expect card_statuses(card) == ["Ann is watching"]
    for other in [kim, lea, bo] {
      replies = other.post_call(Server.queue.list()).body
        + other.post_call(Server.checklist.mine()).body
        + other.post_call(Server.recorded.mine()).body
        + other.post_call(Server.overview.backlog()).body
      for secret in ["Ida", "ida@", id_of(ida)] { expect not replies.contains(secret) }
    }

    expect not ann.post_call(Server.queue.list()).contains("ida@")
    tab.click("Record Kim: Knots")
    fill_in(tab, "Pass", "It held.")
    tab.click("Record")
    knots = kim.send(Server.checklist.mine()).skills[0]
    expect knots.status == :seen_once and knots.history.map(it => it.observer) == ["Ann"]
    expect hold_count() == 0
  })
}

test "who sent a hold lasts through Keep watching and a restart, and ends with it" {
  play(() => {
    lab = Lab()
    Lab { bo, ida, .. } = lab
    send_to(ida, bo, "Lea: Splices")
    wait(20m)
    hold(bo, "Lea: Splices")  // This is Watch, on a screen that's behind.
    bo.send(Server.holds.keep(hold_id(bo)))
    ends_at = Clock.now() + 30m
    kill()
    start([])
    wait(ends_at - 1s - Clock.now())
    expect held_by(bo) == ["Lea: Splices until 9:50"] and sender_of(bo, "Lea: Splices") == "Ida"
    wait(1s)
    for observer in lab.observers() { expect queue_of(observer) == all_three }
    expect held_by(bo).is_empty()

    wait(1m)
    hold(bo, "Lea: Splices")
    expect sender_of(bo, "Lea: Splices") is none
  })
}

test "a hold outlasts its sender's demotion or disabling, and they can send nobody else" {
  play(() => {
    (Lab { ann, bo, ida, .. }, jo) = (Lab(), invited("Jo", :instructor))
    (ida_id, another) = (id_of(ida), sending_to(id_of(bo), listed("Lea: Knots")))
    send_to(ida, ann, "Kim: Knots")
    is_disabled = each(false, true)
    jo.send(
      if is_disabled {
        Server.people.set_disabled(ida_id, true)
      } else {
        Server.people.set_role(ida_id, :learner)
      }
    )

    expect held_by(ann) == ["Kim: Knots until 9:30"] and sender_of(ann, "Kim: Knots") == "Ida"
    expect ida.post_call(another).status() == if is_disabled { 401 } else { 403 }
    ann.send(Server.holds.keep(hold_id(ann)))
    expect hold_count() == 1 and sender_of(ann, "Kim: Knots") == "Ida"
  })
}

test "a form that's open stays open when its observer is sent, and can still be recorded"
    with test_tabs {
  play(() => {
    Lab { ann, ida, lea, .. } = Lab()
    tab = ann.open_tab("/queue")
    tab.click("Watch Lea: Knots")
    fill_in(tab, "Pass", "Quick hands.")
    ida.send(Server.holds.free(hold_id(ann)))
    request = each("Kim: Knots", "Lea: Knots")
    send_to(ida, ann, request)
    expect becomes_true(3s, () => tab.count(css(".sent-by")) == 1)
    expect tab.has_text(css("dialog"), "You're watching Lea")
    expect tab.value("Note for the learner") == "Quick hands."
    tab.click("Record")
    expect statuses(lea) == [:seen_once, :unstarted]
    expect hold_count() == if request == "Kim: Knots" { 1 } else { 0 }
  })
}

// ## The instructor's screen

// Opens the choice of observer.
fn choosing_for(sender: TestClient, request: Str) -> BrowserTab {
  tab = sender.open_tab("/class")
  tab.click("Send an observer to {request}")
  tab
}

fn choices(tab: BrowserTab) -> List<Text> { tab.texts(css("dialog label")) }

test "observers who share a name are told apart by their addresses" with test_tabs {
  play(() => {
    Lab { ann, bo, ida, .. } = Lab()
    take_name(bo, "Ann")
    tab = choosing_for(ida, "Kim: Knots")
    expect tab.has_text(css("dialog"), "Kim (kim@example.com)")
    expect choices(tab) == [
      "Ann ann@example.com",
      "Ann bo@example.com",
      "Cy cy@example.com",
      "Ida ida@example.com",
      "Instructor instructor@example.com",
    ]

    pick_observer(tab, "bo@example.com")
    press_send(tab)
    expect held_by(bo) == ["Kim: Knots until 9:30"]
    expect queue_of(ann) == ["Lea: Knots", "Lea: Splices"] and tab.count(css("dialog")) == 0
    expect watchers(tab)[2] == "Ann is watching, until 9:30 AM Sent by Ida Free"
  })
}

test "a choice that's open stays open when its request ends, and its send is refused"
    with test_tabs {
  play(() => {
    Lab { knots, ann, ida, kim, .. } = Lab()
    tab = choosing_for(ida, "Kim: Knots")
    pick_observer(tab, "ann@example.com")
    kim.send(Server.requests.cancel(knots))
    expect becomes_true(3s, () => watchers(tab).size == 2)
    ask(kim, knots)
    expect becomes_true(3s, () => watchers(tab).size == 3)
    press_send(tab)
    expect tab.has_text(css("dialog"), "That request has ended.")
    expect hold_count() == 0 and queue_of(ann) == all_three

    tab.click("Cancel")
    wait(1s)
    tab.click("Send an observer to Kim: Knots")
    pick_observer(tab, "ann@example.com")
    press_send(tab)
    expect held_by(ann) == ["Kim: Knots until 9:30"]
  })
}

test "the choice says who can't be sent, and leaves out whoever can't sign in" with test_tabs {
  play(() => {
    Lab { knots, ann, bo, cy, ida, .. } = Lab()
    ida.send(Server.people.set_disabled(id_of(assistant("Ed")), true))
    _ = leave_invited("Di", :assistant)
    ask(ann, knots)
    answer(bo, "Ann: Knots", :pass)
    ask(ann, knots)
    hold(cy, "Kim: Knots")
    tab = choosing_for(ida, "Ann: Knots")
    expect choices(tab) == [
      "Ann ann@example.com It's their own request.",
      "Bo bo@example.com Their pass wouldn't move this skill on today.",
      "Cy cy@example.com They already hold a request.",
      "Ida ida@example.com",
      "Instructor instructor@example.com",
    ]

    expect tab.texts(css("label:has(:disabled) .person > :first-child")) == ["Ann", "Bo", "Cy"]
    cy.send(Server.holds.hand_back(hold_id(cy)))
    expect becomes_true(3s, () => choices(tab)[2] == "Cy cy@example.com")
  })
}

// Returns the reason under each observer who is grayed out.
fn grayed_out(tab: BrowserTab) -> List<Text> { tab.texts(css("label:has(:disabled) small")) }

test "an open choice grays out everyone while its learner is held, or once its request has ended"
    with test_tabs {
  play(() => {
    Lab { knots, bo, ida, lea, .. } = Lab()
    tab = choosing_for(ida, "Lea: Knots")
    everyone = choices(tab)
    hold(bo, "Lea: Splices")
    wait(3s)
    expect grayed_out(tab) == List<Text>.filled(5, "Bo is watching Lea.")
    bo.send(Server.holds.hand_back(hold_id(bo)))
    wait(3s)
    expect choices(tab) == everyone and tab.count(css("dialog :disabled")) == 0

    lea.send(Server.requests.cancel(knots))
    if each(false, true) { ask(lea, knots) }
    wait(3s)
    expect grayed_out(tab) == List<Text>.filled(5, "This request has ended.")
    press_send(tab)
    expect hold_count() == 0 and tab.count(css("dialog")) == 1
  })
}

test "a send is refused with its reason if its observer has become busy since being chosen"
    with test_tabs {
  play(() => {
    Lab { ann, ida, .. } = Lab()
    tab = choosing_for(ida, "Kim: Knots")
    press_send(tab)
    expect tab.count(css("dialog .field-error")) == 1 and hold_count() == 0
    pick_observer(tab, "ann@example.com")
    hold(ann, "Lea: Knots")
    wait(3s)
    press_send(tab)
    expect tab.has_text(css("dialog"), "Ann can't be sent. They already hold a request.")
    expect held_by(ann) == ["Lea: Knots until 9:30"]
  })
}

test "a request has no Send button while its learner is held, or nobody could advance it"
    with test_tabs {
  play(() => {
    Lab { splices, ann, ida, kim, .. } = Lab()
    watch(ann, kim, splices, :pass)
    ask(kim, splices)
    hold(ann, "Lea: Knots")
    expect ida.open_tab("/class").texts(css(".backlog tbody tr > :nth-child(5)"))
      == ["", "", "Send", ""]
  })
}

test "a send is made once, whatever the network does" with test_tabs {
  play(() => {
    Lab { ann, ida, .. } = Lab()
    tab = choosing_for(ida, "Kim: Knots")
    pick_observer(tab, "ann@example.com")
    tab.set_network(each(:lost_request(1), :lost_reply(1)))
    press_send(tab)
    wait(45s)
    expect tab.count(css("dialog")) == 0 and held_by(ann) == ["Kim: Knots until 9:30"]
  })
}
