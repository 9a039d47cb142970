// The notice that a sent observer gets.
import test_tabs { css }
import server/scenarios { becomes_true, wait }
import ./account
import ./holds
import ./testing/accounts { change_role, id_of, invited, signed_in, take_name }
import ./testing/fit { expect_in_view }
import ./testing/lab { Lab }
import ./testing/scenes { play }
import ./testing/screens {
  choose_skill, expect_no_notice, expect_notice, fill_in, go_to_request, notices,
}
import ./testing/steps { answer, ask, held_by, hold, hold_id, new_skill, send_to, statuses }

with scenarios, test_tabs

test "far down a long queue, a sent observer gets a notice that leads to the request" {
  set_time_limit(5m)
  play(() => {
    Lab { ann, ida, kim, .. } = Lab()
    for i in 0..28 { ask(kim, new_skill("Skill {i}")) }
    tab = ann.open_tab("/queue")
    tab.resize(390, 800)
    tab.scroll_by(css("h1"), 0.0, 20_000.0)
    expect_in_view(tab, "Watch Kim: Skill 27")

    send_to(ida, ann, "Lea: Splices")
    expect_notice(tab, "Ida sent you to watch Lea: Splices")
    expect_in_view(tab, css(".toast"))
    expect tab.bounding_box(css(".held")).y < -2_000.0 and tab.count(css("dialog")) == 0
    wait(10m)
    expect_in_view(tab, css(".toast"))
    go_to_request(tab, "Lea: Splices")
    expect_in_view(tab, css(".held"))
  })
}

test "a notice goes with its hold or when it's dismissed, and nobody else gets one" {
  set_time_limit(2m)
  play(() => {
    (Lab { bo, cy, lea, kim, .. }, jo) = (Lab(), invited("Jo", :instructor))
    (tab, others) = (bo.open_tab("/recorded"), [cy, lea, kim, jo].map(it => it.open_tab("/")))
    send_to(jo, bo, "Kim: Knots")
    expect_notice(tab, "Jo sent you to watch Kim: Knots")
    for other in others { expect_no_notice(other) }
    jo.send(Server.holds.free(hold_id(bo)))
    expect_no_notice(tab)

    send_to(jo, bo, "Kim: Knots")
    expect_notice(tab, "Jo sent you to watch Kim: Knots")
    wait(1s)
    tab.click("Dismiss")
    expect tab.address() == "/recorded" and held_by(bo) == ["Kim: Knots until 9:30"]
    wait(1m)
    tab.click(css("nav a", showing: "Queue"))
    tab.click("Keep watching")
    take_name(kim, "Kimberly")
    expect_no_notice(tab)
    expect held_by(bo) == ["Kimberly: Knots until 9:31"]
    for other in others[..3] { expect not other.received_text().contains("\"Jo\"") }

    // The page may never see that there was no hold in between.
    jo.send(Server.holds.free(hold_id(bo)))
    send_to(jo, bo, "Kimberly: Knots")
    expect_notice(tab, "Jo sent you to watch Kimberly: Knots")
  })
}

test "a dismissed notice stays away when its sender is renamed, and a reload brings it back" {
  play(() => {
    Lab { ann, ida, .. } = Lab()
    tab = ann.open_tab("/recorded")
    send_to(ida, ann, "Kim: Knots")
    expect_notice(tab, "Ida sent you to watch Kim: Knots")
    wait(1s)
    tab.click("Dismiss")
    take_name(ida, "Ida B")
    expect_no_notice(tab)
    tab.reload()
    expect_notice(tab, "Ida B sent you to watch Kim: Knots")
    expect held_by(ann) == ["Kim: Knots until 9:30"]
  })
}

test "a notice follows its observer from screen to screen, and leads to the request from any" {
  set_time_limit(5m)
  play(() => {
    Lab { ann, ida, kim, .. } = Lab()
    tab = ann.open_tab("/queue")
    tab.resize(390, 800)
    choose_skill(tab, "Splices")
    send_to(ida, ann, "Kim: Knots")
    for screen in ["Recorded", "My checklist"] {
      tab.click(screen)
      expect_notice(tab, "Ida sent you to watch Kim: Knots")
    }

    take_name(kim, "Kimberly")
    ann.send(Server.holds.keep(hold_id(ann)))
    expect_notice(tab, "Ida sent you to watch Kimberly: Knots")
    go_to_request(tab, "Kimberly: Knots")
  })
}

test "a notice stays put through other changes and an outage" {
  set_time_limit(2m)
  play(() => {
    Lab { splices, ann, ida, kim, .. } = Lab()
    tab = ann.open_tab("/recorded")
    send_to(ida, ann, "Kim: Knots")
    expect_notice(tab, "Ida sent you to watch Kim: Knots")
    tab.focus("Go to the request")
    ask(kim, splices)
    wait(5s)
    tab.set_network(:offline)
    wait(2m)
    expect tab.is_focused("Go to the request")
    tab.set_network(:ok)
    wait(1m)
    expect tab.is_focused("Go to the request") and notices(tab).size == 1
  })
}

test "a notice goes however its hold ends" {
  set_time_limit(2m)
  play(() => {
    Lab { ann, ida, .. } = Lab()
    send_to(ida, ann, "Kim: Knots")
    tab = ann.open_tab("/checklist")
    expect_notice(tab, "Ida sent you to watch Kim: Knots")
    match each("hand back", "verdict", "demotion", "lapse") {
      "hand back" => ann.send(Server.holds.hand_back(hold_id(ann)))
      "verdict" => answer(ann, "Kim: Knots", :pass)
      "demotion" => change_role(id_of(ann), :learner)
      else => wait(30m)
    }

    expect_no_notice(tab)
  })
}

test "taking a request or sending oneself gives no notice, but a namesake's send does" {
  play(() => {
    (ida, jo) = (Lab().ida, invited("Jo", :instructor))
    take_name(jo, "Ida")
    tab = ida.open_tab("/class")
    if each(false, true) { hold(ida, "Kim: Knots") } else { send_to(ida, ida, "Kim: Knots") }
    expect_no_notice(tab)
    ida.send(Server.holds.hand_back(hold_id(ida)))
    send_to(jo, ida, "Kim: Knots")
    expect_notice(tab, "Ida sent you to watch Kim: Knots")
  })
}

test "a notice waits for an open form or question, and leaves it as it is" {
  play(() => {
    Lab { ann, ida, lea, .. } = Lab()
    tab = ann.open_tab("/queue")
    tab.click("Watch Lea: Knots")
    fill_in(tab, "Pass", "Quick hands.")
    ida.send(Server.holds.free(hold_id(ann)))
    send_to(ida, ann, "Kim: Knots")
    expect_no_notice(tab)
    tab.click("Record")
    expect statuses(lea) == [:seen_once, :unstarted]
    expect_notice(tab, "Ida sent you to watch Kim: Knots")

    tab.click("Recorded")
    tab.click("Withdraw the pass for Lea: Knots")
    expect_no_notice(tab)
    tab.click("Cancel")
    expect_notice(tab, "Ida sent you to watch Kim: Knots")
  })
}

test "of two toasts, only the notice is marked for its look" {
  play(() => {
    Lab { ann, ida, .. } = Lab()
    send_to(ida, ann, "Kim: Knots")
    tab = ann.open_tab("/account")
    expect_notice(tab, "Ida sent you to watch Kim: Knots")
    tab.type("Name", "Anna")
    tab.click("Change name")
    expect tab.count(css(".toast")) == 2
    marked = tab.texts(css(".toast:has(> .sent-notice)"))
    expect marked.size == 1 and marked[0].starts_with("Ida sent you")
  })
}

test "a skill's details aren't a form, so a notice shows over them" {
  set_time_limit(2m)
  play(() => {
    Lab { ann, ida, .. } = Lab()
    tab = ann.open_tab("/checklist")
    tab.resize(390, 800)
    tab.click("Details of Knots")
    send_to(ida, ann, "Kim: Knots")
    expect_notice(tab, "Ida sent you to watch Kim: Knots")
    go_to_request(tab, "Kim: Knots")
    expect tab.count(css("dialog")) == 0
  })
}

test "a notice isn't left on the screen once its observer's session has ended" {
  play(() => {
    Lab { ann, ida, .. } = Lab()
    tab = ann.open_tab("/recorded")
    send_to(ida, ann, "Kim: Knots")
    expect_notice(tab, "Ida sent you to watch Kim: Knots")
    tab.click("My checklist")  // A page that nobody has touched would just reload as a visitor's.
    signed_in("Ann").send(Server.account.change_password("a-password", "a-newer-password"))
    expect becomes_true(10s, () => tab.is_visible("Your session has ended."))
    expect tab.count(css(".toast")) == 0 and not tab.screen().contains("Ida")
  })
}
