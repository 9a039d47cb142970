// An observer narrows their queue to one skill.
import test_tabs { BrowserTab, css }
import server/scenarios { becomes_true, wait }
import ./requests
import ./testing/accounts { joined }
import ./testing/fit { expect_in_view, expect_to_fit }
import ./testing/lab { Lab }
import ./testing/scenes { play }
import ./testing/screens { choose_skill, fill_in, open_skills, pick_observer, press_send, rows_on }
import ./testing/steps { ask, hold, new_skill }

with scenarios, test_tabs

fn counts(tab: BrowserTab) -> List<Text> {
  open_skills(tab)
  shown = tab.texts(css("[role=option]"))
  tab.press("escape")
  shown
}

test "on a phone, an assistant stays at one skill while they take and record" {
  set_time_limit(3m)
  play(() => {
    Lab { splices, ann, bo, .. } = Lab()
    ask(joined("Max"), splices)
    tab = ann.open_tab("/queue")
    tab.resize(390, 844)
    expect counts(tab) == ["All skills 4", "Knots 2", "Splices 2"]
    expect_to_fit(tab)
    choose_skill(tab, "Splices")
    expect rows_on(tab) == ["Lea: Splices", "Max: Splices"]

    hold(bo, "Lea: Knots")
    expect becomes_true(5s, () => rows_on(tab) == ["Max: Splices"])
    expect counts(tab) == ["All skills 2", "Knots 1", "Splices 1"]
    wait(1s)
    tab.click("Watch Max: Splices")
    expect_to_fit(tab)
    fill_in(tab, "Pass", "It held.")
    tab.click("Record")
    expect tab.is_visible("Nobody is waiting for Splices") and rows_on(tab).is_empty()
    choose_skill(tab, "All")
    expect rows_on(tab) == ["Kim: Knots"] and counts(tab) == ["All skills 1", "Knots 1"]
  })
}

test "what an observer holds is shown at any skill, and their choice outlasts another screen" {
  play(() => {
    Lab { splices, ann, lea, .. } = Lab()
    hold(ann, "Kim: Knots")
    tab = ann.open_tab("/queue")
    choose_skill(tab, "Splices")
    tab.click("Recorded")
    tab.back()
    expect rows_on(tab) == ["Kim: Knots", "Lea: Splices"]
    expect counts(tab) == ["All skills 3", "Knots 2", "Splices 1"]

    lea.send(Server.requests.cancel(splices))
    expect becomes_true(5s, () => tab.is_visible("Nobody is waiting for Splices"))
    expect rows_on(tab) == ["Kim: Knots"]
  })
}

test "many long titles and a held request fit on a phone" {
  set_time_limit(3m)
  play(() => {
    Lab { ann, kim, .. } = Lab()
    for i in 0..8 { ask(kim, new_skill("{i}{"w".repeat(79)}")) }
    hold(ann, "Lea: Knots")
    tab = ann.open_tab("/queue")
    tab.resize(390, 844)
    choose_skill(tab, "7www")
    expect rows_on(tab) == ["Lea: Knots", "Kim: 7{"w".repeat(79)}"]
    expect_to_fit(tab, ["Record Lea: Knots", "Keep watching", "Hand back"])
    expect_to_fit(tab, [css(".stations > button .muted")])
    open_skills(tab)
    expect not tab.overflows_horizontally(css("[role=listbox]"))
    expect_to_fit(tab, [css("[role=listbox]")])
  })
}

test "with 30 skills waiting, an observer is sent on a phone and sees the request at once" {
  set_time_limit(5m)
  play(() => {
    Lab { ann, ida, kim, .. } = Lab()
    titles = List.filled_by(28, i => "Urinary catheter insertion {i + 10}")
    for title in titles { ask(kim, new_skill(title)) }
    office = ida.open_tab("/class")
    office.resize(390, 800)
    expect_to_fit(office)
    office.click("Send an observer to Lea: Splices")
    pick_observer(office, "ann@example.com")
    expect_to_fit(office)
    expect not office.overflows_horizontally(css("dialog"))
    press_send(office)
    expect_to_fit(office)

    tab = ann.open_tab("/queue")
    tab.resize(390, 800)
    expect rows_on(tab)[0] == "Lea: Splices" and tab.is_visible("Sent by Ida")
    for target in [css(".held"), "Record Lea: Splices", "Keep watching", "Hand back"] {
      expect_in_view(tab, target)
    }

    expect_to_fit(tab)
    expect counts(tab) == ["All skills 31", "Knots 2", "Splices 1"] + titles.map(it => "{it} 1")
    for title in titles {
      choose_skill(tab, title)
      expect rows_on(tab) == ["Lea: Splices", "Kim: {title}"]
      expect tab.texts(css(".stations > button")) == ["{title} 1"]
    }
  })
}
