// An observer narrows their queue to one skill.
import test_tabs { BrowserTab, css }
import server/scenarios { becomes_true, wait }
import ./account { joined, take_name }
import ./holds { Lab, ask, hold, rows_on }
import ./main { play }
import ./queue { fill_in }
import ./skills { new_skill }
import ./requests

with scenarios, test_tabs

fn counts(tab: BrowserTab) -> List<Text> { tab.texts(css("[role=tab]")) }

pub fn choose(tab: BrowserTab, title: Str) {
  wait(1s)
  tab.click(css("[role=tab]", showing: title))
}

fn expect_to_fit(tab: BrowserTab) { expect not tab.overflows_horizontally(css("html")) }

fn expect_in_reach(tab: BrowserTab, label: Str) {
  box = tab.bounding_box(label)
  expect box.x >= 0.0 and box.x + box.width <= 390.0
}

// This is case 8 of the ticket for holds.
test "on a phone, an assistant stays at one skill while they take and record" {
  set_time_limit(3m)
  play(() => {
    Lab { splices, ann, bo, .. } = Lab()
    ask(joined("Max"), splices)
    tab = ann.open_tab("/queue")
    tab.resize(390, 844)
    expect counts(tab) == ["All 4", "Knots 2", "Splices 2"]
    expect_to_fit(tab)
    choose(tab, "Splices")
    expect rows_on(tab) == ["Lea: Splices", "Max: Splices"]

    hold(bo, "Lea: Knots")
    expect becomes_true(5s, () => rows_on(tab) == ["Max: Splices"])
    expect counts(tab) == ["All 2", "Knots 1", "Splices 1"]
    wait(1s)
    tab.click("Watch Max: Splices")
    expect_to_fit(tab)
    fill_in(tab, "Pass", "It held.")
    tab.click("Record")
    expect tab.is_visible("Nobody is waiting for Splices") and rows_on(tab).is_empty()
    choose(tab, "All")
    expect rows_on(tab) == ["Kim: Knots"] and counts(tab) == ["All 1", "Knots 1"]
  })
}

test "what an observer holds is shown at any skill, and their choice outlasts another screen" {
  play(() => {
    Lab { splices, ann, lea, .. } = Lab()
    hold(ann, "Kim: Knots")
    tab = ann.open_tab("/queue")
    choose(tab, "Splices")
    tab.click("Recorded")
    tab.back()
    expect rows_on(tab) == ["Kim: Knots", "Lea: Splices"]
    expect counts(tab) == ["All 3", "Knots 2", "Splices 1"]

    lea.send(Server.requests.cancel(splices))
    expect becomes_true(5s, () => tab.is_visible("Nobody is waiting for Splices"))
    expect rows_on(tab) == ["Kim: Knots"]
  })
}

test "many long titles and a held request fit on a phone" {
  set_time_limit(3m)
  play(() => {
    Lab { ann, kim, .. } = Lab()
    for i in 0..8 { ask(kim, new_skill("{i}{"w".repeat(79)}")) }
    hold(ann, "Lea: Knots")
    tab = ann.open_tab("/queue")
    tab.resize(390, 844)
    choose(tab, "7www")
    expect rows_on(tab) == ["Lea: Knots", "Kim: 7{"w".repeat(79)}"]
    expect_to_fit(tab)
    expect not tab.overflows_horizontally(css("[role=tablist]"))
    for label in ["Record Lea: Knots", "Keep watching", "Hand back"] { expect_in_reach(tab, label) }
  })
}

test "a holder's long name fits on a phone, and pushes no button off it" {
  set_time_limit(3m)
  play(() => {
    Lab { ann, ida, lea, .. } = Lab()
    take_name(ann, "w".repeat(100))
    hold(ann, "Lea: Knots")
    for (client, address, label) in [
      (lea, "/checklist", "Cancel the request for Knots"),
      (ida, "/class", "Free Lea: Knots"),
    ] {
      tab = client.open_tab(address)
      tab.resize(390, 844)
      expect_to_fit(tab)
      expect_in_reach(tab, label)
    }
  })
}
