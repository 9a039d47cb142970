// No name or address may hide a status or a button, on a screen 390 pixels wide or more.
import test_tabs { BoundingBox, BrowserTab, css }
import server/scenarios { TestClient, wait }
import ./requests
import ./roles { Role }
import ./testing/accounts { assistant, id_of, invited_at, signed_in, take_name }
import ./testing/fit { expect_boxes_to_fit, expect_in_view, expect_to_fit, right_of }
import ./testing/lab { Lab }
import ./testing/scenes { play }
import ./testing/screens { expect_notice, fill_in, go_to_request, pick_observer, press_send }
import ./testing/steps { ask, hold, listed, new_skill, send_to, sending_to, statuses, watch }

with scenarios, test_tabs

const long_email = "alexandria.konstantinopoulou-featherstonehaugh@students.nursing.example.com"

// This allows half a pixel for rounding.
fn is_between(box: BoundingBox, left: F64, right: F64) -> Bool {
  box.x >= left - 0.5 and right_of(box) <= right + 0.5
}

// Scrolls the class table sideways, and returns how many statuses came fully into view
// beside their learner's whole name.
fn statuses_in_reach(tab: BrowserTab) -> Int {
  (table, name_cells) = (css(".class-table"), ".class-table tbody tr > :first-child")
  frame = tab.bounding_box(table)
  var seen = Set<Int>()
  for _ in 0..12 {
    names = tab.bounding_boxes(css(name_cells))
    expect names.all(it => is_between(it, frame.x, right_of(frame)))
    statuses = tab.bounding_boxes(css(".class-table tbody .rings"))
    for at, status in statuses {
      if is_between(status, right_of(names[0]), right_of(frame)) { seen.add(at) }
    }

    if seen.size == statuses.size { break }
    tab.scroll_by(table, 80.0, 0.0)
  }

  expect not tab.overflows_horizontally(css(name_cells))
  seen.size
}

// A click would scroll a table sideways to its button, so this first checks that there's no need.
fn press(tab: BrowserTab, label: Str) {
  wait(1s)
  expect_to_fit(tab, [label])
  tab.click(label)
}

test "with long names and a long address, every status can be seen and every button pressed" {
  set_time_limit(5m)
  width = each(390, 1280)
  play(() => {
    Lab { ann, ida, lea, kim, .. } = Lab()
    for i in 0..6 { _ = new_skill("Skill {i}") }
    (maria, ws) = ("María Fernanda de los Ángeles Rodríguez-Villanueva", "W".repeat(100))
    take_name(kim, maria)
    take_name(lea, ws)
    _ = invited_at(long_email, "Alexandria")
    requests = ["{ws}: Knots", "{ws}: Splices", "{maria}: Knots"]

    office = ida.open_tab("/class")
    office.resize(width, 800)
    expect statuses_in_reach(office) == 24
    expect office.texts(css(".class-table tbody a")) == ["Alexandria", maria, ws]
    for request in requests {
      press(office, "Send an observer to {request}")
      press(office, "Cancel")
    }

    office.visit("/people")
    tab = ann.open_tab("/queue")
    tab.resize(width, 800)
    for request in requests {
      for label in ["Watch {request}", "Close", "Hand back"] { press(tab, label) }
    }

    for email in [long_email, "kim@example.com", "lea@example.com"] {
      for label in ["Change {email}", "Make assistant"] { press(office, label) }
    }

    expect office.count(css("tbody .badge", text: "learner")) == 0
  })
}

// ## On a phone

// `selector` finds the element that shows the address.
fn expect_address_in_full(tab: BrowserTab, selector: Str, button: Str) {
  address = css(selector, showing: long_email)
  expect not tab.overflows_horizontally(address)
  expect_to_fit(tab, [address, button])
}

// A table's rows are cards on an upright phone, but not on one that's held sideways.
test "a long address can be read in full on a phone, and pushes no button off it" {
  set_time_limit(3m)
  (width, height) = each((390, 844), (844, 390))
  play(() => {
    learner = invited_at(long_email, "Alexandria")
    learner.send(Server.requests.ask(new_skill("Knots", 0), ""))
    office = signed_in("instructor").open_tab("/class")
    office.resize(width, height)
    expect_address_in_full(office, ".backlog .email", "Download CSV")
    office.click(css("a", text: "Alexandria"))
    expect_address_in_full(office, "hgroup p", "Back to the class")
    office.click("Spot check Knots")
    expect_address_in_full(office, "dialog p", "Record")

    tab = assistant("Ann").open_tab("/queue")
    tab.resize(width, height)
    expect_address_in_full(tab, ".queue .email", "Watch Alexandria: Knots")
    tab.click("Watch Alexandria: Knots")
    expect_address_in_full(tab, "dialog p", "Record")
    fill_in(tab, "Pass", "It held.")
    tab.click("Record")
    expect statuses(learner) == [:seen_once]

    tab.visit("/recorded")
    expect_address_in_full(tab, "tbody .email", "Withdraw the pass for Alexandria: Knots")
    tab.click("Withdraw the pass for Alexandria: Knots")
    expect_address_in_full(tab, "dialog p", css("dialog button", text: "Withdraw"))
  })
}

test "a holder's long name fits on a phone, and pushes no button off it" {
  set_time_limit(3m)
  play(() => {
    Lab { ann, ida, lea, .. } = Lab()
    take_name(ann, "w".repeat(100))
    hold(ann, "Lea: Knots")
    for (client, address, label) in [
      (lea, "/checklist", "Details of Knots"),
      (lea, "/checklist", "Cancel the request for Splices"),
      (ida, "/class", "Free Lea: Knots"),
    ] {
      tab = client.open_tab(address)
      tab.resize(390, 844)
      expect_to_fit(tab, [label])
    }
  })
}

test "a sender's long name and an observer's long address fit on a phone" {
  set_time_limit(3m)
  play(() => {
    ida = Lab().ida
    email = "{"w".repeat(60)}@example.com"
    observer = invited_at(email, "w".repeat(100), :assistant)
    take_name(ida, "m".repeat(100))
    office = ida.open_tab("/class")
    office.resize(390, 800)
    office.click("Send an observer to Kim: Knots")
    pick_observer(office, email)
    expect not office.overflows_horizontally(css("dialog"))
    press_send(office)
    expect_to_fit(office, ["Free Kim: Knots"])

    tab = observer.open_tab("/queue")
    tab.resize(390, 800)
    for target in [css(".sent-by"), "Hand back"] { expect_in_view(tab, target) }
  })
}

test "with the longest names, a notice fits, covers nothing for good, and leads to the buttons" {
  set_time_limit(5m)
  play(() => {
    (Lab { ann, ida, kim, .. }, name, title) = (Lab(), "W".repeat(100), "W".repeat(80))
    ask(kim, new_skill(title))
    for person in [ida, kim] { take_name(person, name) }
    tab = ann.open_tab("/queue")
    tab.resize(390, 800)
    send_to(ida, ann, "{name}: {title}")
    expect_notice(tab, "{name} sent you to watch {name}: {title}")
    expect_in_view(tab, css(".toast"))
    tab.scroll_by(css("h1"), 0.0, 20_000.0)
    last = tab.bounding_box("Watch {name}: Knots")
    expect last.y + last.height <= tab.bounding_box(css(".toast")).y
    expect_in_view(tab, "Account menu")
    if each(false, true) { tab.click("Recorded") }
    go_to_request(tab, "{name}: {title}")
  })
}

// ## Every screen, with the widest names and addresses that are allowed

// These are a phone's, a desktop's, and those around which the layout changes.
const widths = [390, 767, 769, 844, 1024, 1280]

// Only the class table and the row of tabs may scroll sideways.
const controls = "button, a, .badge, .status, .ring, input"
const may_scroll = ".class-table *, [role=tab]"

// These could spill over their neighbors, or cut something short. A row's last cell is left out,
// since its button is meant to overhang it.
const boxes = [
  "html",
  "dialog",
  "header",
  "nav",
  ".card",
  ".stamp",
  ".toast",
  "tbody tr > :not(:last-child)",
  "div:has(> table):not(.class-table)",
]

fn expect_nothing_hidden(tab: BrowserTab) {
  for width in widths {
    tab.resize(width, 800)
    overflowing =
      boxes.filter(it => tab.is_visible(css(it)) and tab.overflows_horizontally(css(it)))
    expect (width, overflowing.join(",")) == (width, "")
    expect_boxes_to_fit(tab, tab.bounding_boxes(css(":is({controls}):not({may_scroll})")))
    if tab.address() == "/class" and tab.count(css("dialog")) == 0 {
      expect statuses_in_reach(tab) == tab.count(css(".class-table tbody .rings"))
      tab.scroll_by(css(".class-table"), -1000.0, 0.0)
    }
  }
}

// The name is 100 characters long, and the address 254.
fn widest(letter: Str, role: Role) -> TestClient {
  (name, label) = ("W".repeat(99) + letter, "w".repeat(61))
  invited_at("{"w".repeat(63)}{letter}@{label}.{label}.{label}.com", name, role)
}

test "no name or address hides a status or a button, on any screen or in any form" {
  set_time_limit(5m)
  play(() => {
    (knots, splices, w) = (new_skill("Knots", 0), new_skill("Splices", 0), "W".repeat(99))
    (ann, bo, ida) = (widest("a", :assistant), widest("b", :assistant), widest("i", :instructor))
    (lea, kim) = (widest("l", :learner), widest("k", :learner))
    watch(bo, lea, knots, :pass)
    watch(ann, kim, splices, :pass)
    for (learner, skill_id) in [(lea, knots), (lea, splices), (kim, knots)] {
      ask(learner, skill_id)
    }

    ida.send(sending_to(id_of(ann), listed("{w}l: Knots")))

    // Each screen is checked, and then again after each of these presses.
    screens: List<(TestClient, Text, List<Text>)> = [
      (lea, "/checklist", ["Details of Knots"]),
      (ann, "/queue", ["Watch {w}k: Knots", "Record {w}l: Knots"]),
      (bo, "/recorded", ["Withdraw the pass for {w}l: Knots"]),
      (ida, "/class", ["Send an observer to {w}k: Knots"]),
      (ida, "/class/{id_of(lea)}", ["Spot check Knots"]),
      (ida, "/people", []),
      (ida, "/account", ["Account menu"]),
    ]

    (client, address, labels) = screens[each(0..7)]
    tab = client.open_tab(address)
    expect_nothing_hidden(tab)
    for label in labels {
      wait(1s)
      tab.click(label)
      expect_nothing_hidden(tab)
    }
  })
}

test "a long name in a refusal or a toast hides no button" {
  set_time_limit(5m)
  play(() => {
    (Lab { ann, ida, lea, .. }, ws) = (Lab(), "W".repeat(100))
    for person in [ann, lea] { take_name(person, ws) }
    card = lea.open_tab("/checklist")
    card.set_network(:late_request(3s))
    card.click("Cancel the request for Knots")
    hold(ann, "{ws}: Knots")
    wait(5s)
    expect card.screen()
      .contains("{ws} is watching. To cancel, ask them to hand this request back.")
    expect_nothing_hidden(card)

    office = ida.open_tab("/class/{id_of(lea)}")
    office.click("Spot check Knots")
    fill_in(office, "Pass", "It held.")
    office.click("Record")
    expect office.has_text(css("dialog"), "{ws} is watching this learner.")
    expect_nothing_hidden(office)

    tab = ann.open_tab("/queue")
    tab.click("Record {ws}: Knots")
    fill_in(tab, "Pass", "It held.")
    tab.click("Record")
    expect tab.has_text(css(".toast"), "Recorded for {ws}.")
    expect_nothing_hidden(tab)
  })
}
