// No name or address may hide a status or a button, on a screen 390 pixels wide or more.
import test_tabs { BoundingBox, BrowserTab, css }
import server/scenarios { TestClient, wait }
import ./roles { Role }
import ./testing/accounts { id_of, invited_at, take_name }
import ./testing/lab { Lab }
import ./testing/scenes { play }
import ./testing/screens { fill_in }
import ./testing/steps { ask, hold, listed, new_skill, sending_to, watch }

with scenarios, test_tabs

fn right_of(box: BoundingBox) -> F64 { box.x + box.width }

fn is_between(box: BoundingBox, left: F64, right: F64) -> Bool {
  box.x >= left - 0.5 and right_of(box) <= right + 0.5
}

// Scrolls the class table sideways, and returns how many statuses came fully into view
// beside their learner's whole name.
fn statuses_in_reach(tab: BrowserTab) -> Int {
  (table, name_cells) = (css(".class-table"), ".class-table tbody tr > :first-child")
  frame = tab.bounding_box(table)
  var seen = Set<Int>()
  for _ in 0..12 {
    names = tab.bounding_boxes(css(name_cells))
    expect names.all(it => is_between(it, frame.x, right_of(frame)))
    statuses = tab.bounding_boxes(css(".class-table tbody .rings"))
    for at, status in statuses {
      if is_between(status, right_of(names[0]), right_of(frame)) { seen.add(at) }
    }

    if seen.size == statuses.size { break }
    tab.scroll_by(table, 80.0, 0.0)
  }

  expect not tab.overflows_horizontally(css(name_cells))
  seen.size
}

// A click would scroll a table sideways to its button, so this first checks that there's no need.
fn press(tab: BrowserTab, label: Str) {
  wait(1s)
  expect not tab.overflows_horizontally(css("html"))
  expect is_between(tab.bounding_box(label), 0.0, tab.bounding_box(css("html")).width)
  tab.click(label)
}

// This is case 4 of the ticket about dodging a miss.
test "with long names and a long address, every status can be seen and every button pressed" {
  set_time_limit(5m)
  width = each(390, 1280)
  play(() => {
    Lab { ann, ida, lea, kim, .. } = Lab()
    for i in 0..6 { _ = new_skill("Skill {i}") }
    (maria, ws) = ("María Fernanda de los Ángeles Rodríguez-Villanueva", "W".repeat(100))
    address = "alexandria.konstantinopoulou-featherstonehaugh@students.nursing.example.com"
    take_name(kim, maria)
    take_name(lea, ws)
    _ = invited_at(address, "Alexandria")
    requests = ["{ws}: Knots", "{ws}: Splices", "{maria}: Knots"]

    office = ida.open_tab("/class")
    office.resize(width, 800)
    expect statuses_in_reach(office) == 24
    expect office.texts(css(".class-table tbody a")) == ["Alexandria", maria, ws]
    for request in requests {
      press(office, "Send an observer to {request}")
      press(office, "Cancel")
    }

    office.visit("/people")
    tab = ann.open_tab("/queue")
    tab.resize(width, 800)
    for request in requests {
      for label in ["Watch {request}", "Close", "Hand back"] { press(tab, label) }
    }

    for email in [address, "kim@example.com", "lea@example.com"] {
      for label in ["Change {email}", "Make assistant"] { press(office, label) }
    }

    expect office.count(css("tbody .badge", text: "learner")) == 0
  })
}

// ## Every screen, with the widest names and addresses that are allowed

// These are a phone's, a desktop's, and those around which the layout changes.
const widths = [390, 767, 769, 844, 1024, 1280]

// Only the class table and the row of tabs may scroll sideways.
const controls = "button, a, .badge, .status, .ring, input"
const may_scroll = ".class-table *, [role=tab]"

// These could spill over their neighbors, or cut something short. A row's last cell is left out,
// since its button is meant to overhang it.
const boxes = [
  "html",
  "dialog",
  "header",
  "nav",
  ".card",
  ".stamp",
  ".toast",
  "tbody tr > :not(:last-child)",
  "div:has(> table):not(.class-table)",
]

fn expect_nothing_hidden(tab: BrowserTab) {
  for width in widths {
    tab.resize(width, 800)
    overflowing =
      boxes.filter(it => tab.is_visible(css(it)) and tab.overflows_horizontally(css(it)))
    expect (width, overflowing.join(",")) == (width, "")
    for box in tab.bounding_boxes(css(":is({controls}):not({may_scroll})")) {
      expect is_between(box, 0.0, F64(width))
    }

    if tab.address() == "/class" and tab.count(css("dialog")) == 0 {
      expect statuses_in_reach(tab) == tab.count(css(".class-table tbody .rings"))
      tab.scroll_by(css(".class-table"), -1000.0, 0.0)
    }
  }
}

// The name is 100 characters long, and the address 254.
fn widest(letter: Str, role: Role) -> TestClient {
  (name, label) = ("W".repeat(99) + letter, "w".repeat(61))
  invited_at("{"w".repeat(63)}{letter}@{label}.{label}.{label}.com", name, role)
}

test "no name or address hides a status or a button, on any screen or in any form" {
  set_time_limit(5m)
  play(() => {
    (knots, splices, w) = (new_skill("Knots", 0), new_skill("Splices", 0), "W".repeat(99))
    (ann, bo, ida) = (widest("a", :assistant), widest("b", :assistant), widest("i", :instructor))
    (lea, kim) = (widest("l", :learner), widest("k", :learner))
    watch(bo, lea, knots, :pass)
    watch(ann, kim, splices, :pass)
    for (learner, skill_id) in [(lea, knots), (lea, splices), (kim, knots)] {
      ask(learner, skill_id)
    }

    ida.send(sending_to(id_of(ann), listed("{w}l: Knots")))

    // Each screen is checked, and then again after each of these presses.
    screens: List<(TestClient, Text, List<Text>)> = [
      (lea, "/checklist", ["Details of Knots"]),
      (ann, "/queue", ["Watch {w}k: Knots", "Record {w}l: Knots"]),
      (bo, "/recorded", ["Withdraw the pass for {w}l: Knots"]),
      (ida, "/class", ["Send an observer to {w}k: Knots"]),
      (ida, "/class/{id_of(lea)}", ["Spot check Knots"]),
      (ida, "/people", []),
      (ida, "/account", ["Account menu"]),
    ]

    (client, address, labels) = screens[each(0..7)]
    tab = client.open_tab(address)
    expect_nothing_hidden(tab)
    for label in labels {
      wait(1s)
      tab.click(label)
      expect_nothing_hidden(tab)
    }
  })
}

test "a long name in a refusal or a toast hides no button" {
  set_time_limit(5m)
  play(() => {
    (Lab { ann, ida, lea, .. }, ws) = (Lab(), "W".repeat(100))
    for person in [ann, lea] { take_name(person, ws) }
    card = lea.open_tab("/checklist")
    card.set_network(:late_request(3s))
    card.click("Cancel the request for Knots")
    hold(ann, "{ws}: Knots")
    wait(5s)
    expect card.screen()
      .contains("{ws} is watching. To cancel, ask them to hand this request back.")
    expect_nothing_hidden(card)

    office = ida.open_tab("/class/{id_of(lea)}")
    office.click("Spot check Knots")
    fill_in(office, "Pass", "It held.")
    office.click("Record")
    expect office.has_text(css("dialog"), "{ws} is watching this learner.")
    expect_nothing_hidden(office)

    tab = ann.open_tab("/queue")
    tab.click("Record {ws}: Knots")
    fill_in(tab, "Pass", "It held.")
    tab.click("Record")
    expect tab.has_text(css(".toast"), "Recorded for {ws}.")
    expect_nothing_hidden(tab)
  })
}
