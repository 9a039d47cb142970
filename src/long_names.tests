// No name or address may hide a status or a button, on a screen 390 pixels wide or more.
import test_tabs { BoundingBox, BrowserTab, css }
import server/scenarios { wait }
import ./account { take_name }
import ./holds { Lab, ask }
import ./main { play }
import ./people { invited_at }
import ./skills { new_skill }

with scenarios, test_tabs

fn right_of(box: BoundingBox) -> F64 { box.x + box.width }

fn is_between(box: BoundingBox, left: F64, right: F64) -> Bool {
  box.x >= left - 0.5 and right_of(box) <= right + 0.5
}

// Scrolls the class table from end to end, and returns how many statuses came fully into view
// beside their learner's whole name.
fn statuses_in_reach(tab: BrowserTab) -> Int {
  (table, name_cells) = (css(".class-table"), ".class-table tbody tr > :first-child")
  frame = tab.bounding_box(table)
  var seen = Set<Int>()
  for _ in 0..12 {
    names = tab.bounding_boxes(css(name_cells))
    expect names.all(it => is_between(it, frame.x, right_of(frame)))
    for at, status in tab.bounding_boxes(css(".class-table tbody .rings")) {
      if is_between(status, right_of(names[0]), right_of(frame)) { seen.add(at) }
    }

    tab.scroll_by(table, 80.0, 0.0)
  }

  expect not tab.overflows_horizontally(css(name_cells))
  seen.size
}

// A click would scroll a table sideways to its button, so this first checks that there's no need.
fn press(tab: BrowserTab, label: Str) {
  wait(1s)
  expect not tab.overflows_horizontally(css("html"))
  expect is_between(tab.bounding_box(label), 0.0, tab.bounding_box(css("html")).width)
  tab.click(label)
}

// This is case 4 of the ticket about dodging a miss.
test "with long names and a long address, every status can be seen and every button pressed" {
  set_time_limit(5m)
  width = each(390, 1280)
  play(() => {
    Lab { ann, ida, lea, kim, .. } = Lab()
    for i in 0..6 { _ = new_skill("Skill {i}") }
    (maria, ws) = ("María Fernanda de los Ángeles Rodríguez-Villanueva", "W".repeat(100))
    address = "alexandria.konstantinopoulou-featherstonehaugh@students.nursing.example.com"
    take_name(kim, maria)
    take_name(lea, ws)
    _ = invited_at(address, "Alexandria")
    requests = ["{ws}: Knots", "{ws}: Splices", "{maria}: Knots"]

    office = ida.open_tab("/class")
    office.resize(width, 800)
    expect statuses_in_reach(office) == 24
    expect office.texts(css(".class-table tbody a")) == ["Alexandria", maria, ws]
    for request in requests {
      press(office, "Send an observer to {request}")
      press(office, "Cancel")
    }

    office.visit("/people")
    tab = ann.open_tab("/queue")
    tab.resize(width, 800)
    for request in requests {
      for label in ["Watch {request}", "Close", "Hand back"] { press(tab, label) }
    }

    for email in [address, "kim@example.com", "lea@example.com"] {
      for label in ["Change {email}", "Make assistant"] { press(office, label) }
    }

    expect office.count(css("tbody .badge", text: "learner")) == 0
  })
}
