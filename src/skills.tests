import test_tabs { BrowserTab, css }
import server/scenarios { TestClient }
import ./requests
import ./testing/accounts { assistant, joined, signed_in }
import ./testing/scenes { play }
import ./testing/steps { new_skill, queue_of, requested, statuses, watch, withdraw_newest }

with scenarios

fn titles(tab: BrowserTab) -> List<Text> { tab.texts(css(".skill-row h2")) }

test "a new course has no skills, and only an instructor opens their list" with test_tabs {
  play(() => {
    expect signed_in("instructor").open_tab("/skills").is_visible("No skills yet")
    expect joined("lea").send(Server.skills.list()) fails e and e.kind is :forbidden
  })
}

test "an instructor adds a skill and edits it" with test_tabs {
  play(() => {
    tab = signed_in("instructor").open_tab("/skills")
    tab.click("Add a skill")
    tab.type("Title", "Knots")
    tab.click("Add")
    expect titles(tab) == ["Knots"] and tab.is_visible("7-day gap")

    tab.click("Edit Knots")
    tab.type("What a pass looks like", "It holds.")
    tab.type("Days between the two passes", "0")
    tab.click("Save")
    expect tab.is_visible("It holds.") and tab.is_visible("No gap")
  })
}

test "a bad gap or a title that's taken is explained" with test_tabs {
  play(() => {
    _ = (new_skill("Knots"), new_skill("Splices"))
    tab = signed_in("instructor").open_tab("/skills")
    (opener, saver) = each(("Add a skill", "Add"), ("Edit Splices", "Save"))
    tab.click(opener)
    tab.type("Title", " knots")
    tab.type("Days between the two passes", each("-1", "366"))
    tab.click(saver)
    expect tab.is_visible("Choose a gap from 0 to 365 days.")
    tab.type("Days between the two passes", "365")
    tab.click(saver)
    expect tab.is_visible("There's already a skill with that title.")
  })
}

test "an edit from a form that's out of date doesn't undo a newer one" {
  play(() => {
    (ines, id, was) = (signed_in("instructor"), new_skill("Knots"), SkillDetails { title: "Knots" })
    _ = ines.send(Server.skills.update(id, Edit.of(was, SkillDetails {
      title: "Knots",
      gap_days: 3,
    })))

    renaming = Edit.of(was, SkillDetails { title: "Hitches" })
    expect ines.send(Server.skills.update(id, renaming)) fails e and e.code == "changed_elsewhere"
  })
}

test "skills stay in the order that they're put in" with test_tabs {
  play(() => {
    (_, splices, _) = (new_skill("Knots"), new_skill("Splices"), new_skill("Anchoring"))
    ines = signed_in("instructor")
    ines.send(Server.skills.move(splices, none))
    tab = ines.open_tab("/skills")
    expect titles(tab) == ["Knots", "Anchoring", "Splices"]

    tab.press_in("Move Splices", "space")
    for key in ["up", "up", "space"] { tab.press(key) }
    _ = new_skill("Rowing")
    tab.reload()
    expect titles(tab) == ["Splices", "Knots", "Anchoring", "Rowing"]
  })
}

fn listed_ids(instructor: TestClient) -> List<Text> {
  instructor.send(Server.skills.list()).map(it => it.id)
}

test "a skill that's dropped above one which has just been retired lands there" {
  play(() => {
    (knots, rowing, splices) = (new_skill("Knots"), new_skill("Rowing"), new_skill("Splices"))
    ines = signed_in("instructor")
    ines.send(Server.skills.set_retired(knots, true))
    ines.send(Server.skills.move(splices, knots))
    expect listed_ids(ines) == [splices, rowing]
    expect ines.send(Server.skills.move(splices, "unknown")) fails e and e.kind is :not_found
  })
}

type Which = Int where 0 <= it <= 3
type Rearrangement = move(Which, before: Which?) | set_retired(Which, Bool)

test "a skill keeps its place among the others until it's moved" (steps: [Rearrangement; 12]) {
  play(() => {
    (ids, ines) = (List.filled_by(4, i => new_skill("Skill {i}")), signed_in("instructor"))
    var order: List<Which> = [0, 1, 2, 3], are_retired = [false; 4]
    for step in steps {
      match step {
        :move(moved, before) => {
          ines.send(Server.skills.move(ids[moved], before.map(it => copy ids[it])))
          if before != moved {
            order.retain(it => it != moved)
            order.insert(order.find_where(it => before == it) else order.size, moved)
          }
        }
        :set_retired(which, is_retired) => {
          ines.send(Server.skills.set_retired(ids[which], is_retired))
          are_retired[which] = is_retired
        }
      }

      expect listed_ids(ines) == order.filter(it => not are_retired[it]).map(it => ids[it])
    }
  })
}

test "a new gap applies to recorded passes, and the form says so first" with test_tabs {
  play(() => {
    (knots, lea, ann) = (new_skill("Knots", 0), joined("Lea"), assistant("Ann"))
    for learner in [lea, joined("Kim")] { watch(ann, learner, knots, :pass) }
    watch(assistant("Bo"), lea, knots, :pass)
    tab = signed_in("instructor").open_tab("/skills")
    tab.click("Edit Knots")
    tab.type("Days between the two passes", "1")
    expect tab.is_visible("With this gap, 1 person would no longer be confirmed.")
    tab.click("Save")
    expect statuses(lea) == [:seen_once]

    lea.send(Server.requests.ask(knots, ""))
    tab.click("Edit Knots")
    tab.type("Days between the two passes", "5")
    expect tab.is_visible("This gap changes nobody's status.")
    tab.type("Days between the two passes", "0")
    expect tab.is_visible("With this gap, 1 person would become confirmed.")
    tab.click("Save")
    expect statuses(lea) == [:confirmed] and requested(lea).is_empty()
  })
}

test "a retired skill leaves the checklists and queues, and comes back with its passes"
    with test_tabs {
  play(() => {
    (knots, lea, ann) = (new_skill("Knots", 0), joined("Lea"), assistant("Ann"))
    for learner in [lea, joined("Kim")] { watch(ann, learner, knots, :pass) }
    lea.send(Server.requests.ask(knots, ""))
    tab = signed_in("instructor").open_tab("/skills")
    tab.click("Retire Knots")
    tab.click("Retire")
    bo = assistant("Bo")
    expect titles(tab).is_empty() and statuses(lea).is_empty() and queue_of(bo).is_empty()
    expect lea.send(Server.requests.ask(knots, "")) fails e
      and e.message == "That skill has been retired."
    expect new_skill("Knots") fails e and e.message.contains("You can restore it.")
    withdraw_newest(ann)
    expect queue_of(bo).is_empty()

    tab.click("Restore Knots")
    expect titles(tab) == ["Knots"] and statuses(lea) == [:seen_once]
  })
}
