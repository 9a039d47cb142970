import test_tabs
import server/scenarios
import ./requests
import ./skills
import ./testing/accounts { assistant, id_of, invited, signed_in }
import ./testing/scenes { play }
import ./testing/screens { fill_in }
import ./testing/steps {
  new_skill, requested, spot_check, spot_checking, statuses, watch, withdraw_newest,
}

with scenarios

test "a missed spot check undoes a confirmed skill, unless it's withdrawn" with test_tabs {
  play(() => {
    (knots, lea, instructor) = (new_skill("Knots", 0), invited("Lea"), signed_in("instructor"))
    for name in ["Ann", "Bo"] { watch(assistant(name), lea, knots, :pass) }
    tab = instructor.open_tab("/class/{id_of(lea)}")
    tab.click("Spot check Knots")
    fill_in(tab, "Miss", "It slipped.")
    tab.click("Record")
    expect tab.is_visible("0 of 1 confirmed") and statuses(lea) == [:unstarted]
    withdraw_newest(instructor)
    expect statuses(lea) == [:confirmed] and requested(lea).is_empty()
  })
}

test "a spot check only answers a request that's in the instructor's queue" {
  play(() => {
    (knots, lea) = (new_skill("Knots", 0), invited("Lea"))
    for requests_left in [0, 1] {
      lea.send(Server.requests.ask(knots, ""))
      spot_check(signed_in("instructor"), id_of(lea), "Knots", :pass)
      expect statuses(lea) == [:seen_once] and requested(lea).size == requests_left
    }
  })
}

test "a spot check from a screen that's out of date is refused" {
  play(() => {
    (knots, lea) = (new_skill("Knots"), invited("Lea"))
    stale = spot_checking(id_of(lea), "Knots", :miss)
    watch(assistant("Ann"), lea, knots, :pass)
    expect signed_in("instructor").send(stale) fails e and e.code == "changed_elsewhere"
  })
}

test "a verdict or a withdrawal that leaves the status alone still outdates a screen"
    with test_tabs {
  play(() => {
    (knots, lea, ann) = (new_skill("Knots"), invited("Lea"), assistant("Ann"))
    for observer in [ann, assistant("Bo")] { watch(observer, lea, knots, :miss) }
    stale = spot_checking(id_of(lea), "Knots", :pass)
    if each(true, false) { withdraw_newest(ann) } else { watch(ann, lea, knots, :miss) }
    expect signed_in("instructor").send(stale) fails e and e.code == "changed_elsewhere"

    tab = signed_in("instructor").open_tab("/class/{id_of(lea)}")
    tab.click("Spot check Knots")
    fill_in(tab, "Pass", "It held.")
    tab.click("Record")
    expect statuses(lea) == [:seen_once]
  })
}

test "an instructor can't spot check themselves, and an assistant can't spot check anyone"
    with test_tabs {
  play(() => {
    (_, instructor) = (new_skill("Knots"), signed_in("instructor"))
    id = id_of(instructor)
    expect not instructor.open_tab("/class/{id}").is_visible("Spot check Knots")
    passing = spot_checking(id, "Knots", :pass)
    expect instructor.send(passing) fails e and e.message.contains("of yourself")
    expect assistant("Ann").send(passing) fails e and e.kind is :forbidden
  })
}

test "a retired skill can't be spot checked" {
  play(() => {
    (knots, lea) = (new_skill("Knots"), invited("Lea"))
    passing = spot_checking(id_of(lea), "Knots", :pass)
    signed_in("instructor").send(Server.skills.set_retired(knots, true))
    expect signed_in("instructor").send(passing) fails e
      and e.message == "That skill has been retired."
  })
}

// The server refuses a call of over 2 MB, and nothing limits a history.
test "a spot check's call doesn't grow with the skill's history" {
  play(() => {
    (knots, lea, ann) = (new_skill("Knots"), invited("Lea"), assistant("Ann"))
    for _ in 0..20 { watch(ann, lea, knots, :miss, "x".repeat(280)) }
    passing = spot_checking(id_of(lea), "Knots", :pass)
    call = signed_in("instructor").new_call(passing)
    expect call.body.size < 400
    expect call.send().status() == 200 and statuses(lea) == [:seen_once]
  })
}
