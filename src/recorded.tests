import tasks
import test_tabs { css }
import server/scenarios { Call, wait }
import ./checklist
import ./people
import ./requests
import ./testing/accounts { assistant, change_role, id_of, invited, joined, signed_in }
import ./testing/lab { Lab }
import ./testing/scenes { play }
import ./testing/steps {
  answer, ask, held_by, new_skill, newest_id, queue_of, requested, spot_check, statuses, watch,
  withdraw_newest,
}

with scenarios

test "an observer sees just their own observations, and withdraws one" with test_tabs {
  play(() => {
    (knots, lea, ann) = (new_skill("Knots", 0), joined("Lea"), assistant("Ann"))
    watch(ann, lea, knots, :miss, "It slipped.")
    watch(ann, lea, knots, :pass, "It held.")
    watch(assistant("Bo"), lea, knots, :pass)
    tab = ann.open_tab("/recorded")
    tab.click("Withdraw the pass for Lea: Knots")
    tab.click("Withdraw")
    expect tab.texts(css("tbody tr > *")).join("|")
      == "Lea lea@example.com|Knots|Mar 1, 2027|Withdrawn pass|It held.||Lea lea@example.com|Knots|Mar 1, 2027|Miss|It slipped.|Withdraw"

    theirs = lea.open_tab("/checklist")
    expect theirs.texts(css(".given .signer")) == ["Bo"] and statuses(lea) == [:seen_once]
    theirs.click("Details of Knots")
    expect theirs.texts(css(".history .badge")) == ["Pass", "Withdrawn pass", "Miss"]
  })
}

test "nobody else can withdraw an observation, and its observer can only once" {
  play(() => {
    (lea, ann) = (joined("Lea"), assistant("Ann"))
    watch(ann, lea, new_skill("Knots"), :miss)
    withdrawing = Server.recorded.withdraw(newest_id(ann))
    for other in [lea, assistant("Bo"), signed_in("instructor")] {
      expect other.send(withdrawing) fails e and e.message == "That isn't one of your observations."
    }

    ann.send(withdrawing)
    expect ann.send(withdrawing) fails e and e.message.contains("already withdrawn")
  })
}

test "a slip that's withdrawn on the day puts the request back in its place" {
  play(() => {
    (knots, lea, ann) = (new_skill("Knots"), joined("Lea"), assistant("Ann"))
    watch(ann, lea, knots, each(:pass, :miss))
    wait(1m)
    joined("Kim").send(Server.requests.ask(knots, ""))
    withdraw_newest(ann)
    expect queue_of(ann) == ["Lea: Knots", "Kim: Knots"]
  })
}

test "a request is put back in its place even if its learner has since asked again and canceled" {
  play(() => {
    Lab { knots, ann, bo, lea, .. } = Lab()
    answer(ann, "Lea: Knots", :miss)
    ask(lea, knots)
    lea.send(Server.requests.cancel(knots))
    answer(bo, "Lea: Splices", :pass)
    withdraw_newest(ann)
    expect queue_of(ann) == ["Lea: Knots", "Kim: Knots"] and held_by(ann).is_empty()
    expect statuses(lea) == [:unstarted, :seen_once]
  })
}

test "a request doesn't come back on a later day, or once another observer has watched" {
  play(() => {
    (knots, lea, ann) = (new_skill("Knots"), joined("Lea"), assistant("Ann"))
    watch(ann, lea, knots, :miss)
    if each(true, false) { wait(24h) } else { watch(assistant("Bo"), lea, knots, :miss) }
    withdraw_newest(ann)
    expect requested(lea).is_empty()
  })
}

test "a request doesn't come back for someone who has been disabled" {
  play(() => {
    (lea, ann) = (invited("Lea"), assistant("Ann"))
    watch(ann, lea, new_skill("Knots"), :miss)
    signed_in("instructor").send(Server.people.set_disabled(id_of(lea), true))
    withdraw_newest(ann)
    expect queue_of(ann).is_empty()
  })
}

test "withdrawing a miss can confirm a skill, which ends its request" {
  play(() => {
    (knots, lea, bo) = (new_skill("Knots", 0), joined("Lea"), assistant("Bo"))
    watch(assistant("Ann"), lea, knots, :pass)
    watch(bo, lea, knots, :miss)
    watch(assistant("Cy"), lea, knots, :pass)
    lea.send(Server.requests.ask(knots, ""))
    withdraw_newest(bo)
    expect statuses(lea) == [:confirmed] and requested(lea).is_empty()
  })
}

test "a former observer's pass counts, and their list says why they can't withdraw it"
    with test_tabs {
  play(() => {
    (lea, ann) = (joined("Lea"), assistant("Ann"))
    watch(ann, lea, new_skill("Knots"), :pass, "It held.")
    change_role(id_of(ann), :learner)
    expect statuses(lea) == [:seen_once]
    expect queue_of(ann) fails e and e.kind is :forbidden

    tab = ann.open_tab("/")
    tab.click("Recorded")
    expect tab.texts(css("tbody tr > *")) == ["Lea", "Knots", "Mar 1, 2027", "Pass", "It held."]
    expect tab.has_text(css("hgroup"), "only assistants and instructors can withdraw")
    expect tab.received_text().contains("It held.") and not tab.received_text().contains("lea@")

    change_role(id_of(ann), :assistant)
    wait(1s)
    expect tab.is_visible("lea@example.com")
    for target in ["Withdraw the pass for Lea: Knots", "Withdraw"] { tab.click(target) }
    expect statuses(lea) == [:unstarted]
  })
}

test "a former observer can't undo a confirmation until they're an observer again" {
  play(() => {
    (knots, lea, ann) = (new_skill("Knots", 0), joined("Lea"), assistant("Ann"))
    for observer in [ann, assistant("Bo")] { watch(observer, lea, knots, :pass) }
    change_role(id_of(ann), :learner)
    expect withdraw_newest(ann) fails e and e.kind is :forbidden
    expect statuses(lea) == [:confirmed]

    change_role(id_of(ann), each(:assistant, :instructor))
    withdraw_newest(ann)
    progress = lea.send(Server.checklist.mine()).skills[0]
    expect progress.status == :seen_once and progress.first_pass?.observer == "Bo"
  })
}

test "a former observer's miss stands, and its request isn't put back" {
  play(() => {
    (lea, ann) = (joined("Lea"), assistant("Ann"))
    watch(ann, lea, new_skill("Knots", 0), :miss)
    change_role(id_of(ann), :learner)
    expect withdraw_newest(ann) fails e and e.kind is :forbidden
    history = lea.send(Server.checklist.mine()).skills[0].history
    expect history.map(it => (it.verdict, it.is_withdrawn)) == [(:miss, false)]
    expect requested(lea).is_empty()
  })
}

test "an instructor who is made an assistant can withdraw a spot check, and keeps its address"
    with test_tabs {
  play(() => {
    (_, kim, ida) = (new_skill("Knots", 0), invited("Kim"), invited("Ida", :instructor))
    spot_check(ida, id_of(kim), "Knots", :pass)
    change_role(id_of(ida), :assistant)
    tab = ida.open_tab("/recorded")
    expect tab.is_visible("kim@example.com")
    for target in ["Withdraw the pass for Kim: Knots", "Withdraw"] { tab.click(target) }
    expect statuses(kim) == [:unstarted]
    expect tab.is_visible("Withdrawn pass") and tab.is_visible("kim@example.com")
  })
}

test "a withdrawal that's on its way when its observer is demoted is refused" {
  play(() => {
    (lea, ann) = (joined("Lea"), assistant("Ann"))
    watch(ann, lea, new_skill("Knots"), :pass)
    withdrawing = ann.new_call(Server.recorded.withdraw(newest_id(ann)))
    demoting = signed_in("instructor").new_call(Server.people.set_role(id_of(ann), :learner))
    racing = [Call { ..withdrawing, send_duration: 2s }, Call { ..demoting, send_duration: 1s }]
    expect tasks.map_index(2, i => racing[i].send().status()) == [403, 200]
    expect statuses(lea) == [:seen_once]
  })
}

test "a withdrawn observation isn't given as the reason that a skill is unstarted" with test_tabs {
  play(() => {
    (lea, ann) = (joined("Lea"), assistant("Ann"))
    watch(ann, lea, new_skill("Knots"), each(:pass, :miss))
    withdraw_newest(ann)
    expect lea.open_tab("/checklist").texts(css(".skill p"))
      == ["A first showing counts on any day."]
  })
}
