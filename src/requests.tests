import tasks
import test_tabs { css }
import server/scenarios { becomes_true, wait }
import ./holds
import ./overview
import ./people
import ./testing/accounts { id_of, invited, joined, signed_in }
import ./testing/lab { Lab }
import ./testing/scenes { play }
import ./testing/screens { fill_in }
import ./testing/steps {
  answer, answering, ask, held_by, history_size, hold, hold_id, listed, new_skill, requested,
  row_of, sending_to, statuses, taking,
}

with scenarios

test "a learner asks to be watched, and then cancels" with test_tabs {
  play(() => {
    (_, _, lea) = (new_skill("Knots"), new_skill("Rowing"), joined("Lea"))
    tab = lea.open_tab("/checklist")
    tab.click("Ask to be watched for Rowing")
    expect tab.is_visible("Observers will see your name and email address.")
    tab.click("Ask")
    expect tab.is_visible("In the queue") and requested(lea) == ["Rowing"]
    tab.click("Cancel the request for Rowing")
    expect not tab.is_visible("In the queue") and requested(lea).is_empty()
  })
}

test "asking twice, asking for an unknown skill and canceling nothing are explained" {
  play(() => {
    (knots, lea) = (new_skill("Knots"), joined("Lea"))
    lea.send(Server.requests.ask(knots, ""))
    expect lea.send(Server.requests.ask(knots, "")) fails e and e.message.contains("already asked")
    expect lea.send(Server.requests.ask("other", "")) fails e
      and e.message == "There's no such skill."
    expect joined("Max").send(Server.requests.cancel(knots)) fails e
      and e.message.contains("answered or canceled")
    expect requested(lea) == ["Knots"]
  })
}

test "disabling someone cancels their requests, and nobody else's" {
  play(() => {
    (knots, lea, kim) = (new_skill("Knots"), invited("lea"), joined("Kim"))
    lea_id = id_of(lea)
    for learner in [lea, kim] { learner.send(Server.requests.ask(knots, "")) }
    for is_disabled in [true, false] {
      signed_in("instructor").send(Server.people.set_disabled(lea_id, is_disabled))
    }

    expect requested(signed_in("lea")).is_empty() and requested(kim) == ["Knots"]
  })
}

// ## A request that's held

test "a learner can't dodge a miss by canceling, but can cancel another request" with test_tabs {
  play(() => {
    Lab { knots, splices, ann, bo, lea, .. } = Lab()
    answer(ann, "Lea: Knots", :pass)
    ask(lea, knots)
    tab = lea.open_tab("/checklist")
    expect tab.is_visible("Cancel the request for Knots")
    hold(bo, "Lea: Knots")
    expect lea.send(Server.requests.cancel(knots)) fails e
      and e.message == "Bo is watching. To cancel, ask them to hand this request back."
    expect becomes_true(3s, () => not tab.is_visible("Cancel the request for Knots"))
    expect tab.texts(css(".skill > footer")) == [
      "Bo is watching To cancel, ask them to hand it back. Details",
      "In the queue Cancel Details",
    ]

    lea.send(Server.requests.cancel(splices))
    expect requested(lea) == ["Knots"] and held_by(bo) == ["Lea: Knots until 9:30"]
    answer(bo, "Lea: Knots", :miss)
    expect statuses(lea) == [:unstarted, :unstarted]
  })
}

test "a cancel is refused alike for a sent and a taken hold, and accepted once that has ended" {
  play(() => {
    Lab { knots, splices, ann, bo, cy, ida, lea, kim, .. } = Lab()
    jo = invited("Jo", :instructor)
    hold(bo, "Kim: Knots")
    if_taken = kim.post_call(Server.requests.cancel(knots))
    bo.send(Server.holds.hand_back(hold_id(bo)))

    ida.send(sending_to(id_of(bo), listed("Kim: Knots")))
    wait(30m - 1s)
    if_sent = kim.post_call(Server.requests.cancel(knots))
    expect 400 <= if_sent.status() < 500
    expect (if_sent.status(), if_sent.body) == (if_taken.status(), if_taken.body)
    wait(1s)
    kim.send(Server.requests.cancel(knots))

    hold(ann, "Lea: Knots")
    ann.send(Server.holds.hand_back(hold_id(ann)))
    lea.send(Server.requests.cancel(knots))
    hold(cy, "Lea: Splices")
    jo.send(Server.holds.free(hold_id(cy)))
    lea.send(Server.requests.cancel(splices))
    expect ida.send(Server.overview.backlog()).is_empty()
  })
}

test "of a cancel and a take or a send at the same moment, exactly one is accepted" {
  play(() => {
    Lab { knots, ann, ida, kim, .. } = Lab()
    rival = if each(false, true) {
      ida.new_call(sending_to(id_of(ann), listed("Kim: Knots")))
    } else {
      ann.new_call(taking(row_of(ann, "Kim: Knots")))
    }

    racing = [kim.new_call(Server.requests.cancel(knots)), rival]
    replies = simulate(only: [], () => tasks.map_index(2, i => racing[i].send()))
    expect replies.count(it => it.status() == 200) == 1 and replies.all(it => it.status() < 500)
    left = if replies[0].status() == 200 { 0 } else { 1 }
    expect requested(kim).size == left and held_by(ann).size == left
  })
}

test "disabling a learner ends even a request that's held" {
  play(() => {
    Lab { bo, ida, lea, .. } = Lab()
    hold(bo, "Lea: Knots")
    ida.send(Server.people.set_disabled(id_of(lea), true))
    expect ida.send(Server.overview.backlog()).map(it => it.learner) == ["Kim"]
    expect held_by(bo).is_empty()
  })
}

test "an instructor can't cancel their own request while it's held" {
  play(() => {
    Lab { knots, ann, ida, .. } = Lab()
    ask(ida, knots)
    hold(ann, "Ida: Knots")
    expect ida.send(Server.requests.cancel(knots)) fails e and e.message.contains("Ann is watching")
    expect ida.post_call(Server.people.set_disabled(id_of(ida), true)).status() == 403
    expect held_by(ann) == ["Ida: Knots until 9:30"]
  })
}

test "an instructor who is being watched can free that hold, and then cancel" {
  play(() => {
    Lab { knots, ann, ida, .. } = Lab()
    ask(ida, knots)
    hold(ann, "Ida: Knots")
    missing = answering(row_of(ann, "Ida: Knots"), :miss)
    expect ida.send(Server.requests.cancel(knots)) fails e and e.message.contains("Ann is watching")
    ida.send(Server.holds.free(hold_id(ann)))
    ida.send(Server.requests.cancel(knots))
    expect ann.send(missing) fails e and e.message.contains("isn't in your queue")
    expect history_size(ida) == 0
  })
}

test "a learner can cancel once a hold has lapsed, though the observer's form is still open"
    with test_tabs {
  set_time_limit(2m)
  play(() => {
    Lab { knots, ann, lea, .. } = Lab()
    tab = ann.open_tab("/queue")
    tab.click("Watch Lea: Knots")
    fill_in(tab, "Miss", "It slipped.")
    expect tab.has_text(css("dialog"), "lea@example.com")
    wait(31m)
    lea.send(Server.requests.cancel(knots))
    expect becomes_true(5s, () => tab.has_text(css("dialog"), "has just left your queue"))
    expect tab.value("Note for the learner") == "It slipped."
    expect not tab.has_text(css("dialog"), "lea@example.com")
    expect tab.is_disabled("Record") and history_size(lea) == 0
  })
}
