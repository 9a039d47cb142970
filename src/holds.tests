// Taking a request, and each way in which its hold ends.
import tasks
import test_tabs { css }
import server/scenarios { Reply, becomes_true, kill, move_clock, start, wait }
import ../share/inputs
import ./checklist
import ./people
import ./queue
import ./requests
import ./roles { Role }
import ./skills
import ./testing/accounts { assistant, change_role, id_of, invited, signed_in }
import ./testing/lab { Lab, all_three }
import ./testing/scenes { play }
import ./testing/screens { card_statuses, fill_in, rows_on, texts_of, watchers }
import ./testing/steps {
  answer, answering, ask, backlog, held_by, history_size, hold, hold_id, new_skill, queue_of,
  requested, row_of, set_gap, set_zone, spot_check, statuses, taking, watch, withdraw_newest,
}

with scenarios

test "a learner who is taken is out of everyone else's queue, even after a restart" {
  play(() => {
    Lab { ann, bo, ida, lea, .. } = Lab()
    hold(ann, "Lea: Splices")
    for _ in 0..2 {
      expect queue_of(ann) == ["Lea: Splices", "Lea: Knots", "Kim: Knots"]
      expect held_by(ann) == ["Lea: Splices until 9:30"]
      expect queue_of(bo) == ["Kim: Knots"] and queue_of(ida) == ["Kim: Knots"]
      sent = bo.post_call(Server.queue.list()).body
      for secret in ["lea@", "Ann", id_of(ann)] { expect not sent.contains(secret) }
      kill()
      start([])
    }

    answer(ann, "Lea: Splices", :pass)
    expect statuses(lea) == [:unstarted, :seen_once] and held_by(ann).is_empty()
    expect queue_of(bo) == ["Lea: Knots", "Kim: Knots"]
  })
}

fn refusal(reply: Reply) -> (Int, Text) { (reply.status(), reply.body) }

test "of two who take one learner at once, the other is told that the request has gone" {
  play(() => {
    Lab { knots, ann, bo, cy, lea, kim, .. } = Lab()
    (rivals, rows) = ([ann, bo], [row_of(ann, "Lea: Knots"), row_of(bo, "Lea: Splices")])
    canceled = row_of(cy, "Kim: Knots")
    kim.send(Server.requests.cancel(knots))
    gone = refusal(cy.post_call(answering(canceled)))
    ask(kim, knots)
    expect refusal(cy.post_call(taking(canceled))) == gone

    replies =
      simulate(only: [], () => tasks.map_index(2, i => rivals[i].post_call(taking(rows[i]))))
    expect replies.count(it => it.status() == 200) == 1
    loser = replies.find_where(it => refusal(it) == gone) else panic("nobody was told that")
    for row in rows { expect refusal(cy.post_call(answering(row))) == gone }
    expect history_size(lea) == 0 and held_by(rivals[loser]).is_empty()
    hold(rivals[loser], "Kim: Knots")
  })
}

test "a hold that's kept lapses 30 minutes later, and a verdict can still follow" {
  play(() => {
    Lab { ann, bo, lea, .. } = Lab()
    hold(ann, "Lea: Knots")
    (id, passing) = (hold_id(ann), answering(row_of(ann, "Lea: Knots")))
    wait(20m)
    ann.send(Server.holds.keep(id))
    expect held_by(ann) == ["Lea: Knots until 9:50"]
    wait(30m - 1s)
    expect queue_of(bo) == ["Kim: Knots"]
    wait(1s)
    expect queue_of(bo) == all_three
    expect ann.send(Server.holds.keep(id)) fails e and e.kind is :not_found

    wait(2m)
    is_taken = each(false, true)
    if is_taken { hold(bo, "Lea: Splices") }
    wait(3m)
    expect ann.post_call(passing).status() == if is_taken { 404 } else { 200 }
    expect statuses(lea)[0] == if is_taken { :unstarted } else { :seen_once }
  })
}

fn changes_to(id: Str) -> List<calls.ExportCall<()>> {
  [Server.holds.hand_back(id), Server.holds.free(id), Server.holds.keep(id)]
}

test "an observer holds one request, which only they can keep or hand back" {
  play(() => {
    lab = Lab()
    Lab { ann, bo, ida, lea, kim, .. } = lab
    hold(ann, "Lea: Knots")
    expect hold(ann, each("Kim: Knots", "Lea: Splices")) fails e
      and e.message.starts_with("You already hold a request.")
    id = hold_id(ann)
    wait(5m)
    for other in [bo, lea, kim] {
      for change in changes_to(id) { expect 403 <= other.post_call(change).status() <= 404 }
    }

    expect ida.send(Server.holds.keep(id)) fails e and e.kind is :not_found
    expect held_by(ann) == ["Lea: Knots until 9:30"]
    ann.send(Server.holds.hand_back(id))
    for observer in lab.observers() { expect queue_of(observer) == all_three }
    expect history_size(lea) == 0
    hold(ann, "Kim: Knots")
  })
}

test "a late press doesn't keep or end a newer hold on the same request" {
  play(() => {
    Lab { ida, .. } = Lab()
    hold(ida, "Lea: Knots")
    earlier = hold_id(ida)
    ida.send(Server.holds.hand_back(earlier))
    hold(ida, "Lea: Knots")
    wait(5m)
    for change in changes_to(earlier) { expect ida.send(change) fails e and e.kind is :not_found }
    expect held_by(ida) == ["Lea: Knots until 9:30"]
  })
}

test "a hold that's freed just as it's kept stays ended" {
  play(() => {
    Lab { ann, bo, ida, .. } = Lab()
    hold(ann, "Lea: Knots")
    id = hold_id(ann)
    racing = [ann.new_call(Server.holds.keep(id)), ida.new_call(Server.holds.free(id))]
    replies = simulate(only: [], () => tasks.map_index(2, i => racing[i].send()))
    expect replies[1].status() == 200 and queue_of(bo) == all_three
  })
}

// Four assistants each go to the top of their queue, until all are seen.
test "in a busy lab, no verdict on a request that was taken is refused" {
  set_time_limit(3m)
  play(() => {
    skills = [new_skill("Knots"), new_skill("Splices"), new_skill("Rowing")]
    assistants = ["Ann", "Bo", "Cy", "Di"].map(name => assistant(name))
    for i in 0..24 {
      learner = invited("Learner{i}")
      for skill_id in skills { ask(learner, skill_id) }
    }

    for _ in 0..18 {
      for observer in assistants { hold(observer, queue_of(observer)[0]) }
      wait(5m)
      for observer in assistants { answer(observer, queue_of(observer)[0], :pass) }
    }

    expect backlog().is_empty()
  })
}

test "an observer who takes two learners at once gets one" {
  play(() => {
    Lab { ann, .. } = Lab()
    rows = [row_of(ann, "Lea: Knots"), row_of(ann, "Kim: Knots")]
    replies = simulate(only: [], () => tasks.map_index(2, i => ann.post_call(taking(rows[i]))))
    expect replies.count(it => it.status() == 200) == 1 and held_by(ann).size == 1
  })
}

test "a take races a verdict on that learner, or its observer's demotion" {
  play(() => {
    Lab { ann, bo, cy, ida, lea, .. } = Lab()
    (ann_id, is_demoted) = (id_of(ann), each(false, true))
    rival = if is_demoted {
      ida.new_call(Server.people.set_role(ann_id, :learner))
    } else {
      bo.new_call(answering(row_of(bo, "Lea: Knots")))
    }

    racing = [ann.new_call(taking(row_of(ann, "Lea: Knots"))), rival]
    replies = simulate(only: [], () => tasks.map_index(2, i => racing[i].send()))
    expect replies.all(it => it.status() < 500)
    if is_demoted {
      expect queue_of(cy) == all_three
    } else {
      expect held_by(ann).size + history_size(lea) == 1
    }
  })
}

test "only a request that's in the caller's queue can be taken" {
  play(() => {
    Lab { knots, ann, bo, cy, kim, .. } = Lab()
    expect kim.send(taking(row_of(bo, "Lea: Knots"))) fails e and e.kind is :forbidden
    ask(ann, knots)
    expect ann.send(taking(row_of(bo, "Ann: Knots"))) fails e and e.kind is :forbidden
    answer(cy, "Kim: Knots", :pass)
    ask(kim, knots)
    expect cy.send(taking(row_of(bo, "Kim: Knots"))) fails e and e.kind is :not_found
    expect queue_of(bo).size == 4
  })
}

test "taking a request again doesn't move its end, and nor does a verdict on another" {
  play(() => {
    Lab { ann, .. } = Lab()
    hold(ann, "Lea: Knots")
    wait(10m)
    hold(ann, "Lea: Knots")
    for other in ["Lea: Splices", "Kim: Knots"] { answer(ann, other, :pass) }
    expect held_by(ann) == ["Lea: Knots until 9:30"]
  })
}

test "a hold lapses after 30 minutes, and setting the clock back doesn't revive it" {
  play(() => {
    Lab { ann, bo, .. } = Lab()
    hold(ann, "Lea: Splices")
    wait(30m - 1s)
    expect queue_of(bo) == ["Kim: Knots"]
    wait(1s)
    expect queue_of(bo) == all_three and queue_of(ann) == all_three
    wait(1s)
    move_clock(-10m)
    expect queue_of(bo) == all_three and held_by(ann).is_empty()
  })
}

test "a hold stops counting at its very end, even if its row is still saved" {
  (taken_at, learner) = (Moment.epoch(), "lea")
  var db = State {}
  db.skills.insert("knots", state.Skill { details: inputs.SkillDetails { title: "Knots" } })
  db.requests.insert((learner, "knots"), state.Request { asked_at: taken_at, message: "" })
  ends_at = taken_at + 30m
  db.holds.insert(learner, Hold { id: "1", skill_id: "knots", observer_id: "ann", ends_at })
  expect db.hold_on(learner, db.present(ends_at - 1ms)) is not none
  expect db.hold_on(learner, db.present(ends_at)) is none
}

test "nobody else spot checks a learner who is held, until an instructor frees them" {
  play(() => {
    Lab { ann, bo, ida, lea, kim, .. } = Lab()
    hold(ann, "Lea: Knots")
    expect spot_check(ida, id_of(lea), "Splices", :pass) fails e
      and e.message.starts_with("Ann is watching")
    expect history_size(lea) == 0
    spot_check(ida, id_of(kim), "Splices", :pass)
    ida.send(Server.holds.free(hold_id(ann)))
    spot_check(ida, id_of(lea), "Splices", :pass)
    expect requested(lea) == ["Knots"] and queue_of(bo) == ["Lea: Knots", "Kim: Knots"]
  })
}

test "an instructor may spot check the learner whom they hold" {
  play(() => {
    lab = Lab()
    hold(lab.ida, "Lea: Knots")
    spot_check(lab.ida, id_of(lab.lea), "Splices", :pass)
    expect held_by(lab.ida) == ["Lea: Knots until 9:30"] and requested(lab.lea) == ["Knots"]
  })
}

test "a new gap or role ends a hold, and undoing that doesn't bring it back" {
  play(() => {
    Lab { knots, ann, bo, cy, lea, .. } = Lab()
    hold(ann, "Lea: Knots")
    answer(ann, "Lea: Knots", :pass)
    ask(lea, knots)
    hold(bo, "Lea: Knots")
    set_gap(knots, 7)
    for observer in [bo, cy] { expect queue_of(observer) == ["Lea: Splices", "Kim: Knots"] }
    expect held_by(bo).is_empty()

    set_gap(knots, 0)
    reordered: List<Text> = ["Lea: Splices", "Kim: Knots", "Lea: Knots"]
    expect queue_of(bo) == reordered and queue_of(cy) == reordered and held_by(bo).is_empty()
    hold(cy, "Lea: Knots")
    for role in [Role.learner, :assistant] { change_role(id_of(cy), role) }
    expect held_by(cy).is_empty() and queue_of(bo) == reordered
  })
}

test "a request that's put back or asked for again is untaken" {
  play(() => {
    lab = Lab()
    Lab { splices, ann, bo, cy, lea, .. } = lab
    hold(ann, "Lea: Knots")
    answer(ann, "Lea: Knots", :miss)
    hold(bo, "Lea: Splices")
    wait(5m)
    withdraw_newest(ann)
    expect queue_of(bo) == ["Lea: Splices", "Lea: Knots", "Kim: Knots"]
    expect held_by(bo) == ["Lea: Splices until 9:30"]
    expect queue_of(ann) == ["Kim: Knots"] and queue_of(cy) == ["Kim: Knots"]

    bo.send(Server.holds.hand_back(hold_id(bo)))
    lea.send(Server.requests.cancel(splices))
    ask(lea, splices)
    expect held_by(bo).is_empty()
    for observer in lab.observers() {
      expect queue_of(observer) == ["Lea: Knots", "Kim: Knots", "Lea: Splices"]
    }
  })
}

test "disabling its holder or its learner ends a hold, and so does retiring its skill" {
  play(() => {
    Lab { knots, ann, ida, lea, .. } = Lab()
    (ann_id, lea_id, cause) = (id_of(ann), id_of(lea), each("ann", "lea", "knots"))
    hold(ann, "Lea: Knots")
    for is_done in [true, false] {
      ida.send(match cause {
        "ann" => Server.people.set_disabled(ann_id, is_done)
        "lea" => Server.people.set_disabled(lea_id, is_done)
        else => Server.skills.set_retired(knots, is_done)
      })
    }

    if cause != "ann" { ask(signed_in("Lea"), knots) }
    expect held_by(signed_in("Ann")).is_empty() and queue_of(ida).has("Lea: Knots")
  })
}

test "a hold outlasts a change between assistant and instructor" {
  play(() => {
    Lab { ann, .. } = Lab()
    hold(ann, "Lea: Knots")
    for role in [Role.instructor, :assistant] { change_role(id_of(ann), role) }
    expect held_by(ann) == ["Lea: Knots until 9:30"]
  })
}

test "a withdrawal ends a hold that its holder could then no longer advance" {
  play(() => {
    Lab { knots, ann, bo, cy, lea, .. } = Lab()
    answer(ann, "Lea: Knots", :pass)
    watch(bo, lea, knots, :miss)
    ask(lea, knots)
    hold(ann, "Lea: Knots")
    withdraw_newest(bo)
    expect held_by(ann).is_empty() and queue_of(cy).has("Lea: Knots")
    withdraw_newest(ann)
    expect held_by(ann).is_empty() and queue_of(ann).has("Lea: Knots")
  })
}

test "a new time zone moves a hold's end time, or ends it if its gap is no longer over" {
  play(() => {
    Lab { knots, ann, bo, cy, lea, .. } = Lab()
    set_gap(knots, 1)
    answer(ann, "Lea: Knots", :pass)
    ask(lea, knots)
    wait(15h + 5m)  // It's just past midnight in UTC, but the same day as the pass in New York.
    hold(bo, "Lea: Knots")
    hold(cy, "Kim: Knots")
    set_zone("America/New_York")
    expect held_by(bo).is_empty() and held_by(cy) == ["Kim: Knots until 19:35"]
    set_zone("UTC")
    expect held_by(bo).is_empty() and queue_of(bo) == ["Lea: Splices", "Lea: Knots"]
  })
}

test "a hold doesn't count if the clock is set back to before its gap was over" {
  play(() => {
    Lab { knots, ann, bo, cy, lea, .. } = Lab()
    set_gap(knots, 1)
    answer(ann, "Lea: Knots", :pass)
    ask(lea, knots)
    wait(15h + 5m)
    hold(bo, "Lea: Knots")
    move_clock(-10m)
    expect queue_of(cy) == ["Lea: Splices", "Kim: Knots"]
    hold(bo, "Kim: Knots")
  })
}

// ## Who is told

test "a learner and an instructor are told who is watching, even after a restart" with test_tabs {
  play(() => {
    Lab { ann, ida, lea, kim, .. } = Lab()
    hold(ann, "Lea: Splices")
    (card, office) = (lea.open_tab("/checklist"), ida.open_tab("/class"))
    for _ in 0..2 {
      expect card_statuses(card) == ["In the queue", "Ann is watching"]
      expect not lea.post_call(Server.checklist.mine()).body.has('@')
      expect not kim.post_call(Server.checklist.mine()).contains("Ann")
      expect watchers(office) == [
        "Waiting for Ann to finish",
        "Ann is watching, until 9:30 AM Free",
        "Instructor, Ann, Bo, Cy, or Ida",
      ]

      kill()
      start([])
      for tab in [card, office] { tab.reload() }
    }
  })
}

test "a hold that's freed, handed back or lapsed leaves the open screens by itself" with test_tabs {
  set_time_limit(2m)
  play(() => {
    Lab { ann, ida, lea, .. } = Lab()
    set_zone("Asia/Kolkata")
    hold(ann, "Lea: Knots")
    (card, office) = (lea.open_tab("/checklist"), ida.open_tab("/class"))
    expect watchers(office)[0] == "Ann is watching, until 3:00 PM Free"
    match each("free", "hand back", "lapse") {
      "free" => office.click("Free Lea: Knots")
      "hand back" => ann.send(Server.holds.hand_back(hold_id(ann)))
      else => wait(30m)
    }

    expect becomes_true(3s, () => [card, office].all(it => not it.screen().contains("is watching")))
    expect not office.screen().contains("to finish") and held_by(ann).is_empty()
    wait(1s)
    card.click("Cancel the request for Knots")
    expect requested(lea) == ["Splices"]
  })
}

test "a held learner's other request still says when its gap ends" with test_tabs {
  play(() => {
    Lab { splices, ann, ida, lea, .. } = Lab()
    answer(ann, "Lea: Splices", :pass)
    ask(lea, splices)
    hold(ann, "Lea: Knots")
    expect watchers(ida.open_tab("/class"))[2]
      == "Waiting for Ann to finish, and not before Mar 8, 2027"
  })
}

// ## The queue's screen

test "Watch takes a request, which stays first through a closed form and a reload" with test_tabs {
  play(() => {
    Lab { ann, bo, lea, .. } = Lab()
    tab = ann.open_tab("/queue")
    tab.click("Watch Lea: Splices")
    expect texts_of(tab, "dialog .status") == ["Yours until 9:30 AM"]
    tab.click("Close")
    tab.reload()
    expect rows_on(tab) == ["Lea: Splices", "Lea: Knots", "Kim: Knots"]
    expect texts_of(tab, ".queue .status") == ["Yours until 9:30 AM"]
    expect tab.texts(css(".held button")) == ["Record", "Keep watching", "Hand back"]
    wait(2m)
    tab.click("Keep watching")
    expect texts_of(tab, ".queue .status") == ["Yours until 9:32 AM"]

    tab.click("Record Lea: Splices")
    fill_in(tab, "Pass", "It held.")
    tab.click("Record")
    expect statuses(lea) == [:unstarted, :seen_once] and queue_of(bo) == rows_on(tab)
  })
}

test "a second Watch is refused until the first is handed back" with test_tabs {
  play(() => {
    tab = Lab().ann.open_tab("/queue")
    tab.click("Watch Lea: Knots")
    tab.click("Close")
    wait(1s)
    tab.click("Watch Kim: Knots")
    expect tab.screen().contains("You already hold a request.") and tab.count(css("dialog")) == 0
    tab.click("Hand back")
    expect rows_on(tab) == all_three and tab.count(css(".held")) == 0
    wait(1s)
    tab.click("Watch Kim: Knots")
    expect tab.has_text(css("dialog"), "You're watching Kim")
  })
}

test "a Watch that loses the race opens no form, and says that the request has gone"
    with test_tabs {
  play(() => {
    Lab { ann, bo, .. } = Lab()
    tab = bo.open_tab("/queue")
    tab.set_network(:lost_request(1))
    tab.click("Watch Lea: Knots")
    hold(ann, "Lea: Splices")
    wait(5s)
    expect tab.screen().contains("That request isn't in your queue now.")
    expect tab.count(css("dialog")) == 0 and rows_on(tab) == ["Kim: Knots"]
  })
}

test "a take is made once, whatever the network does" with test_tabs {
  play(() => {
    ann = Lab().ann
    tab = ann.open_tab("/queue")
    tab.set_network(each(:lost_request(1), :lost_reply(1)))
    tab.click("Watch Lea: Knots")
    wait(45s)
    expect tab.has_text(css("dialog"), "You're watching Lea")
    expect held_by(ann) == ["Lea: Knots until 9:30"]
  })
}

test "a form keeps its note through Keep watching and a lapse, and open screens follow"
    with test_tabs {
  set_time_limit(2m)
  play(() => {
    Lab { ann, bo, lea, .. } = Lab()
    tab = ann.open_tab("/queue")
    tab.click("Watch Lea: Knots")
    fill_in(tab, "Pass", "Quick hands.")
    wait(20m)
    tab.click(css("dialog button", text: "Keep watching"))
    expect texts_of(tab, "dialog .status") == ["Yours until 9:50 AM"]
    wait(30m - 5s)
    other = bo.open_tab("/queue")
    expect rows_on(other) == ["Kim: Knots"]
    expect becomes_true(7s, () => rows_on(other) == all_three)

    wait(2m)
    expect tab.has_text(css("dialog"), "You no longer hold this request.")
    is_taken = each(false, true)
    if is_taken { other.click("Watch Lea: Splices") }
    wait(3m)
    if is_taken {
      expect tab.is_disabled("Record") and tab.value("Note for the learner") == "Quick hands."
      expect tab.has_text(css("dialog"), "has just left your queue") and history_size(lea) == 0
    } else {
      tab.click("Record")
      expect lea.send(Server.checklist.mine()).skills[0].history.map(it => it.note)
        == ["Quick hands."]
    }
  })
}

test "a verdict that's refused on its way keeps its note" with test_tabs {
  play(() => {
    Lab { ann, bo, ida, lea, .. } = Lab()
    tab = ann.open_tab("/queue")
    tab.click("Watch Lea: Knots")
    fill_in(tab, "Pass", "Quick hands.")
    tab.set_network(:lost_request(1))
    tab.click("Record")
    ida.send(Server.holds.free(hold_id(ann)))
    hold(bo, "Lea: Splices")
    wait(5s)
    expect tab.has_text(css("dialog"), "That request isn't in your queue now.")
    expect tab.value("Note for the learner") == "Quick hands." and history_size(lea) == 0
  })
}
