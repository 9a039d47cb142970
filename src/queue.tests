import error
import tasks
import test_tabs { css }
import time
import server/backend
import server/saved_state
import server/scenarios { becomes_true, kill, move_clock, set_disk_fault, start, wait }
import ./checklist
import ./recorded
import ./requests
import ./skills
import ./testing/accounts { assistant, id_of, invited, joined, signed_in }
import ./testing/scenes { play }
import ./testing/screens { fill_in }
import ./testing/steps {
  first_waiting, new_skill, queue_of, requested, set_zone, spot_check, statuses, watch,
}

with scenarios

test "a second showing is only offered to another observer, once the gap is over" {
  play(() => {
    (knots, lea, ann, bo) =
      (new_skill("Knots", 2), joined("Lea"), assistant("Ann"), assistant("Bo"))
    watch(ann, lea, knots, :pass)
    lea.send(Server.requests.ask(knots, ""))
    wait(38h)  // It's now 23:00 on the day before.
    expect queue_of(bo).is_empty() and statuses(lea) == [:seen_once]
    wait(1h)
    expect queue_of(bo) == ["Lea: Knots"] and queue_of(ann).is_empty()

    expect ann.send(Server.queue.record(first_waiting(bo), each(:pass, :miss), "Again.")) fails e
      and e.message.contains("isn't in your queue")
    bo.send(Server.queue.record(first_waiting(bo), :pass, "Good."))
    expect statuses(lea) == [:confirmed] and requested(lea).is_empty()
    expect lea.send(Server.requests.ask(knots, "")) fails e
      and e.message.contains("already confirmed")
  })
}

test "a day ends at midnight in the course's time zone" {
  play(() => {
    set_zone("Pacific/Auckland")  // A scene starts at 22:00 there.
    (knots, lea, bo) = (new_skill("Knots", 1), joined("Lea"), assistant("Bo"))
    watch(assistant("Ann"), lea, knots, :pass)
    lea.send(Server.requests.ask(knots, ""))
    wait(1h)
    expect queue_of(bo).is_empty()
    wait(1h)
    expect queue_of(bo) == ["Lea: Knots"]
  })
}

// Berlin's March 28 has 23 hours, and its October 31 has 25.
test "a gap is counted in calendar days when summer time begins or ends" {
  (passed_at, first_day, midnight) = each(
    ("2027-03-27T22:30:00Z", "2027-03-29", "2027-03-28T22:00:00Z"),
    ("2027-10-29T22:30:00Z", "2027-11-01", "2027-10-31T23:00:00Z"),
  )

  play(() => {
    wait(time_until(passed_at))
    set_zone("Europe/Berlin")
    (knots, lea, bo) = (new_skill("Knots", 2), joined("Lea"), assistant("Bo"))
    watch(assistant("Ann"), lea, knots, :pass)
    lea.send(Server.requests.ask(knots, ""))
    given = lea.send(Server.checklist.mine()).skills[0].second_showing_from
    expect given is some(day) and "{day}" == first_day

    wait(time_until(midnight) - 1m)
    expect queue_of(bo).is_empty()
    wait(1m)
    bo.send(Server.queue.record(first_waiting(bo), :pass, "Good."))
    expect statuses(lea) == [:confirmed]
  })
}

fn time_until(moment: Str) -> Duration {
  (time.parse(moment) else panic("not a moment")) - Clock.now()
}

test "a change of time zone moves today, and redates a pass" {
  play(() => {
    (knots, lea, bo) = (new_skill("Knots", 0), joined("Lea"), assistant("Bo"))
    watch(assistant("Ann"), lea, knots, :pass)
    lea.send(Server.requests.ask(knots, ""))
    set_zone("Pacific/Honolulu")  // It's 23:00 on February 28 there.
    shown = lea.send(Server.checklist.mine())
    expect "{shown.today}" == "2027-02-28" and "{shown.skills[0].history[0].day}" == "2027-02-28"
    expect queue_of(bo) == ["Lea: Knots"]
  })
}

test "a miss comes after the pass before it, even if the clock is set back in between" {
  play(() => {
    (knots, lea) = (new_skill("Knots"), invited("Lea"))
    lea_id = id_of(lea)
    watch(assistant("Ann"), lea, knots, :pass)
    kill()
    move_clock(-1h)
    start([])
    spot_check(signed_in("instructor"), lea_id, "Knots", :miss)
    expect statuses(signed_in("Lea")) == [:unstarted]
  })
}

test "after a miss the skill starts again, and its first observer may watch" {
  play(() => {
    (knots, lea, ann) = (new_skill("Knots", 0), joined("Lea"), assistant("Ann"))
    watch(ann, lea, knots, :pass)
    watch(assistant("Bo"), lea, knots, :miss)
    expect statuses(lea) == [:unstarted]
    watch(ann, lea, knots, :pass)
    expect statuses(lea) == [:seen_once]
  })
}

test "an assistant can't answer their own request, and a learner can't answer any" {
  play(() => {
    (knots, lea, ann, bo) = (new_skill("Knots"), joined("Lea"), assistant("Ann"), assistant("Bo"))
    ann.send(Server.requests.ask(knots, ""))
    passing = Server.queue.record(first_waiting(bo), :pass, "Good.")
    expect queue_of(ann).is_empty()
    expect ann.send(passing) fails e and e.message == "You can't record an observation of yourself."
    expect lea.send(passing) fails e and e.kind is :forbidden
    expect queue_of(lea) fails e and e.kind is :forbidden
  })
}

test "a verdict from a screen that's out of date doesn't land on a newer request" {
  play(() => {
    (knots, lea, ann, bo) =
      (new_skill("Knots", 0), joined("Lea"), assistant("Ann"), assistant("Bo"))
    lea.send(Server.requests.ask(knots, ""))
    stale = first_waiting(bo)
    ann.send(Server.queue.record(stale, each(:pass, :miss), "Seen."))
    lea.send(Server.requests.ask(knots, ""))
    expect bo.send(Server.queue.record(stale, :pass, "Good.")) fails e
      and e.code == "changed_elsewhere"
  })
}

test "three assistants answer one showing at once, and it only counts once" {
  play(() => {
    (knots, lea) = (new_skill("Knots", 0), joined("Lea"))
    assistants = ["Ann", "Bo", "Cy"].map(name => assistant(name))
    lea.send(Server.requests.ask(knots, ""))
    passing = Server.queue.record(first_waiting(assistants[0]), :pass, "Good.")
    simulate(only: [], () => {
      replies = tasks.map_index(assistants.size, i => assistants[i].post_call(passing))
      expect replies.count(reply => reply.status() == 200) == 1
    })

    expect statuses(lea) == [:seen_once]
  })
}

test "a pass is saved once through a crash or a failed disk, and outlasts a restart" {
  play(() => {
    (knots, lea, ann) = (new_skill("Knots"), joined("Lea"), assistant("Ann"))
    lea.send(Server.requests.ask(knots, ""))
    passing = Server.queue.record(first_waiting(ann), :pass, "Good.")
    same_call = ann.with_header("idempotency-key", "first-pass")
    _ = simulate(() => same_call.post_call(passing))
    same_call.send(passing)
    kill()
    start([])
    expect lea.send(Server.checklist.mine()).skills[0].history.size == 1
    expect statuses(lea) == [:seen_once] and requested(lea).is_empty()
  })
}

// ## Fetching what's saved
// test/overload.py floods the built server too.

// `cores.compute` gives up in the same way when time is up as when too many reads are waiting.
test "a read that's given up on is refused with 503, and isn't answered with an empty list" {
  (user, now) = (backend.fake_user("ann"), saved_state.fake_tx("ann", Moment.epoch()).now)
  with saved_state.Store = state.database.open_in("data", state.store_options) {
    expect recorded.mine(user).is_empty()
    expect list(user, now) fails calls.CallError(e) and e.kind is :forbidden
    expect tasks.limit_waits(0s, () => recorded.mine(user)) fails error.Error(e) and e.status == 503
    expect tasks.limit_waits(0s, () => list(user, now)) fails error.Error(e) and e.status == 503
  }
}

test "a verdict is in neither list until it's on the disk" {
  play(() => {
    (knots, lea, ann) = (new_skill("Knots"), joined("Lea"), assistant("Ann"))
    lea.send(Server.requests.ask(knots, ""))
    passing = ann.new_call(Server.queue.record(first_waiting(ann), :pass, "Good."))
    set_disk_fault(:full)
    expect passing.send().status() >= 500
    expect queue_of(ann) == ["Lea: Knots"] and ann.send(Server.recorded.mine()).is_empty()
    set_disk_fault(:ok)
  })
}

test "a queue is answered while its newest learner joins and asks" {
  play(() => {
    (knots, ann) = (new_skill("Knots"), assistant("Ann"))
    _ = simulate(only: [], () => tasks.map_index(2, i => {
      if i == 0 { return joined("Lea").send(Server.requests.ask(knots, "")) }
      expect becomes_true(
        30s,
        () => ann.send(Server.queue.list()).map(it => it.email) == ["lea@example.com"],
      )
    }))
  })
}

// ## Through the page

test "the queue shows what its observer could advance, oldest first" with test_tabs {
  play(() => {
    (knots, rowing) = (new_skill("Knots", 0), new_skill("Rowing"))
    (lea, kim, ann, bo) = (joined("Lea"), joined("Kim"), assistant("Ann"), assistant("Bo"))
    for skill_id in [knots, rowing] { watch(ann, lea, skill_id, :pass) }
    kim.send(Server.requests.ask(rowing, "At the dock"))
    wait(1m)
    for skill_id in [knots, rowing] { lea.send(Server.requests.ask(skill_id, "")) }

    tab = bo.open_tab("/")
    expect tab.texts(css(".queue h2")) == ["Rowing", "Knots"]
    expect tab.texts(css(".queue strong")) == ["Kim", "Lea"]
    expect tab.texts(css(".queue .badge")) == ["First showing", "Second showing"]
    expect tab.is_visible("“At the dock”") and tab.texts(css("nav .count")) == ["2"]
  })
}

test "an assistant records a verdict once, whatever the network does" with test_tabs {
  play(() => {
    lea = joined("Lea")
    lea.send(Server.requests.ask(new_skill("Knots"), ""))
    tab = assistant("Ann").open_tab("/queue")
    tab.click("Watch Lea: Knots")
    (label, verdict) = each(("Pass", Verdict.pass), ("Miss", Verdict.miss))
    fill_in(tab, label, " ")
    tab.click("Record")
    expect tab.is_visible("Write a note of up to 280 characters.")

    fill_in(tab, label, "Quick hands.")
    tab.set_network(each(:ok, :lost_request(1), :lost_reply(1)))
    tab.click("Record")
    wait(45s)
    expect tab.is_visible("Nobody is waiting for you") and not tab.is_visible("Record")
    history = lea.send(Server.checklist.mine()).skills[0].history
    expect history.map(it => (it.verdict, it.note)) == [(verdict, "Quick hands.")]
  })
}

test "an assistant who is writing a note is told that someone else has answered" with test_tabs {
  set_time_limit(2m)
  play(() => {
    joined("Lea").send(Server.requests.ask(new_skill("Knots"), ""))
    (bo, tab) = (assistant("Bo"), assistant("Ann").open_tab("/queue"))
    tab.click("Watch Lea: Knots")
    fill_in(tab, "Pass", "Quick hands.")
    wait(30m)  // Nobody else can answer until her hold has lapsed.
    bo.send(Server.queue.record(first_waiting(bo), :pass, "Good."))
    expect becomes_true(5s, () => tab.has_text(css("dialog"), "has just left your queue"))
    expect tab.is_disabled("Record") and tab.value("Note for the learner") == "Quick hands."
    expect not tab.screen().contains("lea@example.com")
  })
}

test "an observer is shown the criteria, and whether their pass would confirm" with test_tabs {
  play(() => {
    details = SkillDetails { title: "Knots", criteria: "It holds\n\nIt's quick", gap_days: 0 }
    (knots, lea) = (signed_in("instructor").send(Server.skills.add(details)), joined("Lea"))
    is_second = each(false, true)
    if is_second { watch(assistant("Bo"), lea, knots, :pass) }
    lea.send(Server.requests.ask(knots, ""))
    tab = assistant("Ann").open_tab("/queue")
    tab.click("Watch Lea: Knots")
    expect tab.texts(css(".criteria li")) == ["It holds", "It's quick"]
    expect tab.has_text(css("dialog"), "A pass confirms the skill") == is_second
  })
}
