import test_tabs { css }
import time
import server/scenarios { wait }
import ./requests
import ./testing/accounts { assistant, id_of, invited, joined, signed_in }
import ./testing/scenes { play }
import ./testing/steps { new_skill, queue_of, requested, set_zone, spot_check, statuses, watch }

with scenarios

test "an instructor names the course and chooses its time zone" with test_tabs {
  play(() => {
    instructor = signed_in("instructor")
    tab = instructor.open_tab("/skills")
    tab.click("UTC")
    tab.type("Course name", "Seamanship")
    expect tab.count(css("form .alert")) == 0
    tab.type("Time zone", "auck")
    tab.click("Pacific/Auckland")
    expect tab.has_text(css("form .alert"), "can give a confirmation or take one away")
    tab.click("Save")
    expect instructor.send(Server.course.settings())
      == Settings { name: "Seamanship", zone: "Pacific/Auckland" }
  })
}

test "a time zone that doesn't exist is refused" {
  play(() => {
    expect set_zone(each("Mars/Olympus", "")) fails e
      and e.message == "Choose a time zone from the list."
  })
}

test "setting the time zone late doesn't cut a gap short" {
  play(() => {
    wait(12h)  // It's 21:00 on Monday in UTC, and 10:00 on Tuesday in Auckland.
    gap_days = each(1, 7)
    (knots, lea, bo) = (new_skill("Knots", gap_days), joined("Lea"), assistant("Bo"))
    watch(assistant("Ann"), lea, knots, :pass)
    lea.send(Server.requests.ask(knots, ""))
    set_zone("Pacific/Auckland")
    wait(24h * (gap_days - 1))
    expect queue_of(bo).is_empty()
    wait(14h)
    expect queue_of(bo) == ["Lea: Knots"]
  })
}

test "two observers confirm a skill that has no gap, even if a new zone has moved today back" {
  play(() => {
    (knots, lea) = (new_skill("Knots", 0), invited("Lea"))
    watch(assistant("Ann"), lea, knots, :pass)
    set_zone("Pacific/Honolulu")
    spot_check(signed_in("instructor"), id_of(lea), "Knots", :pass)
    expect statuses(lea) == [:confirmed]
  })
}

test "a new time zone can confirm a skill, which ends its request, and can take that back" {
  play(() => {
    (knots, lea) = (new_skill("Knots", 1), invited("Lea"))
    watch(assistant("Ann"), lea, knots, :pass)
    wait(3h)  // Midnight has passed in Auckland, but not in UTC.
    spot_check(signed_in("instructor"), id_of(lea), "Knots", :pass)
    lea.send(Server.requests.ask(knots, ""))
    set_zone("Pacific/Auckland")
    expect statuses(lea) == [:confirmed] and requested(lea).is_empty()
    set_zone("UTC")
    expect statuses(lea) == [:seen_once]
  })
}

test "an observation that an earlier release saved with no time keeps its date" {
  day = time.date(Moment.epoch())
  observation = Observation { observer_id: "ann", verdict: :pass, note: "Good.", day }
  entry = Entry { skill_id: "knots", observation }
  expect entry.redated(Course { zone: "Pacific/Honolulu" }) == entry
}
