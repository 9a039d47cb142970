import test_tabs
import server/scenarios
import ./account { signed_in }
import ./main { play }

with scenarios

pub fn set_zone(zone: Str) {
  instructor = signed_in("instructor")
  was = instructor.send(Server.course.settings())
  _ = instructor.send(Server.course.update(Edit.of(was, Settings { ..was, zone })))
}

test "an instructor names the course and chooses its time zone" with test_tabs {
  play(() => {
    instructor = signed_in("instructor")
    tab = instructor.open_tab("/skills")
    tab.click("UTC")
    tab.type("Course name", "Seamanship")
    tab.type("Time zone", "auck")
    tab.click("Pacific/Auckland")
    tab.click("Save")
    expect instructor.send(Server.course.settings())
      == Settings { name: "Seamanship", zone: "Pacific/Auckland" }
  })
}

test "a time zone that doesn't exist is refused" {
  play(() => {
    expect set_zone(each("Mars/Olympus", "")) fails e
      and e.message == "Choose a time zone from the list."
  })
}
