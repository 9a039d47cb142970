// The course's name, and the time zone that its days are counted in.
import calls { Edit }
import tzdata
import server/backend { Staff }
import ../share/inputs { Name }
import ./state { Course, State }

pub data Settings { name: Name, zone: Text }

fn settings_of(course: Course) -> Settings { Settings { name: course.name, zone: course.zone } }

export query settings(_: Staff, db: State) -> Settings { settings_of(db.course) }

export query zones(_: Staff, _db: State) -> List<Text> { tzdata.names() }

export mutation update(_: Staff, edit db: State, change: Edit<Settings>) -> Settings {
  Settings { name, zone } = change.over(settings_of(db.course))
  if not tzdata.names().has(zone) {
    fail calls.invalid("Choose a time zone from the list.", field: "zone")
  }

  db.course = Course { name, zone }
  settings_of(db.course)
}
