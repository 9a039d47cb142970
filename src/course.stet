// The course's name, and the time zone that its days are counted in.
import calls { Edit }
import tzdata
import server/backend { Staff, User }
import server/private_rows { Private }
import ../share/inputs { Name }
import ./access
import ./requests
import ./signoff { Observation }
import ./state { Course, Entry, State }

pub data Settings { name: Name, zone: Text }

fn settings_of(course: Course) -> Settings { Settings { name: course.name, zone: course.zone } }

export query settings(_: Staff, db: State) -> Settings { settings_of(db.course) }

export query zones(_: Staff, _db: State) -> List<Text> { tzdata.names() }

export mutation update(staff: Staff, edit db: State, change: Edit<Settings>) -> Settings {
  Settings { name, zone } = change.over(settings_of(db.course))
  if not tzdata.names().has(zone) {
    fail calls.invalid("Choose a time zone from the list.", field: "zone")
  }

  is_new_zone = zone != db.course.zone
  db.course = Course { name, zone }
  if is_new_zone {
    redate_entries(edit db, User.of_staff(staff))
    requests.cancel_needless(edit db)
  }

  settings_of(db.course)
}

// Otherwise a gap would be counted from a date in one zone to a date in another.
fn redate_entries(edit db: State, instructor: User) {
  claim identical(db, State { ..old db, entries: db.entries })
  claim if succeeds {
    every id: Text { db.entries.row(id) == redated_row(old db, id) }
  }

  claim if succeeds { state.are_redated(old db.entries, db.entries, db.course) }

  ids = db.entries.all().keys()
  for done, id in ids {
    invariant every other: Text {
      db.entries.row(other)
        == if ids[..done].has(other) {
          redated_row(old db, other)
        } else {
          (old db).entries.row(other)
        }
    }

    stored = db.entries.get(id) else panic("its id was just listed")
    entry = stored.read(access.reader(instructor, stored.owner)) else panic("it's theirs")
    db.entries.put(id, Private(stored.owner, entry.redated(db.course)))
  }
}

spec fn redated_row(db: State, id: Text) -> Private<Entry>? {
  Private((try db.entries.row(id)).owner, (try db.entry(id)).redated(db.course))
}
