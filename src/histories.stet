// Finding one learner's observations of one skill among the saved entries.
part of state

// This looks inside anyone's entry. So it's only for the rules, and for claims, which never run.
fn opened(stored: Private<Entry>) -> Entry {
  stored.read(private_rows.read_as(stored.owner)) else panic("an owner can read their row")
}

spec fn is_about(row: Private<Entry>, learner_id: Str, skill_id: Str) -> Bool {
  row.owner == learner_id and opened(row).skill_id == skill_id
}

spec fn State.rows_about(self, learner_id: Str, skill_id: Str) -> List<(Text, Private<Entry>)> {
  @entries.entries().filter(((_, row)) => is_about(row, learner_id, skill_id))
}

// What a history is, said without the index that finds it.
pub spec fn State.observations_of(self, learner_id: Str, skill_id: Str) -> List<Observation> {
  @rows_about(learner_id, skill_id).map(((_, row)) => opened(row).observation)
}

// Returns the observations of one skill for the learner whom `reader` is for, oldest first.
pub fn State.history(self, reader: Reader, skill_id: Str) -> List<Observation> {
  claim identical(result, @observations_of(reader.owner, skill_id))

  var seen = List<Observation>()
  spec var found = List<(Text, Private<Entry>)>()
  for row in @entries.all_with_key(it => it.history, (reader.owner, skill_id)) {
    invariant identical(seen, found.map(((_, stored)) => opened(stored).observation))
    invariant every (id, stored) in found {
      identical(@entries.row(id), some(stored)) and is_about(stored, reader.owner, skill_id)
    }

    invariant every id: Text {
      if @has_entry_about(id, reader.owner, skill_id) {
        found.map(it => it.0).has(id) or _rest.rows_left().has(id)
      }
    }

    invariant every (id, _) in found {
      every later: Text {
        if _rest.rows_left().has(later) { id < later }
      }
    }

    invariant found.map(it => it.0).strictly_sorted((a, b) => a < b)

    spec found = found + [(row.key(), row.value())]
    seen.push(row.read(stored => copy stored.read(reader)?.observation) else panic("it's theirs"))
  }

  proof only_one_listing(self, reader.owner, skill_id, found)
  seen
}

pub fn State.latest_entry_id(self, learner_and_skill: (Text, Text)) -> Text? {
  @entries.all_with_key(it => it.history, learner_and_skill).keys().last()
}

pub fn State.has_been_observed(self, user_id: Str) -> Bool {
  @entries.all_by(it => it.history).under(user_id).count() > 0
}

pub fn State.has_recorded(self, user_id: Str) -> Bool {
  @entries.count_by(it => it.observer, user_id) > 0
}

// ## Words for claims

pub type Entries = store.Table<Text, Private<Entry>, store.InMemory, EntryIndexes>

pub spec fn State.is_still_to_show(self, learner_id: Str, skill_id: Str) -> Bool {
  opaque
  @skills.row(skill_id) is some(skill)
    and not skill.is_retired
    and not signoff.is_confirmed(@observations_of(learner_id, skill_id), skill.details.gap_days)
}

pub spec fn State.has_entry_about(self, id: Text, learner_id: Str, skill_id: Str) -> Bool {
  @entries.row(id) is some(row) and is_about(row, learner_id, skill_id)
}

pub spec fn State.entry(self, id: Text) -> Entry? { opened(try @entries.row(id)) }

pub spec fn State.has_entry_by(self, id: Text, observer_id: Str) -> Bool {
  @entries.row(id) is some(row) and opened(row).observation.observer_id == observer_id
}

pub spec fn State.has_new_entry_about(self, before: State, learner_id: Str, skill_id: Str) -> Bool {
  any id: Text {
    before.entries.row(id) is none and @has_entry_about(id, learner_id, skill_id)
  }
}

// The entries are those of `before`, and just one more, which is this one.
pub spec fn State.adds_only(self, before: State, learner_id: Str, entry: Entry) -> Bool {
  any id: Text {
    before.entries.row(id) is none and @changes_only(before, id, learner_id, entry)
  }
}

// `id` now holds this entry, and every other is as it was in `before`.
pub spec fn State.changes_only(
  self,
  before: State,
  id: Text,
  learner_id: Str,
  entry: Entry,
) -> Bool {
  @entries.row(id) is some(row)
    and row.owner == learner_id
    and opened(row) == entry
    and every other: Text {
      other == id or identical(@entries.row(other), before.entries.row(other))
    }
}

// Each entry is as it was, but dated in this course's zone if it has a time.
pub spec fn are_redated(before: Entries, after: Entries, course: Course) -> Bool {
  opaque
  every id: Text {
    match before.row(id) {
      some(row) => after.row(id) == Private(row.owner, opened(row).redated(course))
      none => after.row(id) is none
    }
  }
}

// Rule 8: a status comes from the entries and the skills alone, so every status is as it was.
pub spec fn State.differs_only_in_names(self, before: State) -> Bool {
  identical(self, State { ..before, names: @names })
}
