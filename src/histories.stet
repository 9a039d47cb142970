// Finding one learner's observations of one skill among the saved entries.
part of state

spec fn is_about(row: Private<Entry>, learner_id: Str, skill_id: Str) -> Bool {
  row.owner == learner_id and opened(row).skill_id == skill_id
}

spec fn State.rows_about(self, learner_id: Str, skill_id: Str) -> List<(Text, Private<Entry>)> {
  @entries.entries().filter(((_, row)) => is_about(row, learner_id, skill_id))
}

// What a history is, said without the index that finds it.
pub spec fn State.observations_of(self, learner_id: Str, skill_id: Str) -> List<Observation> {
  @rows_about(learner_id, skill_id).map(((_, row)) => opened(row).observation)
}

// Returns the observations of one skill for the learner whom `reader` is for, oldest first.
pub fn State.history(self, reader: Reader, skill_id: Str) -> List<Observation> {
  claim identical(result, @observations_of(reader.owner, skill_id))

  found = @entries.all_with_key(it => it.history, (reader.owner, skill_id)).to_list()
  prove every id: Text {
    if @has_entry_about(id, reader.owner, skill_id) { found.map(row => row.0).has(id) }
  }

  proof only_one_listing(self, reader.owner, skill_id, found)
  found.filter_map(((_, row)) => copy row.read(reader)?.observation)
}

pub fn State.latest_entry_id(self, learner_and_skill: (Text, Text)) -> Text? {
  @entries.all_with_key(it => it.history, learner_and_skill).keys().last()
}

pub spec fn State.is_still_to_show(self, learner_id: Str, skill_id: Str) -> Bool {
  opaque
  @skills.row(skill_id) is some(skill)
    and not skill.is_retired
    and not signoff.is_confirmed(@observations_of(learner_id, skill_id), skill.details.gap_days)
}

pub spec fn State.has_entry_about(self, id: Text, learner_id: Str, skill_id: Str) -> Bool {
  @entries.row(id) is some(row) and is_about(row, learner_id, skill_id)
}

pub spec fn State.entry(self, id: Text) -> Entry? { opened(try @entries.row(id)) }

pub spec fn State.has_entry_by(self, id: Text, observer_id: Str) -> Bool {
  @entries.row(id) is some(row) and opened(row).observation.observer_id == observer_id
}

pub spec fn State.has_new_entry_about(self, before: State, learner_id: Str, skill_id: Str) -> Bool {
  any id: Text {
    before.entries.row(id) is none and @has_entry_about(id, learner_id, skill_id)
  }
}

// No entry has changed since `before`, and any that's new is this one.
pub spec fn State.adds_only(self, before: State, learner_id: Str, entry: Entry) -> Bool {
  every id: Text {
    identical(@entries.row(id), before.entries.row(id))
      or (before.entries.row(id) is none
        and @entries.row(id) is some(row)
        and row.owner == learner_id
        and opened(row) == entry)
  }
}

pub spec fn is_touched(before: State, after: State, learner_id: Str, skill_id: Str) -> Bool {
  any id: Text {
    not identical(before.entries.row(id), after.entries.row(id))
      and (before.has_entry_about(id, learner_id, skill_id)
        or after.has_entry_about(id, learner_id, skill_id))
  }
}

pub proof fn untouched_histories_stay(before: State, after: State) {
  claim every key: (Text, Text) {
    if not is_touched(before, after, key.0, key.1) {
      identical(after.observations_of(key.0, key.1), before.observations_of(key.0, key.1))
    }
  } by {
    rows_about_lists(before, key.0, key.1)
    only_one_listing(after, key.0, key.1, before.rows_about(key.0, key.1))
  }
}

// These rows are all the entries about a learner's skill and no others, in the order of their ids.
spec fn State.is_listing(
  self,
  learner_id: Str,
  skill_id: Str,
  rows: [(Text, Private<Entry>)],
) -> Bool {
  ids = rows.map(row => row.0)
  ids.strictly_sorted((a, b) => a < b)
    and (every (id, row) in rows {
      identical(@entries.row(id), some(row)) and is_about(row, learner_id, skill_id)
    })
    and every id: Text {
      if @has_entry_about(id, learner_id, skill_id) { ids.has(id) }
    }
}

proof fn rows_about_lists(db: State, learner_id: Str, skill_id: Str) {
  claim db.is_listing(learner_id, skill_id, db.rows_about(learner_id, skill_id))

  rows = db.rows_about(learner_id, skill_id)
  prove every id: Text {
    if db.has_entry_about(id, learner_id, skill_id) { rows.map(row => row.0).has(id) }
  } by {
    prove any (other, _) in db.entries.entries() { other == id }
    prove any (other, _) in rows { other == id }
  }
}

proof fn only_one_listing(
  db: State,
  learner_id: Str,
  skill_id: Str,
  rows: [(Text, Private<Entry>)],
) {
  require db.is_listing(learner_id, skill_id, rows)
  claim identical(rows, db.rows_about(learner_id, skill_id))

  wanted = db.rows_about(learner_id, skill_id)
  rows_about_lists(db, learner_id, skill_id)
  (ids, wanted_ids) = (rows.map(row => row.0), wanted.map(row => row.0))
  prove every id in wanted_ids { db.has_entry_about(id, learner_id, skill_id) and ids.has(id) }
  prove every id in ids {
    db.has_entry_about(id, learner_id, skill_id) and wanted_ids.has(id)
  }

  same_members_sorted(ids, wanted_ids, (a, b) => a < b)
  prove rows.size == wanted.size
  prove every i in 0..rows.size {
    ids[i] == wanted_ids[i] and identical(rows[i].1, wanted[i].1)
  }
}

// The two are the same but for the note in one entry.
pub spec fn differ_in_one_note(a: State, b: State, id: Text) -> Bool {
  (some(was), some(entry)) = (a.entry(id), b.entry(id)) else return false
  identical(b, State { ..a, entries: b.entries })
    and (every other: Text {
      other == id or identical(b.entries.row(other), a.entries.row(other))
    })
    and b.entries.row(id)?.owner == a.entries.row(id)?.owner
    and entry == Entry {
      ..was,
      observation: Observation { ..was.observation, note: entry.observation.note },
    }
}

pub proof fn history_keeps_all_but_a_note(
  a: State,
  b: State,
  id: Text,
  learner_id: Str,
  skill_id: Str,
) {
  require differ_in_one_note(a, b, id)
  claim signoff.differ_only_in_notes(
    a.observations_of(learner_id, skill_id),
    b.observations_of(learner_id, skill_id),
  )

  rows = a.rows_about(learner_id, skill_id)
  new_rows = rows.map(((key, row)) => (key, b.entries.row(key) else row))
  rows_about_lists(a, learner_id, skill_id)
  prove identical(new_rows.map(row => row.0), rows.map(row => row.0))
  prove every key: Text {
    a.has_entry_about(key, learner_id, skill_id) == b.has_entry_about(key, learner_id, skill_id)
  }

  only_one_listing(b, learner_id, skill_id, new_rows)
}
