// Lemmas about histories. The later ones rest on the first: a history's rows can only be listed in
// one way.
part of state

// These rows are all the entries about a learner's skill and no others, in the order of their ids.
spec fn State.is_listing(
  self,
  learner_id: Str,
  skill_id: Str,
  rows: [(Text, Private<Entry>)],
) -> Bool {
  ids = rows.map(row => row.0)
  ids.strictly_sorted((a, b) => a < b)
    and (every (id, row) in rows {
      identical(@entries.row(id), some(row)) and is_about(row, learner_id, skill_id)
    })
    and every id: Text {
      if @has_entry_about(id, learner_id, skill_id) { ids.has(id) }
    }
}

proof fn rows_about_lists(db: State, learner_id: Str, skill_id: Str) {
  claim db.is_listing(learner_id, skill_id, db.rows_about(learner_id, skill_id))

  rows = db.rows_about(learner_id, skill_id)
  prove every id: Text {
    if db.has_entry_about(id, learner_id, skill_id) { rows.map(row => row.0).has(id) }
  } by {
    prove any (other, _) in db.entries.entries() { other == id }
    prove any (other, _) in rows { other == id }
  }
}

proof fn only_one_listing(
  db: State,
  learner_id: Str,
  skill_id: Str,
  rows: [(Text, Private<Entry>)],
) {
  require db.is_listing(learner_id, skill_id, rows)
  claim identical(rows, db.rows_about(learner_id, skill_id))

  wanted = db.rows_about(learner_id, skill_id)
  rows_about_lists(db, learner_id, skill_id)
  (ids, wanted_ids) = (rows.map(row => row.0), wanted.map(row => row.0))
  prove every id in wanted_ids { db.has_entry_about(id, learner_id, skill_id) and ids.has(id) }
  prove every id in ids {
    db.has_entry_about(id, learner_id, skill_id) and wanted_ids.has(id)
  }

  same_members_sorted(ids, wanted_ids, (a, b) => a < b)
  prove rows.size == wanted.size
  prove every i in 0..rows.size {
    ids[i] == wanted_ids[i] and identical(rows[i].1, wanted[i].1)
  }
}

// One of this history's entries differs between the two.
pub spec fn is_touched(before: State, after: State, learner_id: Str, skill_id: Str) -> Bool {
  any id: Text {
    not identical(before.entries.row(id), after.entries.row(id))
      and (before.has_entry_about(id, learner_id, skill_id)
        or after.has_entry_about(id, learner_id, skill_id))
  }
}

pub proof fn untouched_histories_stay(before: State, after: State) {
  claim every key: (Text, Text) {
    if not is_touched(before, after, key.0, key.1) {
      identical(after.observations_of(key.0, key.1), before.observations_of(key.0, key.1))
    }
  } by {
    rows_about_lists(before, key.0, key.1)
    only_one_listing(after, key.0, key.1, before.rows_about(key.0, key.1))
  }
}

// The two are the same but for the note in one entry.
pub spec fn differ_in_one_note(a: State, b: State, id: Text) -> Bool {
  (some(was), some(entry)) = (a.entry(id), b.entry(id)) else return false
  identical(b, State { ..a, entries: b.entries })
    and (every other: Text {
      other == id or identical(b.entries.row(other), a.entries.row(other))
    })
    and b.entries.row(id)?.owner == a.entries.row(id)?.owner
    and entry == Entry {
      ..was,
      observation: Observation { ..was.observation, note: entry.observation.note },
    }
}

pub proof fn history_keeps_all_but_a_note(
  a: State,
  b: State,
  id: Text,
  learner_id: Str,
  skill_id: Str,
) {
  require differ_in_one_note(a, b, id)
  claim signoff.differ_only_in_notes(
    a.observations_of(learner_id, skill_id),
    b.observations_of(learner_id, skill_id),
  )

  rows = a.rows_about(learner_id, skill_id)
  new_rows = rows.map(((key, row)) => (key, b.entries.row(key) else row))
  rows_about_lists(a, learner_id, skill_id)
  prove identical(new_rows.map(row => row.0), rows.map(row => row.0))
  prove every key: Text {
    a.has_entry_about(key, learner_id, skill_id) == b.has_entry_about(key, learner_id, skill_id)
  }

  only_one_listing(b, learner_id, skill_id, new_rows)
}
