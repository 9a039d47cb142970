// Finding one learner's observations of one skill among the saved entries.
part of state

spec fn is_about(row: Private<Entry>, learner_id: Str, skill_id: Str) -> Bool {
  row.owner == learner_id and opened(row).skill_id == skill_id
}

spec fn State.rows_about(self, learner_id: Str, skill_id: Str) -> List<(Text, Private<Entry>)> {
  @entries.entries().filter(((_, row)) => is_about(row, learner_id, skill_id))
}

// What a history is, said without the index that finds it.
pub spec fn State.observations_of(self, learner_id: Str, skill_id: Str) -> List<Observation> {
  @rows_about(learner_id, skill_id).map(((_, row)) => opened(row).observation)
}

// Returns the observations of one skill for the learner whom `reader` is for, oldest first.
pub fn State.history(self, reader: Reader, skill_id: Str) -> List<Observation> {
  claim identical(result, @observations_of(reader.owner, skill_id))

  found = @entries.all_with_key(it => it.history, (reader.owner, skill_id)).to_list()

  // The index and the table give the same ids, and both give them in order.
  spec wanted = @rows_about(reader.owner, skill_id)
  spec found_ids = found.map(row => row.0)
  spec wanted_ids = wanted.map(row => row.0)
  prove every (id, row) in found {
    @entries.row(id) == row and is_about(row, reader.owner, skill_id)
  }

  prove every (id, row) in wanted {
    @entries.row(id) == row and is_about(row, reader.owner, skill_id)
  }

  prove every id: Text {
    if @entries.row(id) is some(row) and is_about(row, reader.owner, skill_id) { found_ids.has(id) }
  }

  prove every id in wanted_ids { found_ids.has(id) }
  prove every (id, _) in found {
    any (other, _) in @entries.entries() { other == id }
  }

  prove every (id, _) in found {
    any (other, _) in wanted { other == id }
  }

  prove every id in found_ids { wanted_ids.has(id) }
  proof same_members_sorted(found_ids, wanted_ids, (a, b) => a < b)
  prove found.size == wanted.size
  prove every i in 0..found.size {
    found_ids[i] == wanted_ids[i] and identical(found[i].1, wanted[i].1)
  }

  found.filter_map(((_, row)) => copy row.read(reader)?.observation)
}

pub fn State.latest_entry_id(self, learner_and_skill: (Text, Text)) -> Text? {
  @entries.all_with_key(it => it.history, learner_and_skill).keys().last()
}
