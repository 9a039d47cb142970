// These tests break each rule in `State.rules` on purpose. The mutations never do, so nothing else
// would notice if a rule were weakened or removed.

// Ines is the instructor, Ann and Bo are assistants, and anyone else is a learner.
table role_of(user_id: Str) -> Role {
  "ines"        => :instructor
  "ann" or "bo" => :assistant
  else          => :learner
}

fn sample_state() -> State {
  var db = State {}
  db.skills.insert("knots", Skill { details: SkillDetails { title: "Knots", gap_days: 7 } })
  db
}

// Returns whether the rules let `user_id` make this edit to the sample.
fn is_allowed(user_id: Str, make_edit: fn(edit State)) -> Bool {
  before = sample_state()
  var after = copy before
  var tx = saved_state.fake_tx(user_id, Moment.epoch(), role_of(user_id).rank())
  make_edit(edit after)
  saved_state.run_rules(before, after, edit tx)
  tx.broken_rule is none
}

test "only an instructor sets someone else's name" {
  expect is_allowed(each("lea", "ines"), db => db.names.put("lea", "Lea"))
  expect not is_allowed(each("max", "ann"), db => db.names.put("lea", "Lea"))
}

test "only an instructor changes the skills" {
  easier = Skill { details: SkillDetails { title: "Knots", gap_days: 0 } }
  id = each("knots", "new")
  expect is_allowed("ines", db => db.skills.put(id, easier))
  expect not is_allowed(each("lea", "ann"), db => db.skills.put(id, easier))
}

test "only an instructor changes the course" {
  expect is_allowed("ines", db => { db.course.zone = "Asia/Tokyo" })
  expect not is_allowed(each("lea", "ann"), db => { db.course.zone = "Asia/Tokyo" })
}
