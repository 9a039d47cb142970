// These tests break each rule in `State.rules` on purpose. The mutations never do, so nothing else
// would notice if a rule were weakened or removed.
import ../share/inputs { GapDays, Verdict }

// Ines is the instructor, Ann and Bo are assistants, and anyone else is a learner.
table role_of(user_id: Str) -> Role {
  "ines"        => :instructor
  "ann" or "bo" => :assistant
  else          => :learner
}

// A week ago Ann passed Lea at knots. Lea and Ann are both waiting to be watched.
fn sample_state() -> State {
  var db = State {}
  db.skills.insert("knots", Skill { details: SkillDetails { title: "Knots", gap_days: 7 } })
  first = Entry { ..pass_by("ann", days_ago: 7), answered: asking("At the dock") }
  db.entries.insert("1", Private("lea", first))
  for id in ["lea", "ann"] { db.requests.insert((id, "knots"), asking("")) }
  db
}

const now = Moment.epoch()

fn asking(message: Message) -> Request { Request { asked_at: now, message } }

fn pass_by(observer_id: Str, days_ago: Int = 0) -> Entry {
  recorded_at = now - 24h * days_ago
  day = time.date(recorded_at)
  Entry {
    skill_id: "knots",
    observation: Observation { observer_id, verdict: :pass, note: "Good.", day },
    recorded_at,
  }
}

// Returns the name of the first rule that's broken, or "".
fn broken_between(before: State, after: State, user_id: Str) -> Text {
  var tx = saved_state.fake_tx(user_id, now, role_of(user_id).rank())
  saved_state.run_rules(before, after, edit tx)
  if tx.broken_rule is some(rule) { "{rule.text()}" } else { "" }
}

// The same, for an edit that `user_id` makes to the sample.
fn broken_by(user_id: Str, make_edit: fn(edit State)) -> Text {
  before = sample_state()
  var after = copy before
  make_edit(edit after)
  broken_between(before, after, user_id)
}

fn is_allowed(user_id: Str, make_edit: fn(edit State)) -> Bool {
  broken_by(user_id, make_edit) == ""
}

// Like `broken_by`, where `prepare` has first changed the sample.
fn broken_after(prepare: fn(edit State), user_id: Str, make_edit: fn(edit State)) -> Text {
  var before = sample_state()
  prepare(edit before)
  var after = copy before
  make_edit(edit after)
  broken_between(before, after, user_id)
}

// ## The course and its skills

test "only an instructor changes the skills" {
  easier = Skill { details: SkillDetails { title: "Knots", gap_days: 0 } }
  id = each("knots", "new")
  expect is_allowed("ines", db => db.skills.put(id, easier))
  expect not is_allowed(each("lea", "ann"), db => db.skills.put(id, easier))
}

test "a skill is never deleted" {
  expect broken_by("ines", db => db.skills.remove("knots")) == "a skill is never deleted"
}

test "only an instructor changes the course" {
  expect is_allowed("ines", db => { db.course.zone = "Asia/Tokyo" })
  expect not is_allowed(each("lea", "ann"), db => { db.course.zone = "Asia/Tokyo" })
}

// ## Requests

fn withdraw_and_ask(edit db: State, learner_id: Str, message: Message) {
  var entry = opened(db.entries.get("1") else panic("it's in the sample"))
  entry.observation.is_withdrawn = true
  db.entries.put("1", Private("lea", entry))
  db.requests.put((learner_id, "knots"), Request { ..asking(message), put_back_from: "1" })
}

test "a request is the learner's own, or theirs put back" {
  expect is_allowed("max", db => db.requests.put(("max", "knots"), asking("")))
  expect may_put_back("ann", db => withdraw_and_ask(edit db, "lea", "At the dock"))
  expect not may_put_back("ann", db => withdraw_and_ask(edit db, "lea", "Forged"))
  expect not may_put_back("ann", db => withdraw_and_ask(edit db, "max", "At the dock"))
  unwithdrawn = Request { ..asking("At the dock"), put_back_from: each(none, "1") }
  expect not may_put_back(each("ann", "ines"), db => db.requests.put(("lea", "knots"), unwithdrawn))
}

// Like `is_allowed`, where Lea isn't waiting.
fn may_put_back(user_id: Str, make_edit: fn(edit State)) -> Bool {
  broken_after(db => db.requests.remove(("lea", "knots")), user_id, make_edit) == ""
}

test "a request that's put back doesn't replace a newer one" {
  expect not is_allowed("ann", db => withdraw_and_ask(edit db, "lea", "At the dock"))
}

test "nobody loses their place in the queue without a reason" {
  expect is_allowed(each("lea", "ines"), db => db.requests.remove(("lea", "knots")))
  expect broken_by(each("max", "bo"), db => db.requests.remove(("lea", "knots")))
    == "nobody loses their place in the queue without a reason"
}

test "a learner doesn't end their own request while it's held" {
  rule = "a learner doesn't end their own request while it's held"
  expect rule == broken_at_bench("lea", it => it.db.requests.remove(("lea", "knots")))
  expect rule == broken_at_bench("lea", it => it.db.requests.put(("lea", "knots"), asking("Anew")))
  expect broken_at_bench("max", it => it.db.requests.remove(("max", "knots"))) == ""
  expect broken_at_bench("ines", it => it.db.requests.remove(("lea", "knots"))) == ""
}

// ## Recording an observation

// Saves an entry as the answer to the learner's request, if they have one.
fn broken_by_recording(user_id: Str, learner_id: Str, entry: Entry) -> Text {
  broken_by(user_id, db => {
    answered = db.requests.get((learner_id, "knots"))
    db.entries.put("2", Private(learner_id, Entry { ..entry, answered }))
    db.requests.remove((learner_id, "knots"))
  })
}

test "only observers record, in their own name and dated today" {
  rule = "only observers record, in their own name and dated today"
  expect broken_by_recording("bo", "lea", pass_by("bo")) == ""
  expect broken_by_recording("max", "lea", pass_by("max")) == rule
  expect broken_by_recording(each("ann", "ines"), "lea", pass_by("bo")) == rule
  expect broken_by_recording("ines", "lea", pass_by("ines", days_ago: each(-1, 1))) == rule
  mistimed = Entry { ..pass_by("bo"), recorded_at: each(none, now + 1h) }
  expect broken_by_recording("bo", "lea", mistimed) == rule
}

test "nobody records an observation of themselves" {
  expect broken_by_recording("bo", "ann", pass_by("bo")) == ""
  user_id = each("ann", "ines")
  expect broken_by_recording(user_id, user_id, pass_by(user_id))
    == "nobody records an observation of themselves"
}

test "an assistant only answers a request that they could advance" {
  expect broken_by_recording("ines", "max", pass_by("ines")) == ""
  expect broken_by_recording("ann", each("lea", "max"), pass_by("ann"))
    == "an assistant only answers a request that they could advance"
}

test "while someone holds a learner's request, nobody else observes that learner" {
  rule = "while someone holds a learner's request, nobody else observes that learner"
  caller = each("ann", "bo", "ines")
  broken = broken_at_bench(caller, it => {
    it.db.entries.put("2", Private("lea", Entry { ..pass_by(it.tx.user_id), answered: asking("") }))
    it.db.requests.remove(("lea", "knots"))
    it.db.holds.remove("lea")
  })

  expect broken == if caller == "ann" { "" } else { rule }
}

test "a verdict ends the request that it answers, and keeps a true copy" {
  rule = "a verdict ends the request that it answers, and keeps a true copy"
  answer = Entry { ..pass_by("ines"), answered: asking("") }
  expect broken_by("ines", db => db.entries.put("2", Private("ann", answer))) == rule
  expect broken_by("ines", db => db.entries.put("2", Private("max", answer))) == rule

  untrue = Entry { ..answer, answered: each(none, asking("Forged")) }
  expect rule == broken_by("ines", db => {
    db.entries.put("2", Private("ann", untrue))
    db.requests.remove(("ann", "knots"))
  })
}

test "a new observation comes last in its history" {
  (id, rule) = each(("2", ""), ("0", "a new observation comes last in its history"))
  expect rule == broken_by("bo", db => {
    db.entries.put(id, Private("lea", Entry { ..pass_by("bo"), answered: asking("") }))
    db.requests.remove(("lea", "knots"))
  })
}

// ## Changing an observation

fn may_edit_entry(user_id: Str, owner: Str = "lea", change: fn(edit Observation)) -> Bool {
  var entry = opened(sample_state().entries.get("1") else panic("it's in the sample"))
  change(edit entry.observation)
  is_allowed(user_id, db => db.entries.put("1", Private(owner, entry)))
}

test "an observation only changes when its observer withdraws it" {
  expect may_edit_entry("ann", seen => { seen.is_withdrawn = true })
  expect not may_edit_entry(each("lea", "bo", "ines"), seen => { seen.is_withdrawn = true })
  expect not may_edit_entry("ann", owner: "max", seen => { seen.is_withdrawn = true })
  expect not may_edit_entry("ann", seen => { seen.verdict = :miss })
  expect not is_allowed(each("ann", "ines"), db => db.entries.remove("1"))
}

test "only someone who is an observer now changes an observation" {
  role = each(Role.learner, Role.assistant, Role.instructor)
  var before = sample_state()
  before.requests.remove(("lea", "knots"))
  var after = copy before
  withdraw_and_ask(edit after, "lea", "At the dock")
  var tx = saved_state.fake_tx("ann", now, role.rank())
  saved_state.run_rules(before, after, edit tx)
  expect (tx.broken_rule is none) == (role != :learner)
}

test "a new time zone changes nothing in an observation but its date" {
  (verdict, is_withdrawn) = each((Verdict.pass, false), (Verdict.miss, false), (Verdict.pass, true))
  expect (verdict == :pass and not is_withdrawn) == is_allowed("ines", db => {
    db.course.zone = "Pacific/Honolulu"
    var entry = opened(db.entries.get("1") else panic("it's in the sample"))
    day = time.date(now - 24h * 8)
    entry.observation = Observation { ..entry.observation, day, verdict, is_withdrawn }
    db.entries.put("1", Private("lea", entry))
  })
}

test "a withdrawn observation can't be restored" {
  var before = sample_state()
  withdraw_and_ask(edit before, "lea", "At the dock")
  var after = copy before
  after.entries.put("1", sample_state().entries.get("1") else panic("it's in the sample"))
  expect broken_between(before, after, "ann")
    == "an observation only changes when its observer withdraws it, or a new zone redates it"
}

// At midnight in UTC, it's still the day before in Honolulu.
test "every observation is dated in the course's time zone" {
  expect broken_by("ines", db => { db.course.zone = "Pacific/Honolulu" })
    == "every observation is dated in the course's time zone"
}

// ## Holds

// Accounts get ids of their own, so these tests name people by them.
data Bench { db: State, tx: saved_state.Tx, ann: Text, bo: Text }

// Ann and Bo are assistants, and Ann holds Lea's request. Max and Bo are waiting too.
fn bench(caller: Str) -> Bench {
  var setup = saved_state.fake_tx("ines", now, Role.instructor.rank())
  ids = ["ann", "bo"].map(name => {
    id = members.add_account(edit setup, name, members.no_password(), database).id
    members.set_role(edit setup, id, Role.assistant.rank(), members.allowed_by_app(), database)
    id
  })

  (ann, bo) = (ids[0], ids[1])
  var db = sample_state()
  for id in ["max", bo] { db.requests.insert((id, "knots"), asking("")) }
  db.holds.insert("lea", hold_by(ann, 10m))
  user_id = if caller == "ann" { ann } else if caller == "bo" { bo } else { Text(caller) }
  var tx = saved_state.fake_tx(user_id, now, role_of(caller).rank())
  tx.members = setup.members
  Bench { db, tx, ann, bo }
}

fn hold_by(observer_id: Str, lasting: Duration = 30m) -> Hold {
  Hold { id: "1", skill_id: "knots", observer_id, ends_at: now + lasting }
}

fn broken_at_bench(caller: Str, make_edit: fn(edit Bench)) -> Text {
  before = bench(caller)
  var after = copy before
  make_edit(edit after)
  saved_state.run_rules(before.db, after.db, edit after.tx)
  broken = if after.tx.broken_rule is some(rule) { "{rule.text()}" } else { "" }

  // A fake change is blamed for the roles that set it up, but only after the other rules pass.
  if broken == "only an instructor changes anyone's role" { "" } else { broken }
}

// Returns whose holds the edit has ended. Those are removed before the rules run, so none breaks.
fn ended_by(make_edit: fn(edit Bench)) -> List<Text> {
  expect broken_at_bench("ines", make_edit) == ""
  var after = bench("ines")
  make_edit(edit after)
  after.db.ended_holds(after.tx.members, after.db.present(now))
}

test "a hold is on a waiting request that its holder, who is an observer, could advance now" {
  expect ended_by(_ => {}).is_empty()
  expect ended_by(it => it.db.requests.remove(("lea", "knots"))) == ["lea"]
  expect ended_by(it => set_knots(edit it.db, gap_days: 8)) == ["lea"]
  expect ended_by(it => it.db.holds.put("max", hold_by("lea"))) == ["max"]
  expect ended_by(it => it.db.holds.put("lea", hold_by(it.ann, 0s))) == ["lea"]
  expect ended_by(it => it.db.holds.put(it.bo, hold_by(it.bo))).size == 1
  demoted = ended_by(it => {
    members.set_role(edit it.tx, it.ann, Role.learner.rank(), members.allowed_by_app(), database)
  })

  disabled = ended_by(it => members.disable(edit it.tx, it.ann, members.allowed_by_app(), database))
  expect demoted == ["lea"] and disabled == ["lea"]
}

fn sent(hold: Hold, by: Str) -> Hold { Hold { ..hold, sender_id: by } }

test "a hold is the caller's own or newly sent, for 30 minutes, and is taken from nobody" {
  rule = "a hold is the caller's own or newly sent, for 30 minutes, and is taken from nobody"
  expect broken_at_bench("bo", it => it.db.holds.put("max", hold_by(it.bo))) == ""
  expect broken_at_bench("ann", it => it.db.holds.put("lea", hold_by(it.ann))) == ""
  expect broken_at_bench("ines", it => it.db.holds.put("max", hold_by(it.bo))) == rule
  expect broken_at_bench("bo", it => it.db.holds.put("max", hold_by(it.bo, 31m))) == rule
  expect broken_at_bench("bo", it => it.db.holds.put("lea", hold_by(it.bo))) == rule

  expect rule == broken_at_bench("ines", it => it.db.holds.put("lea", hold_by(it.ann)))
  expect rule
    == broken_at_bench("ines", it => it.db.holds.put("max", sent(hold_by(it.bo, 31m), "ines")))
  expect rule == broken_at_bench("ines", it => it.db.holds.put("lea", sent(hold_by(it.bo), "ines")))
  expect rule == broken_at_bench("ann", it => it.db.holds.put("lea", sent(hold_by(it.ann), "ines")))
}

test "only an instructor sends anyone, and in their own name" {
  rule = "only an instructor sends anyone, and in their own name"
  (caller, is_own_name) = (each("ines", "ann", "bo", "max"), each(true, false))
  broken = broken_at_bench(caller, it => {
    it.db.holds.put("max", sent(hold_by(it.bo), if is_own_name { it.tx.user_id } else { "jo" }))
  })

  expect broken == if caller == "ines" and is_own_name { "" } else { rule }
}

test "an observer holds at most one request" {
  expect broken_at_bench("ann", it => it.db.holds.put("max", hold_by(it.ann)))
    == "an observer holds at most one request"
  expect broken_at_bench("ines", it => it.db.holds.put("max", sent(hold_by(it.ann), "ines")))
    == "an observer holds at most one request"
}

test "only its holder or an instructor ends a hold that could go on" {
  expect broken_at_bench(each("ann", "ines"), it => it.db.holds.remove("lea")) == ""
  expect broken_at_bench(each("bo", "lea", ""), it => it.db.holds.remove("lea"))
    == "only its holder or an instructor ends a hold that could go on"
}

// ## People

test "only an instructor sets someone else's name" {
  expect is_allowed(each("lea", "ines"), db => db.names.put("lea", "Lea"))
  expect not is_allowed(each("max", "ann"), db => db.names.put("lea", "Lea"))
}

test "an observation's learner and observer keep their names" {
  id = each("lea", "ann", "max")
  broken = broken_after(db => db.names.put(id, "A name"), "ines", db => db.names.remove(id))
  expect (broken == "") == (id == "max")
}

test "only an instructor changes anyone's role" {
  user_id = each("lea", "ann", "ines")
  var tx = saved_state.fake_tx(user_id, now, role_of(user_id).rank())
  max = members.add_account(edit tx, "max", members.no_password(), database)
  members.set_role(edit tx, max.id, Role.assistant.rank(), members.allowed_by_app(), database)
  db = sample_state()
  saved_state.run_rules(db, db, edit tx)
  expect (tx.broken_rule is none) == (user_id == "ines")
}

// ## No request waits on a retired or confirmed skill

fn add_second_pass(edit db: State) {
  db.entries.put("3", Private("lea", Entry { ..pass_by("bo"), answered: asking("") }))
}

fn set_knots(edit db: State, gap_days: GapDays = 7, is_retired: Bool = false) {
  db.skills.put("knots", Skill { details: SkillDetails { title: "Knots", gap_days }, is_retired })
}

test "nobody asks for a retired or confirmed skill" {
  rule = "nobody asks for a retired or confirmed skill"
  expect broken_by("lea", db => db.requests.put(("lea", "unknown"), asking(""))) == rule

  is_retired = each(false, true)
  expect rule == broken_after(
    db => {
      for id in ["lea", "ann"] { db.requests.remove((id, "knots")) }
      if is_retired { set_knots(edit db, is_retired: true) } else { add_second_pass(edit db) }
    },
    "lea",
    db => db.requests.put(("lea", "knots"), asking("")),
  )
}

test "a withdrawal that confirms a skill ends its request" {
  var miss = pass_by("ines")
  miss.observation.verdict = :miss
  var withdrawn = copy miss
  withdrawn.observation.is_withdrawn = true
  is_ended = each(false, true)
  broken = broken_after(
    db => {
      db.entries.put("2", Private("lea", miss))
      add_second_pass(edit db)
    },
    "ines",
    db => {
      db.entries.put("2", Private("lea", withdrawn))
      if is_ended { db.requests.remove(("lea", "knots")) }
    },
  )

  rule = "an observation or a withdrawal that confirms a skill ends its request"
  expect broken == if is_ended { "" } else { rule }
}

test "retiring a skill or changing its gap ends the requests that it settles" {
  rule = "retiring a skill or changing its gap ends the requests that it settles"
  expect is_allowed("ines", db => set_knots(edit db, gap_days: 0))
  expect broken_by("ines", db => set_knots(edit db, is_retired: true)) == rule
  expect rule == broken_after(
    db => {
      set_knots(edit db, gap_days: 8)
      add_second_pass(edit db)
    },
    "ines",
    db => set_knots(edit db, gap_days: 7),
  )
}

fn move_to_honolulu(edit db: State) {
  db.course.zone = "Pacific/Honolulu"
  for (id, stored) in db.entries.all().to_list() {
    var entry = opened(stored)
    entry.observation.day = time.date((entry.recorded_at else panic("each has a time")) - 10h)
    db.entries.put(id, Private(stored.owner, entry))
  }
}

test "a new time zone that confirms a skill ends its request" {
  rule = "an observation or a withdrawal that confirms a skill ends its request"
  expect rule == broken_after(
    db => {
      set_knots(edit db, gap_days: 8)
      db.entries.put("3", Private("lea", Entry { ..pass_by("bo"), recorded_at: now + 12h }))
    },
    "ines",
    db => move_to_honolulu(edit db),
  )
}

// ## How long the rules take

// If the rules read a history or a table once for each entry, this would take minutes.
test "a change to every entry is checked in one pass, however they're spread" {
  set_time_limit(1m)
  (learners, skills) = each((1, 1), (5_000, 1), (1, 5_000), (70, 71))
  var before = sample_state()
  for i in 0..20_000 {
    (learner_id, skill_id) = ("learner {i % learners}", "skill {i % skills}")
    var miss = Entry { ..pass_by("bo"), skill_id }
    miss.observation.verdict = :miss
    before.skills.put(skill_id, Skill { details: SkillDetails { title: skill_id } })
    before.requests.put((learner_id, skill_id), asking(""))
    before.entries.put("2-{i}", Private(learner_id, miss))
  }

  var after = copy before
  move_to_honolulu(edit after)
  expect broken_between(before, after, "ines") == ""
}
