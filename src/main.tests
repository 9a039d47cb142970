// The whole server against a plain model. Each step is taken on both, which have to agree on
// whether it's allowed, and then on all that everyone is shown.
import calls { Edit, Seen }
import random
import time { TimeOfDay }
import server/scenarios { TestClient, kill, start, wait }
import ../share/inputs { SkillDetails, Verdict }
import ../share/progress { Remark, outline_of }
import ./checklist
import ./holds
import ./model { Ask, Mark, Model, Person, Taken, Topic, Zone, date_of }
import ./overview { OpenRequest }
import ./people
import ./queue { Waiting }
import ./recorded
import ./requests
import ./sending
import ./skills
import ./spot_checks
import ./testing/accounts { assistant, id_of, invited, signed_in, take_name }
import ./testing/scenes
import ./testing/steps { hold_id, new_skill, newest_id, sending_to, set_zone, taking }

// `stet eval src/main.stet` looks in this file for how to start a scene.
fn play(scene: fn()) { scenes.play(scene) }

type Gap = Int where 0 <= it <= 3
type Hours = Int where 1 <= it <= 72
type Press = keep | hand_back | free

// `withdraw` counts back from the newest observation, and is tried by `by` or else its observer.
// `press` does the same with the holds that there have been, whether or not they've ended, and
// `send` with the requests.
type Step =
  | ask(learner: Person, topic: Topic)
  | cancel(learner: Person, topic: Topic)
  | answer(observer: Person, learner: Person, topic: Topic, verdict: Verdict)
  | take_request(observer: Person, learner: Person, topic: Topic)
  | send(observer: Person, back: u8, by: Person)
  | press(Press, back: u8, by: Person?)
  | spot_check(learner: Person, topic: Topic, verdict: Verdict)
  | withdraw(back: u8, by: Person?)
  | set_gap(Topic, Gap)
  | retire_or_restore(Topic)
  | rename(who: Person, after: Person)
  | promote_or_demote(Person)
  | disable_or_enable(Person)
  | move_to(Zone)
  | wait(Hours)
  | wait_ten_minutes
  | restart

// The lists are by person, by topic and by mark. `shown` has each request as it was last listed.
type Trial {
  model: Model,
  clients: List<TestClient>,
  person_ids: List<Text>,
  skill_ids: List<Text>,
  entry_ids: List<Text> = [],
  takes: List<(Taken, Text)> = [],        // each with its hold's id
  listed: List<(Ask, OpenRequest)> = [],  // each as the instructor was first shown it
  shown: Map<(Text, Text), Waiting> = Map(),
}

fn Trial.new(days_in: Int) -> Trial {
  wait(24h * days_in)
  model = Model { hour: 9 + 24 * days_in }
  clients = Person.all.map(who => match who {
    :instructor => signed_in(who.name)
    :lea => invited(who.name)
    else => assistant(who.name)
  })

  take_name(clients[0], "instructor")
  skill_ids = Topic.all.map(topic => new_skill(topic.name, model.gaps[Int(topic)]))
  person_ids = clients.map(it => id_of(it))
  Trial { model, clients, person_ids, skill_ids }
}

fn Trial.client(self, who: Person) -> TestClient { @clients[Int(who)] }

// A call holds what was typed and a few ids. One that grew with the saved data would in the end be
// too large to send.
fn Trial.post<T: Owned>(self, who: Person, mutation: calls.ExportCall<T>) -> scenarios.Reply {
  call = @client(who).new_call(mutation)
  expect call.body.size < 400
  call.send()
}

// The reply has to have just these people's email addresses, in this order, whichever fields
// they're in.
fn Trial.fetch<T: Owned>(self, who: Person, query: calls.ExportCall<T>, addresses: [Person]) -> T {
  sent = @client(who).post_call(query).body.split('"').list().filter(it => it.has('@'))
  expect sent.join(" ") == addresses.map(it => "{it.name}@example.com").join(" ")
  @client(who).send(query)
}

fn Trial.take_step(edit self, step: Step, number: Int) {
  (instructor, note, hour) = (@client(:instructor), "Note {number}", @model.hour)
  match step {
    :ask(learner, topic) => {
      is_allowed = @model.may_wait(learner, topic) and @model.ask_of(learner, topic) is none
      reply = @post(learner, Server.requests.ask(@skill_ids[Int(topic)], "{number}"))
      if is_accepted(reply, is_allowed) { @model.asks.push(Ask { learner, topic, place: number }) }
    }
    :cancel(learner, topic) => {
      ask = @model.ask_of(learner, topic)
      reply = @post(learner, Server.requests.cancel(@skill_ids[Int(topic)]))
      is_allowed = ask is not none and not @model.taken.any(it => ask == it.ask)
      if is_accepted(reply, is_allowed) { @model.asks.retain(it => ask != it) }
    }
    :answer(observer, learner, topic, verdict) => {
      seen = Seen.of(@last_shown(learner, topic) else return)
      is_allowed = @model.people().has(observer)
        and @model.queue(observer).any(it => it.learner == learner and it.topic == topic)
      reply = @post(observer, Server.queue.record(seen, verdict, note))
      if is_accepted(reply, is_allowed) {
        @record(Mark { learner, topic, observer, verdict, hour, note })
      }
    }
    :take_request(observer, learner, topic) => {
      request = taking(@last_shown(learner, topic) else return)
      (ask, held) = (@model.ask_of(learner, topic), copy @model.taken_by(observer))
      is_allowed = @model.people().has(observer)
        and @model.queue(observer).any(it => ask == it)
        and (held is none or held?.ask == ask)
      if is_accepted(@post(observer, request), is_allowed) and held is none and ask is some(asked) {
        taken = Taken { observer, ask: asked, take_number: number }
        @model.taken.push(taken)
        @takes.push((taken, hold_id(@client(observer))))
      }
    }
    :send(observer, back, by) => {
      if @listed.is_empty() { return }
      (ask, request) = copy @listed[@listed.size - 1 - Int(back) % @listed.size]
      reply = @post(by, sending_to(@person_ids[Int(observer)], request))
      if is_accepted(reply, by == :instructor and @model.may_be_sent(observer, ask)) {
        taken = Taken { observer, ask, take_number: number, sender: by }
        @model.taken.push(taken)
        @takes.push((taken, hold_id(@client(observer))))
      }
    }
    :press(button, back, by) => {
      if @takes.is_empty() { return }
      (taken, id) = copy @takes[@takes.size - 1 - Int(back) % @takes.size]
      (who, rightful) =
        (by else taken.observer, if button == :free { Person.instructor } else { taken.observer })
      at = @model.taken.find_where(it => it.take_number == taken.take_number)
      reply = @post(who, match button {
        :keep => Server.holds.keep(id)
        :hand_back => Server.holds.hand_back(id)
        :free => Server.holds.free(id)
      })

      if is_accepted(reply, who == rightful and at is not none) and at is some(i) {
        @model.taken[i].minutes_left = if button == :keep { 30 } else { 0 }
      }
    }
    :spot_check(learner, topic, verdict) => {
      id = @person_ids[Int(learner)]
      listed = instructor.send(Server.overview.checklist_of(id)).skills
      progress = listed.first_where(it => it.skill.title == topic.name) else return
      seen = Seen.of(outline_of(progress))
      reply = @post(:instructor, Server.spot_checks.record(id, seen, verdict, note))
      if is_accepted(
        reply,
        learner != :instructor and not @model.is_busy_for(:instructor, learner),
      ) {
        @record(Mark { learner, topic, observer: :instructor, verdict, hour, note })
      }
    }
    :withdraw(back, by) => {
      if @model.marks.is_empty() { return }
      at = @model.marks.size - 1 - Int(back) % @model.marks.size
      Mark { observer, is_withdrawn, .. } = @model.marks[at]
      who = by else observer
      is_allowed = who == observer
        and @model.people().has(who)
        and @model.observers.has(who)
        and not is_withdrawn
      reply = @post(who, Server.recorded.withdraw(@entry_ids[at]))
      if is_accepted(reply, is_allowed) { @model.withdraw(at) }
    }
    :set_gap(topic, gap_days) => {
      was = SkillDetails { title: topic.name, gap_days: @model.gaps[Int(topic)] }
      change = Edit.of(was, SkillDetails { ..was, gap_days })
      confirmed_before = Person.all.count(who => @model.standing(who, topic).status == :confirmed)
      warning = instructor.send(Server.skills.effect_of_gap(@skill_ids[Int(topic)], gap_days))
      _ = instructor.send(Server.skills.update(@skill_ids[Int(topic)], change))
      @model.gaps[Int(topic)] = gap_days
      gained =
        Person.all.count(who => @model.standing(who, topic).status == :confirmed) - confirmed_before
      expect (warning.gained, warning.lost) == (max(gained, 0), max(-gained, 0))
    }
    :retire_or_restore(topic) => {
      is_retired = toggle(edit @model.retired, topic)
      instructor.send(Server.skills.set_retired(@skill_ids[Int(topic)], is_retired))
    }
    :rename(who, after) => {
      if @model.disabled.has(who) { return }
      take_name(@client(who), after.name)
      @model.names[Int(who)] = after.name
    }
    :promote_or_demote(:instructor) | :disable_or_enable(:instructor) => {}
    :promote_or_demote(who) => {
      role: Role = if toggle(edit @model.observers, who) { :assistant } else { :learner }
      instructor.send(Server.people.set_role(@person_ids[Int(who)], role))
    }
    :disable_or_enable(who) => {
      is_disabled = toggle(edit @model.disabled, who)
      instructor.send(Server.people.set_disabled(@person_ids[Int(who)], is_disabled))
      if not is_disabled { @clients[Int(who)] = signed_in(who.name) }
    }
    :move_to(zone) => {
      set_zone(zone.id)
      @model.zone = zone
    }
    :wait(hours) => {
      wait(1h * hours)
      @model.pass_time(60 * hours)
    }
    :wait_ten_minutes => {
      wait(10m)
      @model.pass_time(10)
    }
    :restart => {
      kill()
      start([])
    }
  }

  @model.drop_needless_asks()
  @model.drop_ended_holds()
}

fn Trial.last_shown(self, learner: Person, topic: Topic) -> Waiting? {
  Waiting { ..try @shown.get((@person_ids[Int(learner)], @skill_ids[Int(topic)])), hold: none }
}

// The model moves ten minutes at a time, and doesn't count the second that each step takes.
fn roughly(until: TimeOfDay) -> (Int, Int) { (until.hour, until.minute / 10 * 10) }

// A refusal has to be the route's own, and not the 500 of a broken rule.
fn is_accepted(reply: scenarios.Reply, is_allowed: Bool) -> Bool {
  expect if is_allowed { reply.status() == 200 } else { 400 <= reply.status() < 500 }
  is_allowed
}

// Adds the item or takes it out, and returns whether it's there now.
fn toggle<T: Equal + Copy + Owned>(edit items: List<T>, item: T) -> Bool {
  if items.has(item) { items.retain(it => it != item) } else { items.push(item) }
  items.has(item)
}

fn Trial.record(edit self, mark: Mark) {
  @entry_ids.push(newest_id(@client(mark.observer)))
  @model.record(mark)
}

fn Trial.remark_of(self, mark: Mark) -> Remark {
  Mark { observer, verdict, note, hour, is_withdrawn, .. } = mark
  Remark {
    observer: @model.name_of(observer),
    verdict,
    note,
    day: date_of(@model.day_at(hour)),
    is_withdrawn,
  }
}

fn Trial.compare_checklist(self, who: Person) {
  shown = @fetch(who, Server.checklist.mine(), addresses: [])
  expect shown.learner == @model.name_of(who) and shown.today == date_of(@model.today())
  expect shown.skills.map(it => it.skill_id) == @model.topics().map(it => @skill_ids[Int(it)])
  for at, topic in @model.topics() {
    (progress, standing) = (shown.skills[at], @model.standing(who, topic))
    expect progress.status == standing.status
    expect progress.first_pass == standing.first.map(it => @remark_of(it))
    expect progress.second_pass == standing.second.map(it => @remark_of(it))
    expect progress.second_showing_from == @model.second_showing(who, topic).map(it => date_of(it))
    expect progress.anyone_from == @model.anyone_from(who, topic).map(it => date_of(it))
    expect progress.ruled_out == @model.ruled_out(who, topic).map(it => @model.name_of(it))
    expect progress.is_requested == (@model.ask_of(who, topic) is not none)
    taken = @model.taken.first_where(it => it.ask.learner == who and it.ask.topic == topic)
    expect progress.watcher == taken.map(it => @model.name_of(it.observer))
    expect progress.history == @model.marks_of(who, topic).reversed().map(it => @remark_of(it))
  }
}

fn Trial.compare_queue(edit self, who: Person) {
  if not @model.observers.has(who) {
    expect @client(who).send(Server.queue.list()) fails e and e.kind is :forbidden
    return
  }

  asks = @model.queue(who)
  listed = @fetch(who, Server.queue.list(), addresses: asks.map(it => it.learner))
  expect listed.map(it => "{it.learner} {it.skill.title} {it.message} {it.would_confirm}")
    == asks.map(it => {
      would_confirm = @model.status_after_pass(who, it) == :confirmed
      "{@model.name_of(it.learner)} {it.topic.name} {it.place} {would_confirm}"
    })

  expect listed.filter_map(it => roughly((try it.hold).until))
    == @model.taken.filter(it => it.observer == who).map(it => @model.end_of(it))
  expect listed.filter_map(it => it.hold?.sent_by)
    == @model.taken.filter(it => it.observer == who).filter_map(it => @model.sender_of(it))
  expect listed.any(it => it.hold?.is_sent_by_another == true)
    == @model.taken.any(it => it.observer == who and it.sender is some(by) and by != who)
  for waiting in listed { @shown[(waiting.learner_id, waiting.skill_id)] = waiting }
}

fn Trial.compare_recorded(self, who: Person) {
  theirs = @model.marks.filter(it => it.observer == who).reversed()
  addresses = if @model.observers.has(who) { theirs.map(it => it.learner) } else { [] }
  listed = @fetch(who, Server.recorded.mine(), addresses)
  expect listed.map(it => "{it.learner} {it.skill}")
    == theirs.map(it => "{@model.name_of(it.learner)} {it.topic.name}")
  expect listed.map(it => (it.day, it.verdict, it.note, it.is_withdrawn))
    == theirs.map(it => (date_of(@model.day_at(it.hour)), it.verdict, it.note, it.is_withdrawn))
}

fn Trial.compare_class(self) {
  rows = @fetch(:instructor, Server.overview.whole_class(), addresses: @model.class()).learners
  expect rows.map(it => it.id) == @model.class().map(who => @person_ids[Int(who)])
  expect rows.map(it => it.statuses)
    == @model.class().map(who => @model.topics().map(topic => @model.standing(who, topic).status))
}

fn Trial.compare_backlog(edit self) {
  addresses = @model.asks.map(it => it.learner).sorted_by(who => @person_ids[Int(who)])
  backlog = @fetch(:instructor, Server.overview.backlog(), addresses).sorted_by(it => it.asked_at)
  asks = @model.asks.sorted_by(it => it.place)
  expect backlog.map(it => "{it.learner} {it.skill}")
    == asks.map(it => "{@model.name_of(it.learner)} {it.topic.name}")
  for at, ask in asks {
    watchers = @model.people().filter(who => @model.queue(who).has(ask))
    expect backlog[at].observers == watchers.map(who => @model.name_of(who))
    expect backlog[at].hold.map(it => (it.holder, roughly(it.until), it.is_this_request))
      == @model.taken_of(ask.learner)
        .map(it => (@model.name_of(it.observer), @model.end_of(it), it.ask == ask))
    expect backlog[at].hold?.sent_by
      == (if @model.taken_of(ask.learner) is some(taken) { @model.sender_of(taken) } else { none })
    if not @listed.any(it => it.0 == ask) { @listed.push((ask, backlog[at])) }
    opens = @model.second_showing(ask.learner, ask.topic) else @model.today()
    expect backlog[at].not_before
      == if opens > @model.today() { some(date_of(opens)) } else { none }
  }
}

fn Trial.compare_candidates(self, ask: Ask, request: OpenRequest) {
  observers = @model.people()
    .filter(who => @model.observers.has(who))
    .sorted_by(who => (@model.name_of(who), who.name))
  query = Server.sending.candidates(request.learner_id, request.skill_id, request.asked_at)
  expect @fetch(:instructor, query, addresses: observers)
      .map(it => (it.id, it.name, it.hindrance is none))
    == observers.map(
      who => (@person_ids[Int(who)], @model.name_of(who), @model.may_be_sent(who, ask))
    )
}

fn compare_with_model(steps: [Step], days_in: Int = 0) {
  play(() => {
    var trial = Trial(days_in)
    for number, step in steps {
      wait(1s)  // so that no two requests are made at the same moment
      trial.take_step(step, number)
      for who in trial.model.people() {
        trial.compare_checklist(who)
        trial.compare_queue(who)
        trial.compare_recorded(who)
      }

      trial.compare_class()
      trial.compare_backlog()

      // A choice stays open whatever becomes of its request, so the newest few are tried too.
      for at, (ask, request) in trial.listed {
        if trial.model.asks.has(ask) or at >= trial.listed.size - 3 {
          trial.compare_candidates(ask, request)
        }
      }
    }
  })
}

type Event = showing(Person, Verdict) | withdrawal(u8) | next_day

// A session lasts 30 days, so a run has to be shorter than that.
test "one long history follows a plain model" (events: [Event; 24]) with scenarios {
  set_time_limit(5m)
  var steps = List<Step>()
  for event in events {
    steps.push(:ask(:lea, :knots))
    steps.push(match event {
      :showing(observer, verdict) => :answer(observer, :lea, :knots, verdict)
      :withdrawal(back) => :withdraw(back, none)
      :next_day => :wait(24)
    })
  }

  compare_with_model(steps)
}

// Steps that are drawn evenly would seldom confirm a skill, so these favor passes, and two
// learners.
fn busy_steps(seed: u64) -> List<Step> {
  var rng = random.new(seed), steps = List<Step>(), hours_left = 29 * 24
  steps.push(:move_to(pick(edit rng, Zone.all)))
  while steps.size < 60 {
    anyone = pick(edit rng, Person.all)
    learner = pick(edit rng, [Person.lea, :lea, :lea, :ann, anyone])
    topic = pick(edit rng, Topic.all)
    verdict = pick(edit rng, [Verdict.pass, :pass, :pass, :miss])
    match rng.below(32) {
      0..=8 => steps.extend([:ask(learner, topic), :answer(anyone, learner, topic, verdict)])
      9..=11 => steps.push(:ask(learner, topic))
      12..=14 => steps.push(:spot_check(learner, topic, verdict))
      15..=18 => steps.push(:withdraw(pick(edit rng, [0, 0, 1, 2, 3, 7]), none))
      19..=22 => {
        hours = pick(edit rng, [1, 13, 14, 23, 24, 49])
        hours_left -= hours
        if hours_left > 0 { steps.push(:wait(hours)) }
      }
      23..=24 => steps.push(:set_gap(topic, rng.below(4)))
      25 => steps.push(:move_to(pick(edit rng, Zone.all)))
      26 => steps.push(:rename(anyone, after: learner))
      27 => steps.extend([
        :promote_or_demote(anyone),
        :withdraw(0, none),
        :promote_or_demote(anyone),
      ])
      else => steps.push(pick(edit rng, [
        Step.cancel(learner, topic),
        :withdraw(0, anyone),
        :retire_or_restore(:rowing),
        :promote_or_demote(anyone),
        :disable_or_enable(:ann),
        :restart,
      ]))
    }
  }

  steps
}

fn pick<T: Copy + Owned>(edit rng: random.Rng, choices: [T]) -> T {
  choices[rng.below(choices.size)]
}

// A run starts on March 26 or April 2, just before the clocks change in Berlin or in Auckland.
test "a busy course follows a plain model" (seed: u64, is_april: Bool) with scenarios {
  set_time_limit(5m)
  compare_with_model(busy_steps(seed), days_in: if is_april { 32 } else { 25 })
}

// These favor taking and sending, and then whatever could end a hold or slip past one.
fn lab_steps(seed: u64) -> List<Step> {
  var rng = random.new(seed), steps = List<Step>()
  steps.push(:move_to(pick(edit rng, Zone.all)))
  while steps.size < 64 {
    anyone = pick(edit rng, Person.all)
    (learner, topic) = (pick(edit rng, [Person.lea, :lea, :ann]), pick(edit rng, Topic.all))
    verdict = pick(edit rng, [Verdict.pass, :pass, :miss])
    button = pick(edit rng, [Press.keep, :keep, :hand_back, :free])
    match rng.below(32) {
      0..=6 => steps.extend([:ask(learner, topic), :take_request(anyone, learner, topic)])
      7..=10 => steps.push(:answer(anyone, learner, topic, verdict))
      11..=13 =>
        steps.push(:press(button, 0, if button == :free { Person.instructor } else { none }))
      14 => steps.push(:press(button, pick(edit rng, [0, 1, 2]), anyone))
      15..=17 => steps.extend([:wait_ten_minutes, :wait_ten_minutes])
      18 => steps.push(:spot_check(learner, topic, verdict))
      19 => steps.push(:withdraw(pick(edit rng, [0, 0, 1]), none))
      20 => steps.push(:set_gap(topic, rng.below(2)))
      21 => {
        twice = pick(edit rng, [
          Step.promote_or_demote(anyone),
          :disable_or_enable(anyone),
          :retire_or_restore(topic),
        ])

        steps.extend([twice, twice])
      }
      22..=25 => steps.extend([:ask(learner, topic), :send(anyone, 0, by: :instructor)])
      26..=27 => {
        by = pick(edit rng, [Person.instructor, :instructor, :ann, :lea])
        steps.push(:send(anyone, pick(edit rng, [0, 1, 2, 3]), by))
      }
      28..=29 => steps.push(:cancel(learner, topic))
      else => steps.push(pick(edit rng, [
        Step.move_to(pick(edit rng, Zone.all)),
        :rename(anyone, after: learner),
        :wait(pick(edit rng, [3, 13])),
        :wait_ten_minutes,
        :restart,
      ]))
    }
  }

  steps
}

test "a busy lab follows a plain model" (seed: u64) with scenarios {
  set_time_limit(5m)
  compare_with_model(lab_steps(seed))
}
