// A plain model of a course, written from NOTES.md. It shares no code with the server, and
// main.tests compares the two.
import time { Date }
import ../share/inputs { Verdict }
import ../share/status { Status }

// Ann, Bo and Cy start as assistants.
pub type Person = instructor | ann | bo | cy | lea
pub type Topic = knots | rowing

// Time is counted in hours from the start of 2027-03-01 in UTC. Berlin's summer time begins on
// March 28, and Auckland's ends on April 4.
pub table Zone | id: Str            | offset: Int | changes_at: Int | new_offset: Int {
  utc          | "UTC"              | 0           | 0               | 0
  berlin       | "Europe/Berlin"    | 1           | 27 * 24 + 1     | 2
  auckland     | "Pacific/Auckland" | 13          | 33 * 24 + 14    | 12
  honolulu     | "Pacific/Honolulu" | -10         | 0               | -10
}

// `place` is the number of the step that asked, and is also the request's message.
pub data Ask { learner: Person, topic: Topic, place: Int }

pub data Mark {
  learner: Person,
  topic: Topic,
  observer: Person,
  verdict: Verdict,
  hour: Int,
  note: Text = "",
  answered: Ask? = none,
  is_withdrawn: Bool = false,
}

// `take_number` is the step that took it, or that sent its observer.
pub data Taken {
  observer: Person,
  ask: Ask,
  take_number: Int,
  sender: Person? = none,
  minutes_left: Int = 30,
}

pub data Standing { status: Status = :unstarted, first: Mark? = none, second: Mark? = none }

pub data Model {
  hour: Int,
  minute: Int = 0,
  zone: Zone = :utc,
  names: List<Text> = Person.all.map(who => Text(who.name)),  // by person
  gaps: List<Int> = [2, 0],                                   // by topic
  retired: List<Topic> = [],
  observers: List<Person> = [:instructor, :ann, :bo, :cy],
  disabled: List<Person> = [],
  asks: List<Ask> = [],
  marks: List<Mark> = [],
  taken: List<Taken> = [],
}

pub fn date_of(day: Int) -> Date {
  Date.of(2027, 3, 1)?.plus_days(day) else panic("a scene doesn't last that long")
}

// ## What's true

fn Model.local_hour(self, hour: Int) -> Int {
  hour + if hour < @zone.changes_at { @zone.offset } else { @zone.new_offset }
}

pub fn Model.day_at(self, hour: Int) -> Int { @local_hour(hour).floor_div(24) }

// Returns the hour and the minute on the course's clocks.
pub fn Model.end_of(self, taken: Taken) -> (Int, Int) {
  minute = @minute + taken.minutes_left
  (@local_hour(@hour + minute / 60).floor_mod(24), minute % 60)
}

pub fn Model.today(self) -> Int { @day_at(@hour) }

pub fn Model.topics(self) -> List<Topic> { Topic.all.filter(it => not @retired.has(it)) }

pub fn Model.people(self) -> List<Person> { Person.all.filter(it => not @disabled.has(it)) }

pub fn Model.name_of(self, who: Person) -> Text { @names[Int(who)] }

pub fn Model.marks_of(self, learner: Person, topic: Topic) -> List<Mark> {
  @marks.filter(it => it.learner == learner and it.topic == topic)
}

pub fn Model.ask_of(self, learner: Person, topic: Topic) -> Ask? {
  @asks.first_where(it => it.learner == learner and it.topic == topic)
}

fn Model.standing_after(self, marks: [Mark], gap: Int) -> Standing {
  var standing = Standing {}, passes = List<Mark>()
  for mark in marks.filter(it => not it.is_withdrawn) {
    if mark.verdict == :miss {
      standing = Standing {}
      passes.clear()
    } else if standing.status != :confirmed {
      partner = copy passes.first_where(
        it => it.observer != mark.observer and @day_at(it.hour) + gap <= @day_at(mark.hour)
      )
      passes.push(mark)
      standing = if partner is none {
        Standing { status: :seen_once, first: passes[0] }
      } else {
        Standing { status: :confirmed, first: partner, second: mark }
      }
    }
  }

  standing
}

pub fn Model.standing(self, learner: Person, topic: Topic) -> Standing {
  @standing_after(@marks_of(learner, topic), @gaps[Int(topic)])
}

pub fn Model.second_showing(self, learner: Person, topic: Topic) -> Int? {
  Standing { status, first, .. } = @standing(learner, topic)
  if status == :seen_once { @day_at((try first).hour) + @gaps[Int(topic)] } else { none }
}

// Returns those whose pass on this day wouldn't confirm a skill that's been seen once.
fn Model.too_soon_for(self, learner: Person, topic: Topic, day: Int) -> List<Person> {
  noon = 24 * day + 12 - @zone.offset
  Person.all.filter(observer => {
    pass = Mark { learner, topic, observer, verdict: :pass, hour: noon }
    @standing_after(@marks_of(learner, topic) + [pass], @gaps[Int(topic)]).status != :confirmed
  })
}

pub fn Model.anyone_from(self, learner: Person, topic: Topic) -> Int? {
  for day in (try @second_showing(learner, topic))..=@today() + @gaps[Int(topic)] {
    if @too_soon_for(learner, topic, day).is_empty() { return day }
  }

  none
}

pub fn Model.ruled_out(self, learner: Person, topic: Topic) -> Person? {
  day = max(@today(), try @second_showing(learner, topic))
  @too_soon_for(learner, topic, day).first()
}

pub fn Model.status_after_pass(self, observer: Person, ask: Ask) -> Status {
  Ask { learner, topic, .. } = ask
  pass = Mark { learner, topic, observer, verdict: :pass, hour: @hour }
  @standing_after(@marks_of(learner, topic) + [pass], @gaps[Int(topic)]).status
}

pub fn Model.taken_by(self, observer: Person) -> Taken? {
  @taken.first_where(it => it.observer == observer)
}

pub fn Model.taken_of(self, learner: Person) -> Taken? {
  @taken.first_where(it => it.ask.learner == learner)
}

pub fn Model.is_busy_for(self, observer: Person, learner: Person) -> Bool {
  @taken.any(it => it.ask.learner == learner and it.observer != observer)
}

pub fn Model.queue(self, observer: Person) -> List<Ask> {
  if not @observers.has(observer) { return [] }
  @asks
    .filter(it => it.learner != observer and not @is_busy_for(observer, it.learner))
    .filter(it => @status_after_pass(observer, it) != @standing(it.learner, it.topic).status)
    .sorted_by(it => if @taken_by(observer)?.ask == it { -1 } else { it.place })
}

pub fn Model.sender_of(self, taken: Taken) -> Text? { taken.sender.map(it => @name_of(it)) }

// Whoever is sent has to be someone who could have taken it, with no hold yet.
pub fn Model.may_be_sent(self, observer: Person, ask: Ask) -> Bool {
  @people().has(observer) and @queue(observer).has(ask) and @taken_by(observer) is none
}

pub fn Model.class(self) -> List<Person> {
  @people().filter(who => {
    not @observers.has(who)
      or @asks.any(it => it.learner == who)
      or @marks.any(it => it.learner == who)
  })
}

pub fn Model.may_wait(self, learner: Person, topic: Topic) -> Bool {
  not @disabled.has(learner)
    and not @retired.has(topic)
    and @standing(learner, topic).status != :confirmed
}

// ## Changes

pub fn Model.record(edit self, mark: Mark) {
  answered = copy @queue(mark.observer)
    .first_where(it => it.learner == mark.learner and it.topic == mark.topic)
  @asks.retain(it => answered != it)
  @marks.push(Mark { ..mark, answered })
}

pub fn Model.withdraw(edit self, at: Int) {
  @marks[at].is_withdrawn = true
  mark = copy @marks[at]
  if mark.answered is some(ask)
      and @day_at(mark.hour) == @today()
      and @marks_of(mark.learner, mark.topic).last() == mark
      and @ask_of(mark.learner, mark.topic) is none {
    @asks.push(ask)
  }
}

// This follows every change, whether or not the server thinks that it could matter.
pub fn Model.drop_needless_asks(edit self) {
  @asks = @asks.filter(it => @may_wait(it.learner, it.topic))
}

// So does this.
pub fn Model.drop_ended_holds(edit self) {
  @taken = @taken.filter(it => {
    it.minutes_left > 0 and @people().has(it.observer) and @queue(it.observer).has(it.ask)
  })
}

pub fn Model.pass_time(edit self, minutes: Int) {
  @hour += (@minute + minutes) / 60
  @minute = (@minute + minutes) % 60
  for edit taken in @taken { taken.minutes_left -= minutes }
}
