// What people do and are told, with no page. A request is named as "Lea: Knots". Where `answer`
// sends a call, `answering` only makes it, for a test that races it, delays it or reads the whole
// reply.
import calls { Edit, Seen }
import server/scenarios { TestClient, wait }
import ../../share/inputs { GapDays, Note, SkillDetails, SkillTitle, Verdict }
import ../../share/progress { outline_of }
import ../../share/status { Status }
import ../checklist
import ../course { Settings }
import ../holds
import ../overview { OpenRequest }
import ../queue { Waiting }
import ../recorded
import ../requests
import ../sending
import ../skills
import ../spot_checks
import ./accounts { id_of, signed_in }

// ## The course

// Has the instructor add a skill, and returns its id.
pub fn new_skill(title: SkillTitle, gap_days: GapDays = 7) -> Text {
  signed_in("instructor").send(Server.skills.add(SkillDetails { title, gap_days }))
}

pub fn set_gap(id: Str, gap_days: GapDays) {
  instructor = signed_in("instructor")
  was = instructor.send(Server.skills.list()).first_where(it => it.id == id)?.details
    else panic("there's no such skill")
  _ = instructor.send(Server.skills.update(id, Edit.of(was, SkillDetails { ..was, gap_days })))
}

pub fn set_zone(zone: Str) {
  instructor = signed_in("instructor")
  was = instructor.send(Server.course.settings())
  _ = instructor.send(Server.course.update(Edit.of(was, Settings { ..was, zone })))
}

// ## Learners

// No two requests are made at the same moment.
pub fn ask(learner: TestClient, skill_id: Str) {
  wait(10ms)
  learner.send(Server.requests.ask(skill_id, ""))
}

// Returns the titles of the skills that a learner is waiting to show.
pub fn requested(learner: TestClient) -> List<Text> {
  learner.send(Server.checklist.mine()).skills
    .filter(it => it.is_requested)
    .map(it => it.skill.title)
}

pub fn statuses(learner: TestClient) -> List<Status> {
  learner.send(Server.checklist.mine()).skills.map(it => it.status)
}

pub fn history_size(learner: TestClient) -> Int {
  learner.send(Server.checklist.mine()).skills.sum(it => it.history.size)
}

// ## Queues and verdicts

pub fn queue_of(observer: TestClient) -> List<Text> {
  observer.send(Server.queue.list()).map(it => "{it.learner}: {it.skill.title}")
}

pub fn row_of(observer: TestClient, request: Str) -> Waiting {
  listed = observer.send(Server.queue.list())
  listed.first_where(it => "{it.learner}: {it.skill.title}" == request)
    else panic("it isn't in their queue")
}

pub fn first_waiting(observer: TestClient) -> Seen<Waiting> {
  Seen.of(observer.send(Server.queue.list())[0])
}

pub fn answering(row: Waiting, verdict: Verdict = :pass) -> calls.ExportCall<()> {
  Server.queue.record(Seen.of(row), verdict, "Seen.")
}

pub fn answer(observer: TestClient, request: Str, verdict: Verdict) {
  observer.send(answering(row_of(observer, request), verdict))
}

// Has a learner ask, and an observer answer.
pub fn watch(
  observer: TestClient,
  learner: TestClient,
  skill_id: Str,
  verdict: Verdict,
  note: Note = "Seen.",
) {
  learner.send(Server.requests.ask(skill_id, ""))
  newest = observer.send(Server.queue.list()).last() else panic("it isn't in their queue")
  observer.send(Server.queue.record(Seen.of(newest), verdict, note))
}

// The call is for the skill as an instructor is shown it now, even if it's sent later.
pub fn spot_checking(learner_id: Str, title: Str, verdict: Verdict) -> calls.ExportCall<()> {
  theirs = signed_in("instructor").send(Server.overview.checklist_of(learner_id))
  progress = theirs.skills.first_where(it => it.skill.title == title) else panic("it isn't listed")
  Server.spot_checks.record(learner_id, Seen.of(outline_of(progress)), verdict, "Seen.")
}

pub fn spot_check(instructor: TestClient, learner_id: Str, title: Str, verdict: Verdict) {
  instructor.send(spot_checking(learner_id, title, verdict))
}

pub fn newest_id(observer: TestClient) -> Text { observer.send(Server.recorded.mine())[0].id }

pub fn withdraw_newest(observer: TestClient) {
  observer.send(Server.recorded.withdraw(newest_id(observer)))
}

// ## Holds

pub fn taking(row: Waiting) -> calls.ExportCall<()> {
  Server.holds.take_request(row.learner_id, row.skill_id, row.asked_at)
}

pub fn hold(observer: TestClient, request: Str) { observer.send(taking(row_of(observer, request))) }

pub fn hold_id(observer: TestClient) -> Text {
  observer.send(Server.queue.list())[0].hold?.id else panic("they hold nothing")
}

pub fn held_by(observer: TestClient) -> List<Text> {
  observer.send(Server.queue.list()).filter_map(it => {
    until = (try it.hold).until
    "{it.learner}: {it.skill.title} until {until.hour}:{until.minute.zero_pad(2)}"
  })
}

// ## Sending

pub fn backlog() -> List<OpenRequest> { signed_in("instructor").send(Server.overview.backlog()) }

pub fn listed(request: Str) -> OpenRequest {
  backlog().first_where(it => "{it.learner}: {it.skill}" == request) else panic("it isn't waiting")
}

pub fn sending_to(observer_id: Str, to: OpenRequest) -> calls.ExportCall<()> {
  Server.sending.send(to.learner_id, to.skill_id, to.asked_at, observer_id)
}

pub fn send_to(sender: TestClient, observer: TestClient, request: Str) {
  sender.send(sending_to(id_of(observer), listed(request)))
}
