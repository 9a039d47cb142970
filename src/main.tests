// Scenes run the real main on a simulated network, disk and clock.
import server/scenarios { wait }
import ../share/inputs { Verdict }
import ../share/status { Status }
import ./account { joined }
import ./queue { assistant, first_waiting, queue_of, statuses }
import ./recorded
import ./requests { requested }
import ./skills { new_skill }

// Starts the server and runs a scene.
pub fn play(scene: fn()) {
  settings: [Str] = [
    "INSTRUCTOR_EMAIL=instructor@example.com",
    "INSTRUCTOR_PASSWORD=a-password",
    "SMTP={scenarios.mail_relay_address("smtp")}",
    "MAIL_FROM=app@example.com",
    "SITE_URL=https://app.example",
  ]

  scenarios.run(main, settings: settings, scene)
}

// ## The whole server against a plain model
// The proofs are about a history that's handed to them. This checks that the server finds the right
// one, in the right order, and shows each person the answer.

type Observer = Int where 0 <= it <= 2
type Step = pass(Observer) | miss(Observer) | withdraw(Observer) | next_day

// The model forgets whatever is withdrawn.
data Mark { observer: Int, day: Int, is_pass: Bool }

const gap_days = 2

fn modeled_status(marks: [Mark]) -> Status {
  var status = Status.unstarted, passes = List<Mark>()
  for mark in marks {
    if not mark.is_pass {
      status = :unstarted
      passes.clear()
      continue
    }

    if status == :unstarted { status = :seen_once }
    if passes.any(it => it.observer != mark.observer and it.day + gap_days <= mark.day) {
      status = :confirmed
    }

    passes.push(mark)
  }

  status
}

fn modeled_queue_has_it(marks: List<Mark>, observer: Int, day: Int) -> Bool {
  modeled_status(marks + [Mark { observer, day, is_pass: true }]) != modeled_status(marks)
}

// A session lasts 30 days, so a run has to be shorter than that.
test "checklists and queues follow a plain model" (steps: [Step; 24]) with scenarios {
  set_time_limit(5m)
  play(() => {
    (knots, lea) = (new_skill("Knots", gap_days), joined("Lea"))
    observers = ["Ann", "Bo", "Cy"].map(name => assistant(name))
    var marks = List<Mark>(), day = 0
    for step in steps {
      if modeled_status(marks) != :confirmed and requested(lea).is_empty() {
        lea.send(Server.requests.ask(knots, ""))
      }

      for who, observer in observers {
        expect queue_of(observer).is_empty() != modeled_queue_has_it(marks, who, day)
      }

      match step {
        :pass(who) | :miss(who) => {
          if not modeled_queue_has_it(marks, who, day) { continue }
          verdict: Verdict = if step is :pass(_) { :pass } else { :miss }
          observers[who].send(Server.queue.record(first_waiting(observers[who]), verdict, "Seen."))
          marks.push(Mark { observer: who, day, is_pass: verdict == :pass })
        }
        :withdraw(who) => {
          _ = marks.remove(marks.find_last_where(it => it.observer == who) else continue)
          standing = observers[who].send(Server.recorded.mine()).filter(it => not it.is_withdrawn)
          observers[who].send(Server.recorded.withdraw(standing[0].id))
        }
        :next_day => {
          wait(24h)
          day += 1
        }
      }

      expect statuses(lea) == [modeled_status(marks)]
    }
  })
}
