import calls { Seen }
import server/access_test { Customer }
import server/scenarios { TestClient, anonymous }
import server/two_worlds
import ./account { joined, signed_in }
import ./main { play }
import ./people { invited }
import ./queue
import ./requests
import ./skills { new_skill }

// This fails if a learner can see or change what's another's, or if anyone can use what's above
// their role. It finds each export by itself.
test "each route keeps users apart" with scenarios {
  set_time_limit(5m)
  access_test.run(play_with_skills, set_up_users, [
    :shared("/_calls/account/join"),
    :shared("/_calls/reset/*"),
    :shared_input("/_calls/requests/*", "skill_id"),  // Everyone has the same skills.
  ])
}

// Each of the next tests plays a scene twice, changing only a secret, and fails if any route then
// sends an outsider something different.
test "only an instructor can tell what someone's email address is" with scenarios {
  set_time_limit(5m)
  two_worlds.run(play, worlds => {
    (instructor, (bo, _)) = (signed_in("instructor"), invited("bo"))
    _ = worlds.secretly_either(
      owner: instructor,
      outsiders: [bo, anonymous()],
      () => instructor.post_call(Server.people.invite("Ann", "ann@example.com", :learner)),
      () => instructor.post_call(Server.people.invite("Ann", "amy@example.com", :learner)),
    )
  })
}

// What a role may use comes after `except`, so that a route that's added later is refused too.
const not_for_assistants = """
  /_calls/* except /_calls/account/* /_calls/reset/* /_calls/session /_calls/sign_out
  /_calls/checklist/* /_calls/queue/* /_calls/recorded/* /_calls/requests/*
  """

// This is called for each of two users, on one server. If the test can't make an export work, it
// prints a line to add here, and a release waits for that.
fn set_up_users(name: Str) -> Customer {
  (user, signed_out, instructor) = (joined(name), joined("old-{name}"), signed_in("instructor"))
  expect signed_out.post("/_calls/sign_out", "").status() == 204
  ((assistant, _), (leaver, leaver_id)) =
    (invited("assistant-{name}", :assistant), invited("left-{name}", :instructor))
  knots = instructor.send(Server.skills.list())[0].id
  for observer in [assistant, leaver] {
    user.send(Server.requests.ask(knots, ""))
    waiting = assistant.send(Server.queue.list()).last() else panic("they've just asked")
    observer.send(Server.queue.record(Seen.of(waiting), :miss, "{name} let it slip."))
  }

  user.send(Server.requests.ask(knots, "{name} is at the dock"))
  Customer {
    people: [user],
    staff: [copy instructor, copy assistant],  // They may see every user's data.
    staff_only: [
      "/_calls/course/*", "/_calls/overview/*", "/_calls/people/*", "/_calls/queue/*",
      "/_calls/recorded/withdraw", "/_calls/skills/*", "/_calls/spot_checks/*", "/sign-offs.csv",
    ],
    refused: [(signed_out, "/_calls/account/me"), (assistant, not_for_assistants)],
    leavers: [(leaver, instructor.new_call(Server.people.set_disabled(leaver_id, true)))],
  }
}

fn play_with_skills(scene: fn()) {
  play(() => {
    _ = (new_skill("Knots"), new_skill("Rowing"), new_skill("Splices"))
    scene()
  })
}
