import calls { Seen }
import server/access_test { Customer }
import server/scenarios { Reply, TestClient, anonymous, wait }
import server/two_worlds
import ./people
import ./queue
import ./requests
import ./sending
import ./skills
import ./testing/accounts { assistant, change_role, id_of, invited, invited_at, joined, signed_in }
import ./testing/scenes { play }
import ./testing/steps {
  answering, first_waiting, listed, new_skill, row_of, sending_to, spot_checking, taking, watch,
  withdraw_newest,
}

// This fails if a learner can see or change what's another's, or if anyone can use what's above
// their role. It finds each export by itself.
test "each route keeps users apart" with scenarios {
  set_time_limit(5m)
  access_test.run(play_with_observers, set_up_users, [
    :shared("/_calls/account/join"),
    :shared("/_calls/reset/*"),
    :shared_input("/_calls/requests/*", "skill_id"),  // Everyone has the same skills.
  ])
}

// Each of the next tests plays a scene twice, changing only a secret, and fails if any route then
// sends an outsider something different.
test "only an instructor can tell what address was invited" with scenarios {
  set_time_limit(5m)
  two_worlds.run(play, worlds => {
    (instructor, bo) = (signed_in("instructor"), invited("bo"))
    outsiders = [copy bo, assistant("Cy"), anonymous()]
    bo.send(Server.requests.ask(new_skill("Knots"), ""))
    _ = worlds.secretly_either(
      owner: instructor,
      outsiders: outsiders,
      () => instructor.post_call(Server.people.invite("Ann", "ann@example.com", :learner)),
      () => instructor.post_call(Server.people.invite("Ann", "amy@example.com", :learner)),
    )

    // The test can't make up these two calls by itself.
    for call in [
      spot_checking(id_of(bo), "Knots", :pass),
      answering(row_of(instructor, "bo: Knots")),
    ] {
      for outsider in outsiders { _ = outsider.post_call(call) }
    }
  })
}

// An outsider is handed the scene's passwords, so they could just sign in at the secret address.
const signing_in = "POST /_calls/account/sign_in"

// Kim never asks. Lea is passed by `observer`, and asks again. Both have an address at `domain`.
fn enroll_at(domain: Str, observer: TestClient, skill_id: Str) -> Reply {
  (lea, _) = (invited_at("lea@{domain}", "Lea"), invited_at("kim@{domain}", "Kim"))
  watch(observer, lea, skill_id, :pass)
  lea.post_call(Server.requests.ask(skill_id, ""))
}

// Lea's request reaches Bo's queue on March 8. He looks the day before, or once Cy has answered it.
test "an assistant can't tell the address of a learner outside their queue and Recorded list"
    with scenarios {
  set_time_limit(5m)
  is_answered = each(false, true)
  two_worlds.run(
    play,
    worlds => {
      (splices, ann, bo, cy) =
        (new_skill("Splices", 7), assistant("Ann"), assistant("Bo"), assistant("Cy"))
      _ = worlds.secretly_either(
        owner: ann,
        outsiders: [bo],
        () => enroll_at("example.com", ann, splices),
        () => enroll_at("example.org", ann, splices),
      )

      // Max gives each of Bo's lists a row, in which another's address could come along.
      max = joined("Max")
      watch(bo, max, splices, :miss)
      max.send(Server.requests.ask(splices, ""))
      wait(6 * 24h)
      if is_answered {
        wait(24h)
        cy.send(Server.queue.record(first_waiting(cy), :pass, "It held."))
      }
    },
    except: [signing_in],
  )
}

test "a learner can't tell the address of their observer, or of someone whom they once observed"
    with scenarios {
  set_time_limit(5m)
  two_worlds.run(
    play,
    worlds => {
      (knots, ida) = (new_skill("Knots"), invited("Ida", :instructor))
      ida_id = id_of(ida)
      _ = worlds.secretly_either(
        owner: signed_in("instructor"),
        outsiders: [ida],
        () => watch_each_other(ida, "ann@example.com", knots),
        () => watch_each_other(ida, "amy@example.com", knots),
      )
      change_role(ida_id, :learner)
    },
    except: [signing_in],
  )
}

// Ida records a spot check, since a queue would have shown her the address.
fn watch_each_other(ida: TestClient, email: Str, skill_id: Str) -> Reply {
  ann = invited_at(email, "Ann", :assistant)
  watch(ann, ida, skill_id, :pass)
  ida.post_call(spot_checking(id_of(ann), "Knots", :pass))
}

test "another learner or assistant can't tell what an observer recorded" with scenarios {
  set_time_limit(5m)
  two_worlds.run(play, worlds => {
    (lea, kim, ann, bo) = (joined("Lea"), joined("Kim"), assistant("Ann"), assistant("Bo"))
    knots = new_skill("Knots")
    lea.send(Server.requests.ask(knots, ""))
    seen = first_waiting(ann)
    _ = worlds.secretly_either(
      owner: ann,
      outsiders: [kim, bo, anonymous()],
      () => ann.post_call(Server.queue.record(seen, :miss, "Careless.")),
      () => ann.post_call(Server.queue.record(seen, :miss, "Nearly there.")),
    )

    // Lea is now in Bo's queue, which mustn't bring the note with it.
    lea.send(Server.requests.ask(knots, ""))
  })
}

// If Ann withdraws her pass, anyone could advance the request, so it's then meant to be shown.
test "an assistant can't tell that there's a request which they couldn't advance" with scenarios {
  set_time_limit(5m)
  two_worlds.run(
    play,
    worlds => {
      (knots, lea, ann, bo) = (new_skill("Knots"), joined("Lea"), assistant("Ann"), assistant("Bo"))
      watch(ann, lea, knots, :pass)
      _ = worlds.secretly(
        owner: lea,
        outsiders: [ann, bo],
        () => lea.post_call(Server.requests.ask(knots, "At the dock")),
      )
    },
    except: ["POST /_calls/recorded/withdraw"],
  )
}

test "another learner or assistant can't tell a request that's held from one that's canceled"
    with scenarios {
  set_time_limit(5m)
  two_worlds.run(play, worlds => {
    (knots, lea, kim) = (new_skill("Knots"), joined("Lea"), joined("Kim"))
    (ann, bo) = (assistant("Ann"), assistant("Bo"))
    for learner in [lea, kim] { learner.send(Server.requests.ask(knots, "")) }
    bo.send(taking(row_of(bo, "Kim: Knots")))
    request = taking(row_of(ann, "Lea: Knots"))
    _ = worlds.secretly_either(
      owner: lea,
      outsiders: [bo, kim],
      () => ann.post_call(request),
      () => lea.post_call(Server.requests.cancel(knots)),
    )
    for outsider in [bo, kim] { _ = outsider.post_call(Server.requests.cancel(knots)) }
    bo.send(Server.requests.ask(knots, ""))  // This one isn't held, so it can be canceled.
  })
}

test "its learner or another assistant can't tell that a holder was sent" with scenarios {
  set_time_limit(5m)
  two_worlds.run(play, worlds => {
    (knots, lea, kim) = (new_skill("Knots"), joined("Lea"), joined("Kim"))
    (ann, bo, ida) = (assistant("Ann"), assistant("Bo"), invited("Ida", :instructor))
    for learner in [lea, kim] { learner.send(Server.requests.ask(knots, "")) }
    ida.send(sending_to(id_of(bo), listed("Kim: Knots")))
    (sent, shown) = (sending_to(id_of(ann), listed("Lea: Knots")), row_of(ann, "Lea: Knots"))
    _ = worlds.secretly_either(
      owner: ann,
      outsiders: [lea, bo, kim],
      () => ida.post_call(sent),
      () => ann.post_call(taking(shown)),
    )
    for outsider in [lea, bo, kim] {
      _ = outsider.post_call(Server.sending.candidates(shown.learner_id, knots, shown.asked_at))
      for call in [answering(shown), Server.requests.cancel(knots)] { _ = outsider.post_call(call) }
    }
  })
}

// What a role may use comes after `except`, so that a route that's added later is refused too.
const not_for_assistants = """
  /_calls/* except /_calls/account/* /_calls/reset/* /_calls/session /_calls/sign_out
  /_calls/checklist/* /_calls/queue/* /_calls/recorded/* /_calls/requests/*
  /_calls/holds/take_request /_calls/holds/keep /_calls/holds/hand_back
  """

// This is called for each of two users, on one server. If the test can't make an export work, it
// prints a line to add here, and a release waits for that.
fn set_up_users(name: Str) -> Customer {
  (user, signed_out, instructor) = (signed_in(name), joined("old-{name}"), signed_in("instructor"))
  expect signed_out.post("/_calls/sign_out", "").status() == 204
  (aide, leaver) = (assistant("assistant-{name}"), invited("left-{name}", :instructor))
  (leaver_id, former) = (id_of(leaver), signed_in("former-{name}"))
  for skill in instructor.send(Server.skills.list()) {
    for learner in [former, user] {
      learner.send(Server.requests.ask(skill.id, "{name} is at the dock"))
    }
  }

  // These only work once, so they come last, where the test can have others try them first.
  waiting = aide.send(Server.queue.list()).last() else panic("they've just asked")
  leaver.send(Server.queue.record(Seen.of(waiting), :miss, "{name} let it slip."))
  withdraw_newest(leaver)
  aide.send(taking(waiting))
  Customer {
    people: [former, copy user],
    staff: [copy instructor, copy aide],  // They may see every user's data.
    staff_only: [
      "/_calls/course/*", "/_calls/holds/*", "/_calls/overview/*", "/_calls/people/*",
      "/_calls/queue/*", "/_calls/recorded/withdraw", "/_calls/sending/*", "/_calls/skills/*",
      "/_calls/spot_checks/*", "/sign-offs.csv",
    ],
    refused: [
      (signed_out, "/_calls/account/me"),
      (user, "/_calls/recorded/withdraw"),
      (aide, not_for_assistants),
    ],
    leavers: [(leaver, instructor.new_call(Server.people.set_disabled(leaver_id, true)))],
  }
}

// The test lets an assistant see everyone. So to keep observers apart too, each user comes with one
// who has since been demoted, and still has an observation, which they may list but not withdraw.
fn play_with_observers(scene: fn()) {
  play(() => {
    (knots, _, _) = (new_skill("Knots"), new_skill("Rowing"), new_skill("Splices"))
    for name in access_test.names {
      observer = assistant("former-{name}")
      watch(observer, joined(name), knots, :miss, "{name} dropped it.")
      change_role(id_of(observer), :learner)
    }

    scene()
  })
}
