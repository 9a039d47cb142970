import tasks
import test_tabs { css }
import server/scenarios { TestClient, anonymous, checkpoint }
import ./account { code_mailed_to, mailed_code, signed_in, signed_in_at }
import ./main { play }
import ./overview
import ./people
import ./recorded
import ./requests
import ./reset
import ./roles { Role }
import ./skills { new_skill }
import ./spot_checks { first_skill_of, spot_check }

// Returns someone whom the instructor has invited, and their account's id.
pub fn invited(name: Str, role: Role = :learner) -> (TestClient, Text) {
  client = invited_at("{name.lower_ascii()}@example.com", name, role)
  (client, client.send(Server.account.me()).id)
}

pub fn invited_at(email: Str, name: Str, role: Role = :learner) -> TestClient {
  (instructor, since) = (signed_in("instructor"), checkpoint())
  instructor.send(Server.people.invite(name, email, role))
  anonymous().send(Server.reset.set_password(code_mailed_to(email, since), "a-password"))
  signed_in_at(email, name)
}

pub fn id_of(staff: TestClient, name: Str) -> Text {
  everyone = staff.send(Server.people.list())
  copy (everyone.first_where(it => it.email.equals_no_case_ascii("{name}@example.com"))
    else panic("not listed")).id
}

pub fn change_role(id: Str, role: Role) {
  signed_in("instructor").send(Server.people.set_role(id, role))
}

test "an instructor invites another, demotes them, and disables them" with scenarios, test_tabs {
  play(() => {
    (office, since) = (signed_in("instructor").open_tab("/account"), checkpoint())
    office.click("People")
    office.click("Invite someone")
    office.type("Their name", "ann")
    office.type("Their email", "ann@example.com")
    office.type("Their role", "instructor")
    office.click("Invite")
    expect office.texts(css("tbody .badge")) == ["instructor", "invited", "instructor"]
    anonymous().send(Server.reset.set_password(mailed_code("ann", since), "a-password"))

    ann = signed_in("ann")
    expect ann.send(Server.people.list()).size == 2
    office.click("Change ann@example.com")
    office.click("Make assistant")
    expect ann.send(Server.people.list()) fails e and e.kind is :forbidden
    office.click("Change ann@example.com")
    office.click("Disable")
    expect office.texts(css("tbody .badge")) == ["assistant", "disabled", "instructor"]
    expect ann.send(Server.people.list()) fails e and e.kind is :signed_out
  })
}

test "an assistant can't list, invite, promote or disable anyone" with scenarios {
  play(() => {
    ((ann, ann_id), (_, lea_id)) = (invited("ann", :assistant), invited("lea"))
    inviting = Server.people.invite("cy", "cy@example.com", :learner)
    expect ann.send(inviting) fails e and e.kind is :forbidden
    expect ann.send(Server.people.list()) fails e and e.kind is :forbidden
    for id in [ann_id, lea_id, id_of(signed_in("instructor"), "instructor")] {
      expect ann.send(Server.people.set_role(id, :instructor)) fails e and e.kind is :forbidden
      expect ann.send(Server.people.set_disabled(id, true)) fails e and e.kind is :forbidden
    }
  })
}

test "an instructor can disable another, even the first, but not themselves" with scenarios {
  play(() => {
    ((ann, ann_id), first) = (invited("ann", :instructor), signed_in("instructor"))
    ann.send(Server.people.set_disabled(id_of(ann, "instructor"), true))
    expect first.send(Server.people.list()) fails e and e.kind is :signed_out
    expect ann.send(Server.people.set_disabled(ann_id, true)) fails e and e.kind is :forbidden
  })
}

test "an invitation can be canceled, unless its learner has been observed" with scenarios {
  play(() => {
    (_, instructor) = (new_skill("Knots"), signed_in("instructor"))
    for name in ["lea", "kim"] {
      instructor.send(Server.people.invite(name, "{name}@example.com", :learner))
    }

    (lea_id, kim_id) = (id_of(instructor, "lea"), id_of(instructor, "kim"))
    spot_check(lea_id, first_skill_of(lea_id), :pass)
    instructor.send(Server.people.withdraw(kim_id))
    reply = instructor.post_call(Server.people.withdraw(lea_id))
    expect instructor.send(Server.recorded.mine()).map(it => it.learner) == ["lea"]
    expect reply.contains("You can disable them instead.")
    expect instructor.send(Server.people.list()).map(it => it.name) == ["Instructor", "lea"]
  })
}

test "two instructors who remove each other at once leave one" with scenarios {
  play(() => {
    ((ann, ann_id), first) = (invited("ann", :instructor), signed_in("instructor"))
    (rivals, is_disabling) = ([(ann, id_of(ann, "instructor")), (first, ann_id)], each(true, false))
    _ = simulate(only: [], () => tasks.map_index(2, i => {
      (client, id) = rivals[i]
      if is_disabling {
        client.post_call(Server.people.set_disabled(id, true))
      } else {
        client.post_call(Server.people.set_role(id, :learner))
      }
    }))

    expect rivals.count(it => it.0.post_call(Server.people.list()).status() == 200) == 1
  })
}

test "someone who asks just as they're disabled leaves no request" with scenarios {
  play(() => {
    (knots, (lea, id), instructor) = (new_skill("Knots"), invited("lea"), signed_in("instructor"))
    racing = [
      lea.new_call(Server.requests.ask(knots, "")),
      instructor.new_call(Server.people.set_disabled(id, true)),
    ]

    _ = simulate(only: [], () => tasks.map_index(2, i => racing[i].send()))
    expect instructor.send(Server.overview.backlog()).is_empty()
  })
}
