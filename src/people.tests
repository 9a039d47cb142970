import tasks
import test_tabs { css }
import server/scenarios { anonymous, checkpoint }
import ./overview
import ./people
import ./recorded
import ./requests
import ./reset
import ./testing/accounts { assistant, id_of, invited, leave_invited, mailed_code, signed_in }
import ./testing/scenes { play }
import ./testing/steps { new_skill, spot_check }

test "an instructor invites another, demotes them, and disables them" with scenarios, test_tabs {
  play(() => {
    (office, since) = (signed_in("instructor").open_tab("/account"), checkpoint())
    office.click("People")
    office.click("Invite someone")
    office.type("Their name", "ann")
    office.type("Their email", "ann@example.com")
    office.type("Their role", "instructor")
    office.click("Invite")
    expect office.texts(css("tbody .badge")) == ["instructor", "invited", "instructor"]
    anonymous().send(Server.reset.set_password(mailed_code("ann", since), "a-password"))

    ann = signed_in("ann")
    expect ann.send(Server.people.list()).size == 2
    office.click("Change ann@example.com")
    office.click("Make assistant")
    expect ann.send(Server.people.list()) fails e and e.kind is :forbidden
    office.click("Change ann@example.com")
    office.click("Disable")
    expect office.texts(css("tbody .badge")) == ["assistant", "disabled", "instructor"]
    expect ann.send(Server.people.list()) fails e and e.kind is :signed_out
  })
}

test "an assistant can't list, invite, promote or disable anyone" with scenarios {
  play(() => {
    (ann, lea) = (assistant("ann"), invited("lea"))
    inviting = Server.people.invite("cy", "cy@example.com", :learner)
    expect ann.send(inviting) fails e and e.kind is :forbidden
    expect ann.send(Server.people.list()) fails e and e.kind is :forbidden
    for id in [ann, lea, signed_in("instructor")].map(it => id_of(it)) {
      expect ann.send(Server.people.set_role(id, :instructor)) fails e and e.kind is :forbidden
      expect ann.send(Server.people.set_disabled(id, true)) fails e and e.kind is :forbidden
    }
  })
}

test "an instructor can disable another, even the first, but not themselves" with scenarios {
  play(() => {
    (ann, first) = (invited("ann", :instructor), signed_in("instructor"))
    ann.send(Server.people.set_disabled(id_of(first), true))
    expect first.send(Server.people.list()) fails e and e.kind is :signed_out
    expect ann.send(Server.people.set_disabled(id_of(ann), true)) fails e and e.kind is :forbidden
  })
}

test "an invitation can be canceled, unless its learner has been observed" with scenarios {
  play(() => {
    (_, instructor) = (new_skill("Knots"), signed_in("instructor"))
    (lea_id, kim_id) = (leave_invited("lea", :learner), leave_invited("kim", :learner))
    spot_check(instructor, lea_id, "Knots", :pass)
    instructor.send(Server.people.withdraw(kim_id))
    reply = instructor.post_call(Server.people.withdraw(lea_id))
    expect instructor.send(Server.recorded.mine()).map(it => it.learner) == ["lea"]
    expect reply.contains("You can disable them instead.")
    expect instructor.send(Server.people.list()).map(it => it.name) == ["Instructor", "lea"]
  })
}

test "two instructors who remove each other at once leave one" with scenarios {
  play(() => {
    (ann, first) = (invited("ann", :instructor), signed_in("instructor"))
    (rivals, is_disabling) = ([(ann, id_of(first)), (first, id_of(ann))], each(true, false))
    _ = simulate(only: [], () => tasks.map_index(2, i => {
      (client, id) = rivals[i]
      if is_disabling {
        client.post_call(Server.people.set_disabled(id, true))
      } else {
        client.post_call(Server.people.set_role(id, :learner))
      }
    }))

    expect rivals.count(it => it.0.post_call(Server.people.list()).status() == 200) == 1
  })
}

test "someone who asks just as they're disabled leaves no request" with scenarios {
  play(() => {
    (knots, lea, instructor) = (new_skill("Knots"), invited("lea"), signed_in("instructor"))
    racing = [
      lea.new_call(Server.requests.ask(knots, "")),
      instructor.new_call(Server.people.set_disabled(id_of(lea), true)),
    ]

    _ = simulate(only: [], () => tasks.map_index(2, i => racing[i].send()))
    expect instructor.send(Server.overview.backlog()).is_empty()
  })
}
