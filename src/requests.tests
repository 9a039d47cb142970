import test_tabs
import server/scenarios { TestClient }
import ./account { joined, signed_in }
import ./main { play }
import ./people { invited }
import ./skills { new_skill }
import ./checklist

with scenarios

// Returns the titles of the skills that a learner is waiting to show.
pub fn requested(learner: TestClient) -> List<Text> {
  learner.send(Server.checklist.mine()).skills
    .filter(it => it.is_requested)
    .map(it => it.skill.title)
}

test "a learner asks to be watched, and then cancels" with test_tabs {
  play(() => {
    (_, _, lea) = (new_skill("Knots"), new_skill("Rowing"), joined("Lea"))
    tab = lea.open_tab("/checklist")
    tab.click("Ask to be watched for Rowing")
    expect tab.is_visible("Observers will see your name and email address.")
    tab.click("Ask")
    expect tab.is_visible("In the queue") and requested(lea) == ["Rowing"]
    tab.click("Cancel the request for Rowing")
    expect not tab.is_visible("In the queue") and requested(lea).is_empty()
  })
}

test "asking twice, asking for an unknown skill and canceling nothing are explained" {
  play(() => {
    (knots, lea) = (new_skill("Knots"), joined("Lea"))
    lea.send(Server.requests.ask(knots, ""))
    expect lea.send(Server.requests.ask(knots, "")) fails e and e.message.contains("already asked")
    expect lea.send(Server.requests.ask("other", "")) fails e
      and e.message == "There's no such skill."
    expect joined("Max").send(Server.requests.cancel(knots)) fails e
      and e.message.contains("answered or canceled")
    expect requested(lea) == ["Knots"]
  })
}

test "disabling someone cancels their requests, and nobody else's" {
  play(() => {
    (knots, (lea, lea_id), kim) = (new_skill("Knots"), invited("lea"), joined("Kim"))
    for learner in [lea, kim] { learner.send(Server.requests.ask(knots, "")) }
    for is_disabled in [true, false] {
      signed_in("instructor").send(Server.people.set_disabled(lea_id, is_disabled))
    }

    expect requested(signed_in("lea")).is_empty() and requested(kim) == ["Knots"]
  })
}
