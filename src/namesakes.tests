// People may share a name, so an observer is shown a learner's email address with it.
import test_tabs { css, in_row }
import server/scenarios { TestClient, wait }
import ./checklist
import ./queue
import ./recorded
import ./requests
import ./testing/accounts { assistant, joined, signed_in, take_name }
import ./testing/scenes { play }
import ./testing/screens { fill_in }
import ./testing/steps { first_waiting, new_skill, requested, statuses, watch }

with scenarios

test "an observer can tell whose request they're answering, and whose pass they're withdrawing"
    with test_tabs {
  play(() => {
    (knots, lea, kim) = (new_skill("Knots", 0), joined("Lea"), joined("Kim"))
    take_name(kim, "Lea")
    for learner in [kim, lea] {
      learner.send(Server.requests.ask(knots, ""))
      wait(1m)
    }

    tab = assistant("Ann").open_tab("/queue")
    expect tab.texts(css(".queue strong, .queue .email"))
      == ["Lea", "kim@example.com", "Lea", "lea@example.com"]
    tab.click(in_row("lea@example.com", "Watch Lea: Knots"))
    expect tab.has_text(css("dialog"), "Lea (lea@example.com)")
    fill_in(tab, "Pass", "It held.")
    tab.click("Record")
    expect statuses(lea) == [:seen_once] and requested(lea).is_empty()
    expect statuses(kim) == [:unstarted] and requested(kim) == ["Knots"]

    tab.click("Recorded")
    expect tab.texts(css("tbody tr > :first-child")) == ["Lea lea@example.com"]
    tab.click("Withdraw the pass for Lea: Knots")
    expect tab.has_text(css("dialog"), "Lea (lea@example.com)")
  })
}

test "an instructor can tell who is waiting, and whom they're spot checking" with test_tabs {
  play(() => {
    (knots, lea, kim) = (new_skill("Knots", 0), joined("Lea"), joined("Kim"))
    take_name(kim, "Lea")
    for learner in [kim, lea] {
      learner.send(Server.requests.ask(knots, ""))
      wait(1m)
    }

    tab = signed_in("instructor").open_tab("/class")
    expect tab.texts(css(".backlog tbody tr > :first-child"))
      == ["Lea kim@example.com", "Lea lea@example.com"]
    tab.click(in_row("kim@example.com", css("a")))
    expect tab.texts(css("h1")) == ["Lea"] and tab.has_text(css("hgroup"), "kim@example.com")
    tab.click("Spot check Knots")
    expect tab.has_text(css("dialog"), "Lea (kim@example.com)")
    fill_in(tab, "Pass", "It held.")
    tab.click("Record")
    expect statuses(kim) == [:seen_once] and statuses(lea) == [:unstarted]
  })
}

// Returns the replies that fill the queue, the Recorded list and the checklist.
fn sent_to(client: TestClient) -> Text {
  client.post_call(Server.queue.list()).body
    + client.post_call(Server.recorded.mine()).body
    + client.post_call(Server.checklist.mine()).body
}

test "an assistant is told an address while its request is in their queue, or once they've answered" {
  play(() => {
    (splices, lea) = (new_skill("Splices", 7), joined("Lea"))
    (ann, bo, cy) = (assistant("Ann"), assistant("Bo"), assistant("Cy"))
    watch(ann, lea, splices, :pass)
    lea.send(Server.requests.ask(splices, ""))
    wait(6 * 24h)
    expect not sent_to(bo).has('@')
    wait(24h)
    expect bo.send(Server.queue.list()).map(it => it.email) == ["lea@example.com"]

    cy.send(Server.queue.record(first_waiting(cy), :pass, "It held."))
    expect not sent_to(bo).has('@') and not sent_to(lea).has('@')
    for observer in [ann, cy] {
      expect observer.send(Server.recorded.mine())[0].email == "lea@example.com"
    }

    expect lea.send(Server.checklist.mine()).skills[0].history.map(it => it.observer)
      == ["Cy", "Ann"]
  })
}
