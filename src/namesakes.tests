// People may share a name, so an observer is shown a learner's email address with it.
import test_tabs { css, in_row }
import server/scenarios { wait }
import ./account { joined, signed_in, take_name }
import ./main { play }
import ./queue { assistant, fill_in, statuses }
import ./requests { requested }
import ./skills { new_skill }

with scenarios

test "an observer can tell whose request they're answering, and whose pass they're withdrawing"
    with test_tabs {
  play(() => {
    (knots, lea, kim) = (new_skill("Knots", 0), joined("Lea"), joined("Kim"))
    take_name(kim, "Lea")
    for learner in [kim, lea] {
      learner.send(Server.requests.ask(knots, ""))
      wait(1m)
    }

    tab = assistant("Ann").open_tab("/queue")
    expect tab.texts(css(".queue strong, .queue .email"))
      == ["Lea", "kim@example.com", "Lea", "lea@example.com"]
    tab.click(in_row("lea@example.com", "Watch Lea: Knots"))
    expect tab.has_text(css("dialog"), "Lea (lea@example.com)")
    fill_in(tab, "Pass", "It held.")
    tab.click("Record")
    expect statuses(lea) == [:seen_once] and requested(lea).is_empty()
    expect statuses(kim) == [:unstarted] and requested(kim) == ["Knots"]

    tab.click("Recorded")
    expect tab.texts(css("tbody tr > :first-child")) == ["Lea lea@example.com"]
    tab.click("Withdraw the pass for Lea: Knots")
    expect tab.has_text(css("dialog"), "Lea (lea@example.com)")
  })
}

test "an instructor can tell who is waiting, and whom they're spot checking" with test_tabs {
  play(() => {
    (knots, lea, kim) = (new_skill("Knots", 0), joined("Lea"), joined("Kim"))
    take_name(kim, "Lea")
    for learner in [kim, lea] {
      learner.send(Server.requests.ask(knots, ""))
      wait(1m)
    }

    tab = signed_in("instructor").open_tab("/class")
    expect tab.texts(css(".backlog tbody tr > :first-child"))
      == ["Lea kim@example.com", "Lea lea@example.com"]
    tab.click(in_row("kim@example.com", css("a")))
    expect tab.texts(css("h1")) == ["Lea"] and tab.has_text(css("hgroup"), "kim@example.com")
    tab.click("Spot check Knots")
    expect tab.has_text(css("dialog"), "Lea (kim@example.com)")
    fill_in(tab, "Pass", "It held.")
    tab.click("Record")
    expect statuses(kim) == [:seen_once] and statuses(lea) == [:unstarted]
  })
}
