import test_tabs { css, open_tab }
import server/scenarios { TestClient, becomes_true, wait }
import ../share/status { Status }
import ./testing/accounts { assistant, id_of, join_by_form, joined, take_name }
import ./testing/lab { Lab }
import ./testing/scenes { play }
import ./testing/screens { card_statuses, watchers }
import ./testing/steps {
  answer, ask, new_skill, queue_of, set_gap, spot_check, statuses, watch, withdraw_newest,
}

with scenarios

test "someone who joins gets a checklist, which follows the instructor's list" with test_tabs {
  play(() => {
    tab = open_tab("/")
    join_by_form(tab, "Lea")
    expect tab.address() == "/checklist" and tab.is_visible("No skills yet")

    _ = (new_skill("Knots"), new_skill("Rowing", gap_days: 0))
    expect becomes_true(5s, () => tab.texts(css(".skill h2")) == ["Knots", "Rowing"])
    expect tab.texts(css(".skill .badge")) == ["Unstarted", "Unstarted"]
    expect tab.texts(css(".gap")) == ["7-day gap", "No gap"]
    expect tab.is_visible("0 of 2 confirmed")
  })
}

test "a checklist shows each skill's status, stamps and next step" with test_tabs {
  play(() => {
    (knots, rowing, splices) =
      (new_skill("Knots", 2), new_skill("Rowing", 10), new_skill("Splices"))
    (_, lea, ann, bo) = (new_skill("Anchoring"), joined("Lea"), assistant("Ann"), assistant("Bo"))
    for skill_id in [knots, rowing] { watch(ann, lea, skill_id, :pass) }
    watch(ann, joined("Kim"), splices, :pass)
    wait(72h)
    watch(bo, lea, knots, :pass)
    watch(bo, lea, splices, :miss, "Tuck it three times.")

    tab = lea.open_tab("/checklist")
    expect tab.is_visible("1 of 4 confirmed") and tab.is_visible("“Tuck it three times.”")
    expect tab.texts(css("[role=tab]")) == ["All 4", "Unstarted 2", "Seen once 1", "Confirmed 1"]
    expect Status.all.map(it => tab.count(css(".progress-bar .is-{it.name}"))) == [2, 1, 1]
    expect tab.texts(css(".skill .badge")) == ["Confirmed", "Seen once", "Unstarted", "Unstarted"]
    expect tab.texts(css(".given .signer")) == ["Ann", "Bo", "Ann"]
    expect tab.texts(css(".stamp small")) == ["Mar 1", "Mar 4", "Mar 1", "from Mar 11"]
    expect tab.texts(css(".next-step")) == [
      "Seen by two people, 3 days apart.",
      "A second showing counts from Mar 11, 2027, with someone other than Ann. That's in 7 days.",
      "Bo recorded a miss on Mar 4, 2027, so it takes two new passes.",
      "A first showing counts on any day.",
    ]
    expect not tab.is_visible("Ask to be watched for Knots")

    tab.click("Seen once 1")
    expect tab.texts(css(".skill h2")) == ["Rowing"]
    expect (tab.attribute(css(".rail > div"), "style") else "").contains("30%")
  })
}

test "a request that's made ahead joins the queue on its day, with no reload" with test_tabs {
  play(() => {
    lea = joined("Lea")
    watch(assistant("Ann"), lea, new_skill("Knots", 1), :pass)
    wait(14h + 55m)
    tab = lea.open_tab("/checklist")
    tab.click("Ask ahead for Knots")
    expect tab.has_text(css("dialog"), "Assistants will see this from Mar 2, 2027")
    tab.click("Ask")
    expect tab.is_visible("Queued for Mar 2")
      and tab.has_text(css(".next-step"), "That's in 1 day.")
    wait(6m)
    expect tab.is_visible("In the queue") and tab.has_text(css(".next-step"), "The wait is over.")
  })
}

test "a skill's details have every note, newest first" with test_tabs {
  play(() => {
    (knots, lea) = (new_skill("Knots"), joined("Lea"))
    watch(assistant("Ann"), lea, knots, :miss, "It slipped.")
    wait(24h)
    watch(assistant("Bo"), lea, knots, :pass, "It held.")
    tab = lea.open_tab("/checklist")
    tab.click("Details of Knots")
    expect tab.texts(css(".history .row > *"))
      == ["Pass", "Bo", "Mar 2, 2027", "Miss", "Ann", "Mar 1, 2027"]
    expect tab.texts(css(".history p")) == ["It held.", "It slipped."]
  })
}

// ## Who could confirm a skill

// The learner's card and the instructor's view of it have to agree.
fn next_step(lab: Lab, learner: TestClient, title: Str) -> Text {
  tabs = [learner.open_tab("/checklist"), lab.ida.open_tab("/class/{id_of(learner)}")]
  shown = tabs.map(tab => tab.texts(css("[aria-label={title}] .next-step"))[0])
  for tab in tabs { tab.close() }
  expect shown[0] == shown[1]
  shown[0]
}

// Ann passes Lea's Splices on March 1. On March 2 Ida does in a spot check, and Lea asks again.
fn pass_splices_twice(lab: Lab) {
  Lab { splices, ann, ida, lea, .. } = lab
  answer(ann, "Lea: Splices", :pass)
  wait(24h)
  spot_check(ida, id_of(lea), "Splices", :pass)
  ask(lea, splices)
}

test "a card with passes from two people rules out nobody once anyone's pass would confirm"
    with test_tabs {
  set_time_limit(2m)
  play(() => {
    lab = Lab()
    Lab { ann, ida, lea, .. } = lab
    pass_splices_twice(lab)
    if each(false, true) { take_name(ida, "Ann") }  // They're still two people.
    expect next_step(lab, lea, "Splices")
      == "A second showing counts from Mar 8, 2027, with someone other than Ann. That's in 6 days. It counts from Mar 9, 2027, with anyone."
    wait(6 * 24h)
    expect next_step(lab, lea, "Splices")
      == "A second showing counts from Mar 8, 2027, with someone other than Ann. The wait is over. It counts from Mar 9, 2027, with anyone."
    wait(24h)
    expect next_step(lab, lea, "Splices")
      == "A second showing counts from Mar 8, 2027, and from Mar 9, 2027, with anyone. The wait is over."
    answer(ann, "Lea: Splices", :pass)
    expect statuses(lea) == [:unstarted, :confirmed]
  })
}

test "a card rules out its first observer again once the other's pass is withdrawn" with test_tabs {
  play(() => {
    lab = Lab()
    pass_splices_twice(lab)
    withdraw_newest(lab.ida)
    wait(7 * 24h)
    expect next_step(lab, lab.lea, "Splices")
      == "A second showing counts from Mar 8, 2027, with someone other than Ann. The wait is over."
    expect not queue_of(lab.ann).has("Lea: Splices") and queue_of(lab.bo).has("Lea: Splices")
  })
}

test "once a longer gap takes a confirmation away, a card says when anyone could give it back"
    with test_tabs {
  play(() => {
    lab = Lab()
    Lab { knots, splices, ann, bo, lea, kim, .. } = lab
    answer(ann, "Kim: Knots", :pass)
    watch(bo, kim, knots, :pass)
    expect statuses(kim)[0] == :confirmed
    set_gap(knots, 7)
    expect statuses(kim)[0] == :seen_once
    expect next_step(lab, kim, "Knots")
      == "A second showing counts from Mar 8, 2027, with anyone. That's in 7 days."

    answer(ann, "Lea: Splices", :pass)
    wait(7 * 24h)
    watch(bo, lea, splices, :pass)
    set_gap(splices, 14)
    expect next_step(lab, lea, "Splices")
      == "A second showing counts from Mar 15, 2027, with someone other than Ann. That's in 7 days. It counts from Mar 22, 2027, with anyone."
  })
}

test "a card gives just a name, though another observer with that name can confirm the skill"
    with test_tabs {
  play(() => {
    lab = Lab()
    Lab { knots, ann, bo, lea, .. } = lab
    take_name(bo, "Ann")
    answer(ann, "Lea: Knots", :pass)
    ask(lea, knots)
    expect next_step(lab, lea, "Knots")
      == "A second showing counts from Mar 1, 2027, with someone other than Ann. The wait is over."
    expect queue_of(bo).has("Lea: Knots") and not queue_of(ann).has("Lea: Knots")

    answer(bo, "Lea: Knots", :pass)
    expect lea.open_tab("/checklist").texts(css(".given .signer")) == ["Ann", "Ann"]
    expect next_step(lab, lea, "Knots") == "Seen by two people, on the same day."
  })
}

test "the longest gap puts a waiting request off until a leap day, and nobody can be sent to it"
    with test_tabs {
  play(() => {
    lab = Lab()
    Lab { splices, ann, ida, lea, .. } = lab
    answer(ann, "Lea: Splices", :pass)
    ask(lea, splices)
    set_gap(splices, 365)
    expect next_step(lab, lea, "Splices")
      == "A second showing counts from Feb 29, 2028, with someone other than Ann. That's in 365 days."
    expect card_statuses(lea.open_tab("/checklist")) == ["In the queue", "Queued for Feb 29"]

    office = ida.open_tab("/class")
    expect watchers(office)[2] == "Not before Feb 29, 2028"
    expect office.is_visible("Send an observer to Lea: Knots")
      and not office.is_visible("Send an observer to Lea: Splices")
  })
}
