import test_tabs { css }
import server/scenarios { becomes_true, wait }
import ./people
import ./requests
import ./skills
import ./testing/accounts { assistant, id_of, invited, joined, leave_invited, signed_in, take_name }
import ./testing/lab { Lab }
import ./testing/scenes { play }
import ./testing/steps { answer, new_skill, watch }

with scenarios

test "a new course tells its instructor what to do next" with test_tabs {
  play(() => {
    tab = signed_in("instructor").open_tab("/")
    expect tab.is_visible("Set up your course")
    _ = new_skill("Knots")
    expect becomes_true(5s, () => tab.is_visible("No learners yet"))
  })
}

test "the overview has each learner's statuses and the totals, and opens a checklist"
    with test_tabs {
  play(() => {
    (knots, rowing, instructor) =
      (new_skill("Knots", 0), new_skill("Rowing", 0), signed_in("instructor"))
    (lea, kim, ann, bo) = (joined("lea"), joined("kim"), assistant("ann"), assistant("bo"))
    for observer in [ann, bo] {
      for skill_id in [knots, rowing] { watch(observer, lea, skill_id, :pass) }
      watch(observer, kim, rowing, :pass)
    }

    // Ann is learning too. Someone who has left, or hasn't accepted, isn't.
    watch(bo, ann, knots, :pass)
    instructor.send(Server.people.set_disabled(id_of(invited("gone")), true))
    _ = leave_invited("new", :learner)

    tab = instructor.open_tab("/class")
    expect tab.texts(css(".stats dt"))
      == ["Learners finished", "Skills confirmed", "Skills seen once", "Skills unstarted"]
    expect tab.texts(css(".stats dd")) == ["1 of 3", "3", "1", "2"]
    expect tab.texts(css("tbody a")) == ["ann", "kim", "lea"]
    expect tab.texts(css("tbody tr > :nth-child(2)")) == ["0 of 2", "1 of 2", "2 of 2"]
    expect tab.texts(css("tr:has([data-tip='Knots: Seen once']) a")) == ["ann"]
    expect tab.texts(css("tr:has([data-tip='Knots: Confirmed']) a")) == ["lea"]
    expect tab.texts(css("tr:has(:nth-child(4) > .is-confirmed) a")) == ["kim", "lea"]

    sheet = instructor.get(tab.attribute("Download CSV", "href") else "")
    expect sheet.body.split_text("\r\n").list() == [
      "\u{feff}Learner,Email,Confirmed,Knots,Rowing",
      `"lea","lea@example.com","2","Confirmed","Confirmed"`,
      `"kim","kim@example.com","1","Unstarted","Confirmed"`,
      `"ann","ann@example.com","0","Seen once","Unstarted"`,
      "",
    ]

    tab.click("kim")
    expect tab.texts(css(".skill .badge")) == ["Unstarted", "Confirmed"]
  })
}

test "the CSV quotes a name, defuses a formula and leaves out a retired skill" {
  play(() => {
    Lab { splices, ann, ida, kim, .. } = Lab()
    answer(ann, "Lea: Knots", :pass)
    take_name(kim, `Kim "K", Jr`)
    _ = new_skill("=1+1")
    ida.send(Server.skills.set_retired(splices, true))
    sheet = ida.get("/sign-offs.csv")
    text = sheet.body.strip_prefix("\u{feff}") else panic("it has no byte order mark")
    expect text.split_text("\r\n").list() == [
      `"Learner","Email","Confirmed","Knots","'=1+1"`,
      `"Lea","lea@example.com","0","Seen once","Unstarted"`,
      `"Kim ""K"", Jr","kim@example.com","0","Unstarted","Unstarted"`,
      "",
    ]
  })
}

test "only an instructor sees the class, or someone else's checklist" {
  play(() => {
    lea_id = id_of(invited("Lea"))
    for other in [joined("Kim"), assistant("Ann")] {
      expect other.send(Server.overview.whole_class()) fails e and e.kind is :forbidden
      expect other.get("/sign-offs.csv").status() == 403
      expect other.send(Server.overview.checklist_of(lea_id)) fails e and e.kind is :forbidden
    }
  })
}

test "the backlog says who can watch each request, and when nobody can" with test_tabs {
  play(() => {
    (knots, rowing, instructor) =
      (new_skill("Knots", 0), new_skill("Rowing"), signed_in("instructor"))
    (lea, ann) = (joined("Lea"), assistant("Ann"))
    watch(ann, lea, rowing, :pass)
    watch(instructor, ann, knots, :pass)
    for (learner, skill_id) in [(lea, rowing), (ann, knots), (lea, knots)] {
      learner.send(Server.requests.ask(skill_id, ""))
      wait(1m)
    }

    tab = instructor.open_tab("/class")
    expect tab.texts(css(".backlog tbody tr > :nth-child(1)"))
      == ["Lea lea@example.com", "Ann ann@example.com", "Lea lea@example.com"]
    expect tab.texts(css(".backlog tbody tr > :nth-child(2)")) == ["Rowing", "Knots", "Knots"]
    expect tab.texts(css(".backlog tbody tr > :nth-child(4)"))
      == ["Not before Mar 8, 2027", "Needs another assistant", "Instructor or Ann"]
  })
}

test "an assistant joins the class by asking, and one who is disabled can't watch them"
    with test_tabs {
  play(() => {
    (knots, _, instructor) = (new_skill("Knots"), new_skill("Rowing"), signed_in("instructor"))
    assistant("Ann").send(Server.requests.ask(knots, ""))
    instructor.send(Server.people.set_disabled(id_of(assistant("Bo")), true))
    tab = instructor.open_tab("/class")
    expect tab.texts(css(".backlog tbody tr > :nth-child(4)")) == ["Instructor"]
    tab.click("Ann")
    expect tab.texts(css(".skill:has(.status) h2")) == ["Knots"] and tab.is_visible("Has asked")
  })
}
