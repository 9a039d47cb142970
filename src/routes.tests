import test_tabs
import server/scenarios { becomes_true, wait }
import ./requests
import ./testing/accounts { joined, signed_in }
import ./testing/scenes { play }
import ./testing/steps { new_skill, requested }

test "one account's flood of calls is cut off, and nobody else's calls are" with scenarios {
  play(() => {
    (knots, lea, kim) = (new_skill("Knots"), joined("Lea"), joined("Kim"))
    var statuses = List<Int>()
    for _ in 0..250 {
      statuses.push(lea.post_call(Server.requests.ask(knots, "")).status())
      statuses.push(lea.post_call(Server.requests.cancel(knots)).status())
    }

    expect statuses[..200].all(it => it == 200) and statuses.has(429)
    kim.send(Server.requests.ask(knots, ""))
    expect requested(kim) == ["Knots"]
    wait(1s)
    expect requested(lea) succeeds
  })
}

test "an instructor with twenty tabs open is within the limits" with scenarios, test_tabs {
  play(() => {
    (knots, lea, instructor) = (new_skill("Knots"), joined("Lea"), signed_in("instructor"))
    tabs = List.filled_by(20, i => instructor.open_tab("/queue", browser: "device {i}"))
    lea.send(Server.requests.ask(knots, ""))
    expect becomes_true(2s, () => tabs.all(tab => tab.is_visible("Watch Lea: Knots")))
  })
}
