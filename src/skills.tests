import test_tabs
import server/scenarios
import ./account { joined, signed_in }
import ./main { play }

with scenarios

test "a new course has no skills, and only an instructor opens their list" with test_tabs {
  play(() => {
    expect signed_in("instructor").open_tab("/").is_visible("No skills yet")
    expect joined("lea").send(Server.skills.list()) fails e and e.kind is :forbidden
  })
}
