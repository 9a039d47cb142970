import test_tabs { css, open_tab }
import server/scenarios { becomes_true }
import ./account { join_by_form }
import ./main { play }
import ./skills { new_skill }

with scenarios

test "someone who joins gets a checklist, which follows the instructor's list" with test_tabs {
  play(() => {
    tab = open_tab("/")
    join_by_form(tab, "Lea")
    expect tab.address() == "/checklist" and tab.is_visible("No skills yet")

    _ = (new_skill("Knots"), new_skill("Rowing", gap_days: 0))
    expect becomes_true(5s, () => tab.texts(css(".skill h2")) == ["Knots", "Rowing"])
    expect tab.texts(css(".skill .badge")) == ["Unstarted", "Unstarted"]
    expect tab.texts(css(".gap")) == ["7-day gap", "No gap"]
    expect tab.is_visible("0 of 2 confirmed")
  })
}
