// Reading and using the screens that more than one file tests.
import test_tabs { BrowserTab, css }
import server/scenarios { becomes_true, wait }
import ./fit { expect_in_view }

// A time may have a narrow space before its AM or PM.
pub fn texts_of(tab: BrowserTab, selector: Str) -> List<Text> {
  tab.texts(css(selector)).map(it => it.replace("\u{202f}", " "))
}

// ## A checklist

pub fn card_statuses(tab: BrowserTab) -> List<Text> { tab.texts(css(".skill .status")) }

// ## The queue

pub fn rows_on(tab: BrowserTab) -> List<Text> {
  skills = tab.texts(css(".queue h2"))
  learners = tab.texts(css(".queue strong"))
  List.filled_by(skills.size, i => "{learners[i]}: {skills[i]}")
}

pub fn open_skills(tab: BrowserTab) {
  wait(1s)
  tab.click("Skill")
}

pub fn choose_skill(tab: BrowserTab, title: Str) {
  open_skills(tab)
  tab.click(css("[role=option]", showing: title))
}

// This suits the form for a spot check too.
pub fn fill_in(tab: BrowserTab, verdict: Str, note: Str) {
  tab.click(verdict)
  tab.type("Note for the learner", note)
}

// ## The list of waiting requests

pub fn watchers(tab: BrowserTab) -> List<Text> {
  texts_of(tab, ".backlog tbody tr > :nth-child(4)")
}

pub fn pick_observer(tab: BrowserTab, email: Str) { tab.click(css("dialog label", showing: email)) }

pub fn press_send(tab: BrowserTab) { tab.click(css("dialog button", text: "Send")) }

// ## A sent observer's notice

pub fn notices(tab: BrowserTab) -> List<Text> {
  tab.texts(css(".toast", showing: "sent you")).map(it => Text(it.cut_text(". Go to").0))
}

pub fn expect_notice(tab: BrowserTab, text: Str) {
  expect becomes_true(5s, () => notices(tab) == [Text(text)])
}

pub fn expect_no_notice(tab: BrowserTab) {
  wait(5s)
  expect notices(tab).is_empty()
}

pub fn go_to_request(tab: BrowserTab, request: Str) {
  wait(1s)
  tab.click("Go to the request")
  expect tab.address() == "/queue" and tab.is_focused(css(".held"))
  for label in ["Record {request}", "Keep watching", "Hand back"] { expect_in_view(tab, label) }
  expect_no_notice(tab)
}
