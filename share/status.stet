// How far a learner has got with a skill, from least to most.
pub table Status | label: Str {
  unstarted      | "Unstarted"
  seen_once      | "Seen once"
  confirmed      | "Confirmed"
}
