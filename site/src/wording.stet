// Phrases that several screens use.

pub fn days(count: Int) -> Text { count.with_noun("day", "days") }

pub fn gap(gap_days: Int) -> Text {
  if gap_days == 0 { "No gap" } else { "{gap_days}-day gap" }
}

// People may share a name, so this is how a sentence says who is meant.
pub fn name_with_email(name: Str, email: Str?) -> Text {
  if email is some(address) { "{name} ({address})" } else { name }
}
