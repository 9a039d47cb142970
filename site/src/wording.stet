// Phrases that several screens use.

pub fn days(count: Int) -> Text { count.with_noun("day", "days") }

pub fn gap(gap_days: Int) -> Text {
  if gap_days == 0 { "No gap" } else { "{gap_days}-day gap" }
}
