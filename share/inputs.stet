// What people type into the forms. The server refuses a value that doesn't fit its type, and the
// form shows the message that follows its `where`.

pub type Name = Text
  where not it.is_blank() and it.char_count() <= 100, "Enter a name of up to 100 characters."

pub type SkillTitle = Text
  where not it.is_blank() and it.char_count() <= 80, "Name the skill in up to 80 characters."

pub type Criteria = Text where it.char_count() <= 1_000, "Keep this to 1,000 characters."

pub type GapDays = Int where 0 <= it <= 365, "Choose a gap from 0 to 365 days."

pub data SkillDetails { title: SkillTitle, criteria: Criteria = "", gap_days: GapDays = 7 }

pub type Verdict = pass | miss

pub type Note = Text
  where not it.is_blank() and it.char_count() <= 280, "Write a note of up to 280 characters."

// What a learner tells the assistants when they ask to be watched.
pub type Message = Text where it.char_count() <= 140, "Keep this to 140 characters."
