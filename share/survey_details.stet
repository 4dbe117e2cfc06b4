// What a researcher says about a survey, besides its questions and quotas. A form shows the message
// that follows each `where`.

pub type Title = Text
  where not it.is_blank() and it.char_count() <= 100, "Enter a title of up to 100 characters."

pub type Introduction = Text
  where it.char_count() <= 1_000, "Keep the introduction to 1,000 characters."

pub type HoldMinutes = Int where 1 <= it <= 1_440, "Choose from 1 to 1,440 minutes."

pub data Details { title: Title, introduction: Introduction = "", hold_minutes: HoldMinutes = 15 }

pub fn Details.hold_time(self) -> Duration {
  claim result.ms() == @hold_minutes * 60_000

  1m * @hold_minutes
}

// A closed survey lets nobody start, but those who hold a place may finish.
pub table Status | label: Str {
  draft          | "Draft"
  open           | "Open"
  closed         | "Closed"
}
