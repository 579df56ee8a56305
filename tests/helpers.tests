import cronlines { Schedule }
import time { Date }

pub fn date(text: Str) -> Date { Date.parse(text) else panic("not a date") }

pub fn texts(schedule: Schedule) -> List<Text> { schedule.cron_lines().map(line => "{line}") }

// Returns the refusal's message.
pub fn reason(schedule: Schedule) -> Text {
  lines = texts(schedule) catch refusal { return "{refusal}" }
  panic("it wasn't refused, and gave {lines}")
}
