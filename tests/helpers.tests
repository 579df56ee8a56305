// Short ways to ask for lines. Where `fields` is left out, so is the option in the package's call.

import cronlines { DayFields, Line, PeriodLines, PeriodRefusal, Schedule }
import time { Date }

pub fn date(text: Str) -> Date { Date.parse(text) else panic("not a date") }

pub fn printed(lines: [Line]) -> List<Text> { lines.map(line => "{line}") }

// Returns the lines for all time, as they're printed.
pub fn texts(schedule: Schedule, fields: DayFields? = none) -> List<Text> {
  option = fields else return printed(schedule.cron_lines())
  printed(schedule.cron_lines_with(option))
}

// Returns the refusal's message.
pub fn reason(schedule: Schedule, fields: DayFields? = none) -> Text {
  lines = texts(schedule, fields) catch refusal { return "{refusal}" }
  panic("it wasn't refused, and gave {lines}")
}

pub fn lines_for(
  schedule: Schedule,
  first: Str,
  last: Str,
  fields: DayFields? = none,
) -> PeriodLines {
  option = fields else return schedule.cron_lines_for(date(first), date(last))
  schedule.cron_lines_for(date(first), date(last), option)
}

pub fn texts_for(
  schedule: Schedule,
  first: Str,
  last: Str,
  fields: DayFields? = none,
) -> List<Text> {
  printed(lines_for(schedule, first, last, fields).lines)
}

pub fn latest_last(schedule: Schedule, first: Str, last: Str, fields: DayFields? = none) -> Text {
  lines = texts_for(schedule, first, last, fields) catch PeriodRefusal(refusal) {
    return "{refusal.latest_last}"
  }

  panic("it wasn't refused, and gave {lines}")
}
