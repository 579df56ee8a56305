// Reads printed lines with the `zone` package's cron, which shares no code with ours.

import cronlines { Line, Time }
import time { Date }
import zone

pub fn run_count(crons: [zone.Cron], date: Date, now: Time) -> Int {
  utc = zone.Zone.new_utc()
  moment = midnight_for_zone(date) + 1h * now.hour + 1m * now.minute
  crons.count(cron => cron.fires_exactly_at(utc, moment))
}

// zone's cron never fires in the very first minute of the year 0, even for `* * * * *`. So it's
// asked about the year 400, whose calendar is the same.
pub fn midnight_for_zone(date: Date) -> Moment {
  (if date.year == 0 { Date { ..date, year: 400 } } else { date }).start_of_day()
}

// Returns the hours and the minutes of a line's text, as the other cron reads them.
pub fn hours_and_minutes(line: Str) -> (List<Int>, List<Int>) {
  [minutes, hours, ..] = line.words().list() else panic("a line has five fields")
  (listed_by("0 {hours} * * *", 24, 1h), listed_by("{minutes} * * * *", 60, 1m))
}

fn listed_by(line: Str, count: Size, unit: Duration) -> List<Int> {
  cron = zone.parse_cron(line)
  utc = zone.Zone.new_utc()
  List
    .filled_by(count, value => Int(value))
    .filter(value => cron.fires_exactly_at(utc, Moment.epoch() + unit * value))
}

pub fn have_one_day_field(lines: [Line]) -> Bool {
  lines.all(line => "{line}".words().list() is [_, _, "*", _, _] | [_, _, _, _, "*"])
}

pub fn expect_merged(lines: [Text]) {
  for field in 0..5 {
    others = lines.map(line => {
      var fields = line.words().list()
      _ = fields.remove(field)
      fields.join(" ")
    })

    expect Set.of(others).size == lines.size
  }
}
