// The terms in which claims say when lines fire.

import time { Date }
import ./calendar { CronDate, DayOfMonth, Time, longest }
import ./line { Line }
import ./rule { Rule }

// Returns how many of the lines fire at one minute of a real date.
pub spec fn run_count(lines: [Line], date: Date, at: Time) -> Int {
  lines.count(line => line.fires_at(date, at))
}

// Returns the same count for a date as cron sees it.
pub spec fn firings(lines: [Line], date: CronDate, at: Time) -> Int {
  lines.count(line => line.matches_date(date) and line.matches_time(at))
}

pub spec fn never_fire_together(lines: [Line]) -> Bool {
  every date: Date, at: Time { run_count(lines, date, at) <= 1 }
}

pub spec fn is_wrong_at(lines: [Line], rule: Rule, date: Date, at: Time) -> Bool {
  (any line in lines { line.fires_at(date, at) }) != rule.wants(date, at)
}

// Says whether a line has `*` in a day field, or else a month in which it skips a date, and which
// has one of its days. `0 9 31 4 1` and `0 9 1-30 4 1` don't, and one day field would do for each.
pub spec fn has_a_star_or_a_gap(line: Line) -> Bool {
  not line.restricts_both_day_fields()
    or any skipped: CronDate, day: DayOfMonth { is_gap(line, skipped, day) }
}

pub spec fn is_gap(line: Line, skipped: CronDate, day: Int) -> Bool {
  line.months.has(skipped.month)
    and not line.matches_date(skipped)
    and line.days.has(day)
    and day <= longest(skipped.month)
}

// Says whether a date has the day of one and the weekday of another, all in the same month.
pub spec fn is_crossing(date: CronDate, same_day: CronDate, same_weekday: CronDate) -> Bool {
  same_day.month == date.month == same_weekday.month
    and same_day.day == date.day
    and same_weekday.weekday == date.weekday
}

// Says whether the lines fire at the crossing of any two dates on which they fire at the same time.
pub spec fn fill_every_crossing(lines: [Line]) -> Bool {
  every date: CronDate, a: CronDate, b: CronDate, at: Time {
    if is_crossing(date, a, b) and firings(lines, a, at) > 0 and firings(lines, b, at) > 0 {
      firings(lines, date, at) > 0
    }
  }
}
