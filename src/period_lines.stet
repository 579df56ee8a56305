// The lines for a period, and the nearest minutes outside it at which they're wrong.

import time { Date }
import ./calendar { CronDate, Time }
import ./line { Line }
import ./rule { Rule }
import ./search { Side, TimesByDate, nearest_surprise }
import ./times { Times }
import ./years { YearKinds }

// The lines are exact from `first` through `last`, and on out to the two wrong minutes. One of
// those is none if they're exact back to the year 0, or on through 9999.
pub data PeriodLines {
  first: Date,
  last: Date,
  lines: List<Line>,
  wrong_before: WrongMinute?,
  wrong_after: WrongMinute?,
}

// A minute at which some lines and their schedule disagree.
pub data WrongMinute { date: Date, at: Time, mistake: Mistake }

pub table Mistake | phrase: Str {
  extra_run       | "an extra run"
  missed_run      | "a missed run"
}

pub WrongMinute is Shown {
  fn text(self) -> Text { "{@mistake.phrase} at {@date} {@at}" }
}

// Returns both wrong minutes as one sentence on one line, to go after a `#` in a crontab.
pub fn PeriodLines.comment(self) -> Text {
  before = @wrong_before.map(wrong => "last go wrong with {wrong}") else "never go wrong"
  after = @wrong_after.map(wrong => "first go wrong with {wrong}") else "never go wrong"
  "Before {@first} these lines {before}, and after {@last} they {after}."
}

// Returns the nearest minute on one side of a date at which the lines and the rule disagree.
pub fn nearest_wrong_minute(rule: Rule, lines: [Line], side: Side, from: Date) -> WrongMinute? {
  var fired = TimesByDate()
  for each in CronDate.all() { fired[each] = times_of(lines, each) }

  date = try nearest_surprise(rule, YearKinds.of(rule), fired, side, from)
  wanted = rule.times_on(date)
  wrong = wanted.unshared(times_of(lines, CronDate.of(date)))
  at = (if side is :before { wrong.last() } else { wrong.first() })
    else panic("the date has a wrong minute")

  WrongMinute { date, at, mistake: if wanted.has(at) { :missed_run } else { :extra_run } }
}

fn times_of(lines: [Line], date: CronDate) -> Times {
  var times = Times {}
  for line in lines {
    if line.matches_date(date) { times = times.union(line.times()) }
  }

  times
}
