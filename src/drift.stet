// Checks that a rule keeps to its timetable in every year, since cron has no field for the year.

import time { Date, Year }
import ./calendar { CronDate, Time, first_example_year, minutes_per_day, minutes_per_week }
import ./cycle { Span }
import ./refusal { Refusal, YearClash }
import ./rule { Rule }
import ./timetable { Timetable }

const year_count = 10_000

// A rule and cron both treat two years alike if they're of the same length, and start at the same
// point in the week and in each of the rule's intervals. Most rules see only 14 kinds of year.
type YearKind { february_days: Int, phases: List<Int> }

fn YearKind.of(year: Year, intervals: [Span]) -> YearKind {
  start = Date { year, month: 1, day: 1 }.day_number() * minutes_per_day
  YearKind {
    february_days: time.days_in_month(year, 2),
    phases: intervals.map(interval => start.floor_mod(interval)),
  }
}

pub fn check_every_year(rule: Rule, wanted: Timetable) fails Refusal {
  var found = Set<Span>()
  found.add(minutes_per_week)
  rule.add_intervals(edit found)
  intervals = found.keys()

  // The years before the examples come last, so that a refusal's dates are usually close together.
  var checked = Set<YearKind>()
  for count in 0..year_count {
    year = (first_example_year + count) % year_count
    if checked.add(YearKind.of(year, intervals)) { check_year(rule, wanted, year) }
  }
}

fn check_year(rule: Rule, wanted: Timetable, year: Year) fails Refusal {
  for month in 1..=12 {
    for day in 1..=time.days_in_month(year, month) {
      check_date(rule, wanted, Date { year, month, day })
    }
  }
}

fn check_date(rule: Rule, wanted: Timetable, date: Date) fails Refusal {
  seen_as = CronDate.of(date)
  usual = wanted.on(seen_as)
  actual = rule.times_on(date)
  if actual == usual { return }

  if usual.difference(actual).first() is some(at) {
    fail explain(rule, YearClash { at, fires_on: seen_as.example(), skips: date })
  }

  if actual.difference(usual).first() is some(at) {
    fail explain(rule, YearClash { at, fires_on: date, skips: seen_as.example() })
  }
}

// Follows the difference between the clash's two dates down to the part of the rule that causes it.
fn explain(rule: Rule, clash: YearClash) -> Refusal {
  match rule {
    :cycle(cycle) => :interval_drifts(1m * cycle.interval, clash)
    :days_from_end(_) => :depends_on_leap_year(clash)
    :either(a, b) | :both(a, b) | :without(a, b) => {
      differs = a.fires_at(clash.fires_on, clash.at) != a.fires_at(clash.skips, clash.at)
      if differs { explain(a, clash) } else { explain(b, clash) }
    }
    :daily(_) | :weekdays(_) | :days(_) | :months(_) => panic("this part is the same every year")
  }
}
