// Checks that a rule keeps to its timetable in every year, since cron has no field for the year.

import time { Date }
import ./blame
import ./calendar { CronDate, Time, first_example_year }
import ./refusal { Refusal, YearClash, explains }
import ./rule { Rule }
import ./search { is_as_expected, surprise_anywhere }
import ./timetable { Timetable }

pub fn check_every_year(rule: Rule, wanted: Timetable) fails Refusal {
  proved require wanted.is_taken_from(rule)

  claim if fails reason { explains(reason, rule) }
  claim if succeeds {
    every date: Date, at: Time { rule.wants(date, at) == wanted.on(CronDate.of(date)).has(at) }
  }

  // The years before the examples come last, so that a refusal's dates are usually close together.
  date = surprise_anywhere(rule, wanted.by_date, first_example_year) else return
  fail blame.refusal_for(rule, clash_with_example(rule, wanted, date))
}

fn clash_with_example(rule: Rule, wanted: Timetable, date: Date) -> YearClash {
  proved require wanted.is_taken_from(rule), not is_as_expected(rule, wanted.by_date, date)

  claim result.is_in(rule)
  claim never panics

  seen_as = CronDate.of(date)
  usual = wanted.on(seen_as)
  actual = rule.times_on(date)
  if usual.difference(actual).first() is some(at) {
    return YearClash { at, fires_on: seen_as.example(), skips: date }
  }

  at = actual.difference(usual).first() else panic("the date differs from its example")
  YearClash { at, fires_on: date, skips: seen_as.example() }
}
