// Checks that a rule keeps to its timetable in every year, since cron has no field for the year.

import time { Date, Year }
import ./blame
import ./calendar { CronDate, Time, first_example_year, year_count }
import ./refusal { Refusal, YearClash, explains }
import ./rule { Rule }
import ./timetable { Timetable }
import ./years { YearKind, YearKinds, like_years_have_twins }

spec fn agrees_on(rule: Rule, wanted: Timetable, date: Date) -> Bool {
  every at: Time { rule.wants(date, at) == wanted.on(CronDate.of(date)).has(at) }
}

spec fn agrees_in(rule: Rule, wanted: Timetable, year: Int) -> Bool {
  every date: Date {
    if date.year == year { agrees_on(rule, wanted, date) }
  }
}

// This is why only one year of each kind has to be checked.
proof fn like_years_agree(
  rule: Rule,
  wanted: Timetable,
  kinds: YearKinds,
  checked: Year,
  other: Year,
) {
  require kinds.are_for(rule), kinds.kind(checked) == kinds.kind(other)
  require agrees_in(rule, wanted, checked)

  claim agrees_in(rule, wanted, other)

  prove every date: Date {
    if date.year == other { agrees_on(rule, wanted, date) }
  } by {
    like_years_have_twins(rule, kinds, date, checked)
  }
}

pub fn check_every_year(rule: Rule, wanted: Timetable) fails Refusal {
  proved require wanted.is_taken_from(rule)

  claim if fails reason { explains(reason, rule) }
  claim if succeeds {
    every date: Date, at: Time { rule.wants(date, at) == wanted.on(CronDate.of(date)).has(at) }
  }

  kinds = YearKinds.of(rule)

  // The years before the examples come last, so that a refusal's dates are usually close together.
  var checked = Set<YearKind>()
  for count in 0..year_count {
    invariant every year: Year {
      if checked.has(kinds.kind(year)) { agrees_in(rule, wanted, year) }
    }

    invariant every year: Year {
      if (year - first_example_year).floor_mod(year_count) < count { agrees_in(rule, wanted, year) }
    }

    year = (first_example_year + count) % year_count
    kind = kinds.kind(year)
    if checked.has(kind) { continue }

    check_year(rule, wanted, year)
    prove every other: Year {
      if kinds.kind(other) == kind { agrees_in(rule, wanted, other) }
    } by {
      if kinds.kind(other) == kind { like_years_agree(rule, wanted, kinds, year, other) }
    }

    checked.add(kind)
  }
}

fn check_year(rule: Rule, wanted: Timetable, year: Year) fails Refusal {
  proved require wanted.is_taken_from(rule)

  claim if fails reason { explains(reason, rule) }
  claim if succeeds { agrees_in(rule, wanted, year) }

  for month in 1..13 {
    for day in 1..time.days_in_month(year, month) + 1 {
      invariant every date: Date {
        if date.year == year and (date.month, date.day) < (month, day) {
          agrees_on(rule, wanted, date)
        }
      }

      check_date(rule, wanted, Date { year, month, day })
    }
  }
}

fn check_date(rule: Rule, wanted: Timetable, date: Date) fails Refusal {
  proved require wanted.is_taken_from(rule)

  claim if fails reason { explains(reason, rule) }
  claim if succeeds { agrees_on(rule, wanted, date) }

  seen_as = CronDate.of(date)
  usual = wanted.on(seen_as)
  actual = rule.times_on(date)
  if actual == usual { return }

  if usual.difference(actual).first() is some(at) {
    fail blame.refusal_for(rule, YearClash { at, fires_on: wanted.example(seen_as), skips: date })
  }

  if actual.difference(usual).first() is some(at) {
    fail blame.refusal_for(rule, YearClash { at, fires_on: date, skips: wanted.example(seen_as) })
  }
}
