// Searches the calendar for the nearest date on which a rule doesn't have the times expected of it.

import time { Date, Year }
import ./calendar { CronDate, Time, dates_in }
import ./rule { Rule }
import ./times { Times }
import ./years { YearKind, YearKinds, like_years_have_twins }

pub type TimesByDate = Map<CronDate, Times>

pub type Side = before | after

// Says whether a date is on this side of `from`, which is on neither.
pub fn Side.has(self, date: Date, from: Date) -> Bool {
  match self {
    :before => date < from
    :after => date > from
  }
}

// A date for which no times are listed is never as expected.
pub spec fn is_as_expected(rule: Rule, expected: TimesByDate, date: Date) -> Bool {
  expected.get(CronDate.of(date)) is some(times)
    and every at: Time { times.has(at) == rule.wants(date, at) }
}

// Returns the nearest date on one side of `from` that isn't as expected.
pub fn nearest_surprise(
  rule: Rule,
  kinds: YearKinds,
  expected: TimesByDate,
  side: Side,
  from: Date,
) -> Date? {
  proved require kinds.are_for(rule)

  claim if result is some(found) {
    side.has(found, from) and not is_as_expected(rule, expected, found)
  }

  claim every date: Date {
    if side.has(date, from) and not is_as_expected(rule, expected, date) {
      result is some(found) and not side.has(found, date)
    }
  }

  var checked = Set<YearKind>()
  year_count = if side is :before { from.year + 1 } else { calendar.year_count - from.year }
  for distance in 0..year_count {
    invariant every date: Date {
      if checked.has(kinds.kind(date.year)) { is_as_expected(rule, expected, date) }
    }

    invariant every date: Date {
      if side.has(date, from) and (date.year - from.year).abs() < distance {
        is_as_expected(rule, expected, date)
      }
    }

    year = if side is :before { from.year - distance } else { from.year + distance }
    kind = kinds.kind(year)
    if checked.has(kind) { continue }
    if surprise_in(year, rule, expected, side, from) is some(found) { return found }

    // Only part of the first year is searched, so it can't stand for its kind.
    if distance == 0 { continue }

    prove every date: Date {
      if kinds.kind(date.year) == kind { is_as_expected(rule, expected, date) }
    } by {
      like_years_have_twins(rule, kinds, date, year)
    }

    checked.add(kind)
  }

  none
}

fn surprise_in(year: Year, rule: Rule, expected: TimesByDate, side: Side, from: Date) -> Date? {
  claim if result is some(found) {
    found.year == year and side.has(found, from) and not is_as_expected(rule, expected, found)
  }

  claim every date: Date {
    if date.year == year and side.has(date, from) and not is_as_expected(rule, expected, date) {
      result is some(found) and not side.has(found, date)
    }
  }

  dates = dates_in(year)
  match side {
    :before => dates.last_where(date => date < from and is_surprise(rule, expected, date))
    :after => dates.first_where(date => date > from and is_surprise(rule, expected, date))
  }
}

fn is_surprise(rule: Rule, expected: TimesByDate, date: Date) -> Bool {
  claim result == not is_as_expected(rule, expected, date)

  times = expected.get(CronDate.of(date)) else return true
  times.unshared(rule.times_on(date)).first() is not none
}
