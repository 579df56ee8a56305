// Searches the calendar for a date on which a rule doesn't have the times expected of it.

import time { Date, Year }
import ./calendar { CronDate, Time, dates_in, year_count }
import ./rule { Rule }
import ./times { Times }
import ./years { YearKind, YearKinds, like_years_have_twins }

pub type TimesByDate = Map<CronDate, Times>

pub type Side = before | after

// Says whether a date is on this side of `from`, which is on neither.
pub fn Side.has(self, date: Date, from: Date) -> Bool {
  match self {
    :before => date < from
    :after => date > from
  }
}

// A date for which no times are listed is never as expected.
pub spec fn is_as_expected(rule: Rule, expected: TimesByDate, date: Date) -> Bool {
  expected.get(CronDate.of(date)) is some(times)
    and every at: Time { times.has(at) == rule.wants(date, at) }
}

// Returns the nearest date on one side of `from` that isn't as expected.
pub fn nearest_surprise(
  rule: Rule,
  kinds: YearKinds,
  expected: TimesByDate,
  side: Side,
  from: Date,
) -> Date? {
  proved require kinds.are_for(rule)

  claim if result is some(found) {
    side.has(found, from) and not is_as_expected(rule, expected, found)
  }

  claim every date: Date {
    if side.has(date, from) and not is_as_expected(rule, expected, date) {
      result is some(found) and not side.has(found, date)
    }
  }

  // Only part of this year is searched, so it can't stand for its kind.
  nearby = surprise_in(from.year, rule, expected, side, date => side.has(date, from))
  if nearby is not none { return nearby }

  count = if side is :before { from.year } else { year_count - 1 - from.year }
  first_surprise(rule, kinds, expected, Walk { from: from.year, side, count })
}

// Returns the first date from the start of a year that isn't as expected. If there's none through
// 9999, it goes on from the year 0.
pub fn surprise_anywhere(rule: Rule, expected: TimesByDate, start: Year) -> Date? {
  claim if result is some(found) { not is_as_expected(rule, expected, found) }
  claim if result is none {
    every date: Date { is_as_expected(rule, expected, date) }
  }

  walk = Walk { from: (start - 1).floor_mod(year_count), side: :after, count: year_count }
  first_surprise(rule, YearKinds.of(rule), expected, walk)
}

// The `count` whole years on one side of `from`, nearest first. The year 0 comes after 9999.
data Walk { from: Year, side: Side, count: YearCount }
type YearCount = Int where 0 <= it <= year_count

// Returns how many years a walk takes before it comes to this one, if it goes that far.
spec fn Walk.years_until(self, year: Year) -> Int {
  (if @side is :before { @from - 1 - year } else { year - @from - 1 }).floor_mod(year_count)
}

fn Walk.year(self, index: Year) -> Year {
  claim every year: Year { (@years_until(year) == index) == (year == result) }

  (if @side is :before { @from - 1 - index } else { @from + 1 + index }).floor_mod(year_count)
}

// Returns the first date on a walk that isn't as expected. It only looks at one year of each kind.
fn first_surprise(rule: Rule, kinds: YearKinds, expected: TimesByDate, walk: Walk) -> Date? {
  proved require kinds.are_for(rule)

  claim if result is some(found) {
    walk.years_until(found.year) < walk.count and not is_as_expected(rule, expected, found)
  }

  claim every date: Date {
    if walk.years_until(date.year) < walk.count and not is_as_expected(rule, expected, date) {
      result is some(found)
        and walk.years_until(found.year) <= walk.years_until(date.year)
        and not (found.year == date.year and walk.side.has(found, date))
    }
  }

  var checked = Set<YearKind>()
  for index in 0..walk.count {
    invariant every date: Date {
      if checked.has(kinds.kind(date.year)) { is_as_expected(rule, expected, date) }
    }

    invariant every date: Date {
      if walk.years_until(date.year) < index { is_as_expected(rule, expected, date) }
    }

    year = walk.year(index)
    kind = kinds.kind(year)
    if checked.has(kind) { continue }
    if surprise_in(year, rule, expected, walk.side, _ => true) is some(found) { return found }

    prove every date: Date {
      if kinds.kind(date.year) == kind { is_as_expected(rule, expected, date) }
    } by {
      like_years_have_twins(rule, kinds, date, year)
    }

    checked.add(kind)
  }

  none
}

// Searches a year from its end for `:before`, and from its start for `:after`.
fn surprise_in(
  year: Year,
  rule: Rule,
  expected: TimesByDate,
  side: Side,
  is_searched: pure fn(Date) -> Bool,
) -> Date? {
  claim if result is some(found) {
    found.year == year and is_searched(found) and not is_as_expected(rule, expected, found)
  }

  claim every date: Date {
    if date.year == year and is_searched(date) and not is_as_expected(rule, expected, date) {
      result is some(found) and not side.has(found, date)
    }
  }

  dates = dates_in(year)
  match side {
    :before => dates.last_where(date => is_searched(date) and is_surprise(rule, expected, date))
    :after => dates.first_where(date => is_searched(date) and is_surprise(rule, expected, date))
  }
}

fn is_surprise(rule: Rule, expected: TimesByDate, date: Date) -> Bool {
  claim result == not is_as_expected(rule, expected, date)

  times = expected.get(CronDate.of(date)) else return true
  actual = rule.times_on(date)
  if actual == times { return false }  // This is the usual case, and quicker than what follows.

  times.unshared(actual).first() is not none
}
