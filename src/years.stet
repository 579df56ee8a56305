// Sorts years into kinds that a rule and cron both treat alike, so that a search through the
// calendar only has to look at one year of each kind.

import time { Date, Year }
import ./calendar { CronDate, Time, minutes_per_day, minutes_per_week }
import ./cycle { Cycle, Span }
import ./part { Part }
import ./rule { Rule }

// Two years are alike if they're of the same length, start at the same point in the week and in
// each of the rule's intervals, and are in the same era. Most rules see only 14 kinds in an era.
pub type YearKind { february_days: Int, phases: List<Int>, era: Int }

// What one rule can tell years apart by.
pub type YearKinds { intervals: List<Span>, named_years: List<Year> }

pub spec fn YearKinds.are_for(self, rule: Rule) -> Bool {
  @intervals.has(minutes_per_week)
    and (every interval: Span {
      if rule.has_interval(interval) { @intervals.has(interval) }
    })
    and every year: Year {
      if rule.names_year(year) { @named_years.has(year) }
    }
}

pub fn YearKinds.of(rule: Rule) -> YearKinds {
  claim result.are_for(rule)

  var intervals = Set<Span>()
  intervals.add(minutes_per_week)
  rule.add_intervals(edit intervals)
  YearKinds { intervals: intervals.keys(), named_years: rule.named_years() }
}

pub inline fn YearKinds.kind(self, year: Year) -> YearKind {
  start = Date { year, month: 1, day: 1 }.day_number() * minutes_per_day
  YearKind {
    february_days: time.days_in_month(year, 2),
    phases: @intervals.map(interval => start.floor_mod(interval)),
    era: @era(year),
  }
}

// Returns the first year of an era. A year in which the rule names a date is an era by itself, and
// so is each stretch of years in which it names none.
fn YearKinds.era(self, year: Year) -> Int {
  claim result <= year
  claim every named in @named_years {
    if named <= year { min(named + 1, year) <= result }
  }

  var first = 0
  for named in @named_years {
    if named <= year { first = max(first, min(named + 1, year)) }
  }

  first
}

// A date has a twin in each year of the same kind, which neither cron nor the rule can tell from
// it.
pub proof fn like_years_have_twins(rule: Rule, kinds: YearKinds, date: Date, year: Year) {
  require kinds.are_for(rule), kinds.kind(year) == kinds.kind(date.year)

  claim any twin: Date {
    twin.year == year
      and CronDate.of(twin) == CronDate.of(date)
      and every at: Time { rule.wants(twin, at) == rule.wants(date, at) }
  }

  twin = Date { ..date, year }
  prove every interval in kinds.intervals { in_phase(twin, date, interval) } by {
    like_years_are_in_phase(kinds, twin, date, interval)
  }

  // The week is one of the intervals, so cron can't tell the date from its twin either.
  prove in_phase(twin, date, minutes_per_week)
  prove every at: Time { rule.wants(twin, at) == rule.wants(date, at) } by {
    like_dates_fire_alike(rule, twin, date, at)
  }
}

// Says whether two dates are at the same point in an interval.
spec fn in_phase(a: Date, b: Date, interval: Span) -> Bool {
  ((time.epoch_day(a) - time.epoch_day(b)) * minutes_per_day).floor_mod(interval) == 0
}

proof fn dates_in_phase_fire_alike(cycle: Cycle, a: Date, b: Date, at: Time) {
  require in_phase(a, b, cycle.interval)

  claim cycle.wants(a, at) == cycle.wants(b, at)
}

proof fn like_dates_fire_alike(rule: Rule, a: Date, b: Date, at: Time) {
  require CronDate.of(a) == CronDate.of(b)
  require time.month_length(a.year, a.month) == time.month_length(b.year, b.month)
  require every interval: Span {
    if rule.has_interval(interval) { in_phase(a, b, interval) }
  }

  require a == b or every year: Year {
    if rule.names_year(year) { year < min(a.year, b.year) or year > max(a.year, b.year) }
  }

  claim rule.wants(a, at) == rule.wants(b, at)

  prove every part: Part {
    if rule.has_part(part) { part.wants(a, at) == part.wants(b, at) }
  } by {
    if part is :cycle(cycle) and rule.has_part(part) { dates_in_phase_fire_alike(cycle, a, b, at) }
  }

  // No part tells the dates apart, so the whole rule can't.
  rule.follows_its_parts(a, b, at)
}

proof fn like_years_are_in_phase(kinds: YearKinds, a: Date, b: Date, interval: Span) {
  require kinds.intervals.has(interval), a.month == b.month, a.day == b.day
  require kinds.kind(a.year) == kinds.kind(b.year)

  claim in_phase(a, b, interval)

  start_a = time.epoch_day(Date { year: a.year, month: 1, day: 1 })
  start_b = time.epoch_day(Date { year: b.year, month: 1, day: 1 })
  prove time.epoch_day(a) - time.epoch_day(b) == start_a - start_b
  prove (start_a * minutes_per_day).floor_mod(interval)
    == (start_b * minutes_per_day).floor_mod(interval)
}
