// Checks that a rule keeps to its timetable in every year, since cron has no field for the year.

import time { Date, Year }
import ./calendar { CronDate, Time, first_example_year, minutes_per_day, minutes_per_week }
import ./cycle { Cycle, Span, minute_number, whole_intervals_keep_the_phase }
import ./part { Part }
import ./refusal { Refusal, YearClash, is_true }
import ./rule { Rule }
import ./timetable { Timetable }

const year_count = 10_000

// A rule and cron both treat two years alike if they're of the same length, and start at the same
// point in the week and in each of the rule's intervals. Most rules see only 14 kinds of year.
type YearKind { february_days: Int, phases: List<Int> }

fn YearKind.of(year: Year, intervals: [Span]) -> YearKind {
  start = Date { year, month: 1, day: 1 }.day_number() * minutes_per_day
  YearKind {
    february_days: time.days_in_month(year, 2),
    phases: intervals.map(interval => start.floor_mod(interval)),
  }
}

spec fn agrees_on(rule: Rule, wanted: Timetable, date: Date) -> Bool {
  every at: Time { rule.wants(date, at) == wanted.on(CronDate.of(date)).has(at) }
}

spec fn agrees_in(rule: Rule, wanted: Timetable, year: Int) -> Bool {
  every date: Date {
    if date.year == year { agrees_on(rule, wanted, date) }
  }
}

// Says whether two dates are at the same point in an interval.
spec fn in_phase(a: Date, b: Date, interval: Span) -> Bool {
  ((time.epoch_day(a) - time.epoch_day(b)) * minutes_per_day).floor_mod(interval) == 0
}

proof fn dates_in_phase_fire_alike(cycle: Cycle, a: Date, b: Date, at: Time) {
  require in_phase(a, b, cycle.interval)

  claim cycle.wants(a, at) == cycle.wants(b, at)
}

proof fn weekly_cycles_keep_to_weekdays(cycle: Cycle, a: Date, b: Date, at: Time) {
  require time.weekday_of(a) == time.weekday_of(b)

  claim if minutes_per_week % cycle.interval == 0 { cycle.wants(a, at) == cycle.wants(b, at) }

  if minutes_per_week % cycle.interval == 0 {
    weeks = (time.epoch_day(a) - time.epoch_day(b)) / 7
    whole_intervals_keep_the_phase(
      minute_number(b, at) - minute_number(cycle.date, cycle.from),
      weeks * (minutes_per_week / cycle.interval),
      cycle.interval,
    )
  }
}

proof fn like_dates_fire_alike(rule: Rule, a: Date, b: Date, at: Time) {
  require CronDate.of(a) == CronDate.of(b)
  require time.month_length(a.year, a.month) == time.month_length(b.year, b.month)
  require every interval: Span {
    if rule.has_interval(interval) { in_phase(a, b, interval) }
  }

  claim rule.wants(a, at) == rule.wants(b, at)

  prove every part: Part {
    if rule.has_part(part) { part.wants(a, at) == part.wants(b, at) }
  } by {
    if part is :cycle(cycle) and rule.has_part(part) { dates_in_phase_fire_alike(cycle, a, b, at) }
  }

  // No part tells the dates apart, so the whole rule can't.
  rule.follows_its_parts(a, b, at)
}

proof fn like_years_are_in_phase(intervals: [Span], a: Date, b: Date, interval: Span) {
  require intervals.has(interval), a.month == b.month, a.day == b.day
  require YearKind.of(a.year, intervals) == YearKind.of(b.year, intervals)

  claim in_phase(a, b, interval)

  start_a = time.epoch_day(Date { year: a.year, month: 1, day: 1 })
  start_b = time.epoch_day(Date { year: b.year, month: 1, day: 1 })
  prove time.epoch_day(a) - time.epoch_day(b) == start_a - start_b
  prove (start_a * minutes_per_day).floor_mod(interval)
    == (start_b * minutes_per_day).floor_mod(interval)
}

// This is why only one year of each kind has to be checked.
proof fn like_years_agree(
  rule: Rule,
  wanted: Timetable,
  intervals: [Span],
  checked: Year,
  other: Year,
) {
  require intervals.has(minutes_per_week)
  require every interval: Span {
    if rule.has_interval(interval) { intervals.has(interval) }
  }

  require YearKind.of(checked, intervals) == YearKind.of(other, intervals)
  require agrees_in(rule, wanted, checked)

  claim agrees_in(rule, wanted, other)

  prove every date: Date {
    if date.year == other { agrees_on(rule, wanted, date) }
  } by {
    if date.year == other {
      twin = Date { ..date, year: checked }
      prove every interval in intervals { in_phase(twin, date, interval) } by {
        like_years_are_in_phase(intervals, twin, date, interval)
      }

      // The week is one of the intervals, so cron can't tell the date from its twin either.
      prove in_phase(twin, date, minutes_per_week)
      prove CronDate.of(twin) == CronDate.of(date)
      prove every at: Time { rule.wants(twin, at) == rule.wants(date, at) } by {
        like_dates_fire_alike(rule, twin, date, at)
      }
    }
  }
}

pub fn check_every_year(rule: Rule, wanted: Timetable) fails Refusal {
  proved require wanted.is_taken_from(rule)

  claim if fails reason { is_true(reason, rule) }
  claim if succeeds {
    every date: Date, at: Time { rule.wants(date, at) == wanted.on(CronDate.of(date)).has(at) }
  }

  var found = Set<Span>()
  found.add(minutes_per_week)
  rule.add_intervals(edit found)
  intervals = found.keys()

  // The years before the examples come last, so that a refusal's dates are usually close together.
  var checked = Set<YearKind>()
  for count in 0..year_count {
    invariant every year: Year {
      if checked.has(YearKind.of(year, intervals)) { agrees_in(rule, wanted, year) }
    }

    invariant every year: Year {
      if (year - first_example_year).floor_mod(year_count) < count { agrees_in(rule, wanted, year) }
    }

    year = (first_example_year + count) % year_count
    kind = YearKind.of(year, intervals)
    if checked.has(kind) { continue }

    check_year(rule, wanted, year)
    prove every other: Year {
      if YearKind.of(other, intervals) == kind { agrees_in(rule, wanted, other) }
    } by {
      if YearKind.of(other, intervals) == kind {
        like_years_agree(rule, wanted, intervals, year, other)
      }
    }

    checked.add(kind)
  }
}

fn check_year(rule: Rule, wanted: Timetable, year: Year) fails Refusal {
  proved require wanted.is_taken_from(rule)

  claim if fails reason { is_true(reason, rule) }
  claim if succeeds { agrees_in(rule, wanted, year) }

  for month in 1..13 {
    for day in 1..time.days_in_month(year, month) + 1 {
      invariant every date: Date {
        if date.year == year and (date.month, date.day) < (month, day) {
          agrees_on(rule, wanted, date)
        }
      }

      check_date(rule, wanted, Date { year, month, day })
    }
  }
}

fn check_date(rule: Rule, wanted: Timetable, date: Date) fails Refusal {
  proved require wanted.is_taken_from(rule)

  claim if fails reason { is_true(reason, rule) }
  claim if succeeds { agrees_on(rule, wanted, date) }

  seen_as = CronDate.of(date)
  usual = wanted.on(seen_as)
  actual = rule.times_on(date)
  if actual == usual { return }

  if usual.difference(actual).first() is some(at) {
    fail explain(rule, YearClash { at, fires_on: wanted.example(seen_as), skips: date })
  }

  if actual.difference(usual).first() is some(at) {
    fail explain(rule, YearClash { at, fires_on: date, skips: wanted.example(seen_as) })
  }
}

// Blames the part of the rule that makes the clash's two dates differ.
fn explain(rule: Rule, clash: YearClash) -> Refusal {
  proved require clash.is_in(rule)

  claim is_true(result, rule)

  match rule.cause_of_difference(clash.fires_on, clash.skips, clash.at) {
    :cycle(cycle) => {
      proof weekly_cycles_keep_to_weekdays(cycle, clash.fires_on, clash.skips, clash.at)
      :interval_drifts(1m * cycle.interval, clash)
    }
    :days_from_end(_) => :depends_on_leap_year(clash)
    :daily(_) | :weekdays(_) | :days(_) | :months(_) => panic("this part is the same every year")
  }
}
