// Converts a recurring schedule into cron lines that fire at exactly its times, or explains why
// none can.
//
// A schedule is a set of minutes. Start from one of the functions below, and combine it with others
// by `plus`, `during` and `except`. Times are those of the clock that cron runs by.

pub module

part src/proofs/schedule

must not panic
must terminate

import time { Date }
import ./src/audit
import ./src/calendar { minutes_per_day, minutes_per_week }
import ./src/cycle { Cycle, Span, minute_number, same_every_day }
import ./src/date_set { DateSet }
import ./src/day_fields { refusal_for_clash, refusal_for_line }
import ./src/drift
import ./src/firing
import ./src/line
import ./src/meaning { is_whole_minutes, is_within, minute_of_day, minute_of_week }
import ./src/merge
import ./src/period
import ./src/period_lines { fitted_lines, usual_lines_with_one_field }
import ./src/product
import ./src/refusal
import ./src/split
import ./src/timetable { Timetable }
import ./src/rule { Rule }
import ./src/times { Times }
import ./src/values { Values }

pub type Time = calendar.Time
pub type Hour = calendar.Hour
pub type Minute = calendar.Minute
pub type Weekday = calendar.Weekday
pub type WeekdayNumber = calendar.WeekdayNumber
pub type Month = calendar.Month
pub type MonthNumber = calendar.MonthNumber
pub type DayOfMonth = calendar.DayOfMonth
pub type Line = line.Line
pub type DayFields = day_fields.DayFields
pub type DayFieldRefusal = day_fields.DayFieldRefusal
pub type Refusal = refusal.Refusal
pub type DayClash = refusal.DayClash
pub type YearClash = refusal.YearClash
pub type PeriodLines = period_lines.PeriodLines
pub type WrongMinute = period_lines.WrongMinute
pub type Mistake = period_lines.Mistake
pub type PeriodRefusal = period.PeriodRefusal

pub type Schedule { rule: Rule }

// An interval or a length has to be a whole number of minutes, and at least one.
pub data InvalidDuration { given: Duration }

pub InvalidDuration is Shown {
  fn text(self) -> Text {
    "cron counts in whole minutes from one up, so it can't use {@given}"
  }
}

// A run of dates or a period can't end before it starts.
pub data ReversedDates { first: Date, last: Date }

pub ReversedDates is Shown {
  fn text(self) -> Text { "the last date, {@last}, is before the first, {@first}" }
}

const a_monday = Date { year: 2024, month: 1, day: 1 }

pub const workdays: List<Weekday> = [:monday, :tuesday, :wednesday, :thursday, :friday]

// Each of these times, every day.
pub fn at(times: [Time]) -> Schedule {
  claim every date: Date, now: Time { result.wants(date, now) == times.has(now) }

  daily(each => times.has(each))
}

// One minute in each interval, without a break at midnight. It passes through the given time on
// the given date, which only lines it up: it also fires before then.
pub fn every(interval: Duration, through: Time = Time(0), on: Date = a_monday) -> Schedule
    fails InvalidDuration {
  claim succeeds == is_whole_minutes(interval)
  claim if succeeds {
    every date: Date, now: Time {
      result.wants(date, now)
        == ((minute_number(date, now) - minute_number(on, through)) % (interval / 1m) == 0)
    }
  }

  repeat(Cycle { date: on, from: through, length: 1, interval: span_of(interval) })
}

// Every minute from `from` up to `until`, which is left out. The window runs past midnight if it
// has to, and is the whole day if the two are the same.
pub fn between(from: Time, until: Time) -> Schedule {
  claim every date: Date, now: Time {
    result.wants(date, now)
      == is_within(minute_of_day(now), minute_of_day(from), minute_of_day(until))
  }

  daily(each => is_in_window(each, from, until))
}

// One minute in each interval of the window `between(from, until)`. The count starts again at
// `from` each day, so cron can express any interval.
pub fn every_between(interval: Duration, from: Time, until: Time) -> Schedule
    fails InvalidDuration {
  claim succeeds == is_whole_minutes(interval)
  claim if succeeds {
    every date: Date, now: Time {
      result.wants(date, now)
        == (is_within(minute_of_day(now), minute_of_day(from), minute_of_day(until))
          and (minute_of_day(now) - minute_of_day(from)).floor_mod(1440) % (interval / 1m) == 0)
    }
  }

  step = span_of(interval)
  daily(each => is_in_window(each, from, until) and each.minutes_after(from) % step == 0)
}

// Every minute from a time on one weekday up to a time on another, which is left out. It's the
// whole week if the two are the same.
pub fn weekly_between(from_day: Weekday, from: Time, until_day: Weekday, until: Time) -> Schedule {
  claim every date: Date, now: Time {
    result.wants(date, now) == is_within(
      minute_of_week(meaning.weekday_of(date), now),
      minute_of_week(from_day, from),
      minute_of_week(until_day, until),
    )
  }

  gap = (until_day.number - from_day.number) * minutes_per_day
    + until.since_midnight()
    - from.since_midnight()

  cycle = Cycle {
    date: Date { ..a_monday, day: 7 + from_day.number },  // The 7th was a Sunday.
    from,
    length: if gap > 0 { gap } else { gap + minutes_per_week },
    interval: minutes_per_week,
  }

  prove every date: Date, now: Time {
    (minute_number(date, now) - minute_number(cycle.date, from)).floor_mod(minutes_per_week)
      == (minute_of_week(meaning.weekday_of(date), now) - minute_of_week(from_day, from)).floor_mod(
        minutes_per_week
      )
  } by {
    meaning.weeks_repeat(cycle.date, from, date, now)
  }

  repeat(cycle)
}

// Every minute of a window of this length, which comes round at this interval. One of them starts
// at the given time on the given date, and the others come before and after it.
pub fn repeating(length: Duration, interval: Duration, from: Time, on: Date) -> Schedule
    fails InvalidDuration {
  claim succeeds == (is_whole_minutes(length) and is_whole_minutes(interval))
  claim if succeeds {
    every date: Date, now: Time {
      result.wants(date, now)
        == ((minute_number(date, now) - minute_number(on, from)).floor_mod(interval / 1m)
          < length / 1m)
    }
  }

  repeat(Cycle { date: on, from, length: span_of(length), interval: span_of(interval) })
}

// Every minute of the seven days from this date, and of every other week before and after.
pub fn every_other_week(starting: Date) -> Schedule {
  claim every date: Date, now: Time {
    result.wants(date, now) == ((time.epoch_day(date) - time.epoch_day(starting)).floor_mod(14) < 7)
  }

  repeat(Cycle {
    date: starting,
    from: Time(0),
    length: minutes_per_week,
    interval: 2 * minutes_per_week,
  })
}

// Every minute of these days of the week.
pub fn weekdays(listed: [Weekday]) -> Schedule {
  claim every date: Date, now: Time {
    result.wants(date, now) == listed.has(meaning.weekday_of(date))
  }

  Schedule { rule: Rule.of(:weekdays(Values.of(listed.map(weekday => weekday.number)))) }
}

// Every minute of these days of the month. A month that has no such day is skipped.
pub fn days(listed: [DayOfMonth]) -> Schedule {
  claim every date: Date, now: Time { result.wants(date, now) == listed.has(date.day) }

  Schedule { rule: Rule.of(:days(Values.of(listed.map(day => day)))) }
}

// Every minute of these days, counted back from the end of the month. The last day is 1.
pub fn days_from_end(listed: [DayOfMonth]) -> Schedule {
  claim every date: Date, now: Time {
    result.wants(date, now)
      == listed.any(count => date.day + count - 1 == time.month_length(date.year, date.month))
  }

  Schedule { rule: Rule.of(:days_from_end(Values.of(listed.map(day => day)))) }
}

// Every minute of these months.
pub fn months(listed: [Month]) -> Schedule {
  claim every date: Date, now: Time {
    result.wants(date, now) == listed.has(meaning.month_of(date))
  }

  Schedule { rule: Rule.of(:months(Values.of(listed.map(month => month.number)))) }
}

// Every minute of one date in each year, such as a holiday.
pub fn yearly(month: Month, day: DayOfMonth) -> Schedule {
  claim every date: Date, now: Time {
    result.wants(date, now) == (meaning.month_of(date) == month and date.day == day)
  }

  months([month]).during(days([day]))
}

// Every minute of these dates, each in just its own year.
pub fn dates(listed: [Date]) -> Schedule {
  claim every date: Date, now: Time { result.wants(date, now) == listed.has(date) }

  Schedule { rule: Rule.of(:dates(Frozen.of(DateSet.of(listed)))) }
}

// Every minute of a run of dates, including the first and the last.
pub fn dates_through(first: Date, last: Date) -> Schedule fails ReversedDates {
  claim succeeds == (first <= last)
  claim if succeeds {
    every date: Date, now: Time { result.wants(date, now) == (first <= date <= last) }
  }

  if last < first { fail ReversedDates { first, last } }
  Schedule { rule: Rule.of(:run(first, last)) }
}

// The minutes that are in either schedule. One that's in both still fires only once.
pub fn Schedule.plus(take self, take other: Schedule) -> Schedule {
  claim every date: Date, now: Time {
    result.wants(date, now) == ((old self).wants(date, now) or (old other).wants(date, now))
  }

  Schedule { rule: @rule.joined(:either, other.rule) }
}

// The minutes that are in both schedules.
pub fn Schedule.during(take self, take other: Schedule) -> Schedule {
  claim every date: Date, now: Time {
    result.wants(date, now) == ((old self).wants(date, now) and (old other).wants(date, now))
  }

  Schedule { rule: @rule.joined(:both, other.rule) }
}

// The minutes of this schedule that aren't in the other.
pub fn Schedule.except(take self, take other: Schedule) -> Schedule {
  claim every date: Date, now: Time {
    result.wants(date, now) == ((old self).wants(date, now) and not (old other).wants(date, now))
  }

  Schedule { rule: @rule.joined(:without, other.rule) }
}

// Returns cron lines that together fire at exactly the schedule's minutes, no two of them at the
// same minute. A schedule that never fires has no lines.
pub fn Schedule.cron_lines(self) -> List<Line> fails Refusal {
  claim if succeeds {
    every date: Date, now: Time {
      result.count(each => each.fires_at(date, now)) == if @wants(date, now) { 1 } else { 0 }
    }
  }

  claim if succeeds {
    every each in result { firing.has_a_star_or_a_gap(each) }
  }

  claim if fails reason { @is_refused_for(reason) }
  claim if fails :interval_drifts(interval, _) { @has_drifting_interval(interval / 1m) }

  claim never panics
  claim terminates

  wanted = Timetable.of(@rule)
  drift.check_every_year(@rule, wanted)
  lines = product.lines_of(merge.fewest(split.into_products(wanted)))
  if not audit.is_exact(lines, wanted) { panic("the lines don't match the schedule") }
  lines
}

// Returns the lines that `cron_lines` does, unless one restricts more day fields than are allowed.
// No other lines could do then, so the schedule is refused.
//
// This isn't a parameter of `cron_lines`, whose callers would all have to handle one more failure.
pub fn Schedule.cron_lines_with(self, fields: DayFields) -> List<Line>
    fails Refusal | DayFieldRefusal {
  claim succeeds == (@cron_lines() returns usual and fields.allows(usual))
  claim if succeeds { @cron_lines() returns usual and result == usual }
  claim if fails Refusal(reason) { @cron_lines() fails usual and reason == usual }
  claim if fails DayFieldRefusal(reason) {
    fields is :one_day_field and @defeats_each_field(reason)
  }

  claim never panics
  claim terminates

  if fields is :both_day_fields { return @cron_lines() }

  lines = @cron_lines() catch :needs_both_day_fields(clash) { fail refusal_for_clash(clash) }
  if lines.first_where(each => each.restricts_both_day_fields()) is some(found) {
    reason = refusal_for_line(found)
    proof day_fields.no_other_line_fills_the_gap(lines, found, reason)
    fail reason
  }

  lines
}

// Returns cron lines that are exact from the first date through the last, and never fire twice in
// one minute. A period is only refused if no lines could do, so a year or less always gets some.
//
// If `cron_lines_with(fields)` gives lines, these are the same. Otherwise they only fire at a time
// of day in a month if the schedule does so within the period.
pub fn Schedule.cron_lines_for(
  self,
  first: Date,
  last: Date,
  fields: DayFields = :both_day_fields,
) -> PeriodLines fails ReversedDates | PeriodRefusal {
  claim if succeeds {
    result.first == first and result.last == last and @is_kept_by(result)
  }

  claim if succeeds { fields.allows(result.lines) }
  claim if succeeds {
    if @cron_lines_with(fields) returns lines { result.lines == lines } else { @is_tame(result) }
  }

  claim (fails ReversedDates(_)) == (last < first)
  claim (fails PeriodRefusal(_)) == @has_clash(fields, first, last)
  claim if fails PeriodRefusal(reason) { reason.fields == fields }
  claim if fails PeriodRefusal(reason) {
    reason.first == first and first <= reason.latest_last and every other: Date {
      @has_clash(fields, first, other) == (other > reason.latest_last)
    }
  }

  claim never panics
  claim terminates

  if last < first { fail ReversedDates { first, last } }

  for_all_time = @cron_lines_with(fields) catch _ { none }
  if for_all_time is some(lines) {
    proof @a_clash_rules_out(fields, lines, first, last)
    return PeriodLines { first, last, lines, wrong_before: none, wrong_after: none }
  }

  // The option doesn't change lines that already keep to it.
  if fields is :one_day_field and usual_lines_with_one_field(@rule, first, last) is some(answer) {
    return answer
  }

  fitted_lines(@rule, first, last, fields)
}

// Says whether the schedule asks for that minute.
pub fn Schedule.fires_at(self, date: Date, time_of_day: Time) -> Bool {
  claim result == @wants(date, time_of_day)

  @rule.fires_at(date, time_of_day)
}

fn span_of(given: Duration) -> Span fails InvalidDuration {
  claim fails == (given.micros() <= 0 or given.micros() % 60_000_000 != 0)
  claim if succeeds { result * 60_000_000 == given.micros() }

  if given < 1m or given.round_down(1m) != given { fail InvalidDuration { given } }
  given / 1m
}

// A cycle that's the same on every day only has to be worked out once.
fn repeat(cycle: Cycle) -> Schedule {
  claim every date: Date, now: Time { result.wants(date, now) == cycle.wants(date, now) }

  is_daily = minutes_per_day % cycle.interval == 0
  prove every date: Date, now: Time {
    if is_daily { cycle.wants(date, now) == cycle.wants(cycle.date, now) }
  } by {
    if is_daily { same_every_day(cycle, date, now) }
  }

  Schedule {
    rule: Rule.of(
      if is_daily { :daily(Frozen.of(cycle.times_on(cycle.date))) } else { :cycle(cycle) }
    ),
  }
}

fn daily(is_wanted: pure fn(Time) -> Bool) -> Schedule {
  claim every date: Date, now: Time { result.wants(date, now) == is_wanted(now) }

  Schedule { rule: Rule.of(:daily(Frozen.of(Times.matching(is_wanted)))) }
}

fn is_in_window(each: Time, from: Time, until: Time) -> Bool {
  from == until or each.minutes_after(from) < until.minutes_after(from)
}
