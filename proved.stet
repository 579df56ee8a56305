// This file is only here for its proofs, and the package's users can't import it.

import time { Date }
import ./cronlines {
  DayFieldRefusal, DayFields, DayOfMonth, Line, Month, PeriodRefusal, Refusal, Schedule, Time,
  Weekday,
}
import ./src/crontab
import ./src/cycle { minute_number }
import ./src/meaning

// Returns the text that a user would paste into a crontab.
pub fn printed_lines(schedule: Schedule) -> List<Text> fails Refusal {
  claim if succeeds {
    every text in result { crontab.is_portable(text) }
  }

  claim if succeeds {
    every date: Date, now: Time {
      result.count(text => crontab.runs_at(text, date, now)) == Int(schedule.wants(date, now))
    }
  }

  var texts = List<Text>()
  lines = schedule.cron_lines()
  for index, line in lines {
    invariant every date: Date, now: Time {
      texts.count(text => crontab.runs_at(text, date, now))
        == lines[..index].count(each => each.fires_at(date, now))
    }

    texts.push("{line}")
  }

  texts
}

spec fn is_wrong_at(lines: [Line], schedule: Schedule, date: Date, now: Time) -> Bool {
  (any line in lines { line.fires_at(date, now) }) != schedule.wants(date, now)
}

// A schedule is only refused if no lines at all could do: any that you write get some minute wrong.
pub proof fn no_lines_fit_a_refused_schedule(schedule: Schedule, lines: [Line]) {
  claim if schedule.cron_lines() fails _ {
    any date: Date, now: Time { is_wrong_at(lines, schedule, date, now) }
  }

  if schedule.cron_lines() fails reason { a_true_reason_rules_out(lines, schedule, reason) }
}

proof fn a_true_reason_rules_out(lines: [Line], schedule: Schedule, reason: Refusal) {
  require schedule.is_refused_for(reason)

  claim any date: Date, now: Time { is_wrong_at(lines, schedule, date, now) }

  match reason {
    :needs_both_day_fields(clash) => {
      // A line matches the first date by one of its day fields, and so matches one of the others.
      prove is_wrong_at(lines, schedule, clash.fires_on, clash.at)
        or is_wrong_at(lines, schedule, clash.skips_same_day, clash.at)
        or is_wrong_at(lines, schedule, clash.skips_same_weekday, clash.at)
    }
    :interval_drifts(_, clash) | :depends_on_leap_year(clash) | :no_year_field(clash) => {
      // A line matches both dates or neither.
      prove is_wrong_at(lines, schedule, clash.fires_on, clash.at)
        or is_wrong_at(lines, schedule, clash.skips, clash.at)
    }
  }
}

// A period is only refused if no lines at all could do: any that you write get one of its minutes
// wrong.
pub proof fn no_lines_fit_a_refused_period(
  schedule: Schedule,
  first: Date,
  last: Date,
  lines: [Line],
) {
  claim if schedule.cron_lines_for(first, last) fails PeriodRefusal(_) {
    any date: Date, now: Time {
      first <= date <= last and is_wrong_at(lines, schedule, date, now)
    }
  }

  schedule.a_clash_rules_out(:both_day_fields, lines, first, last)
}

pub proof fn a_refusal_gives_the_latest_last_date(
  schedule: Schedule,
  first: Date,
  last: Date,
  other: Date,
  fields: DayFields,
) {
  claim if schedule.cron_lines_for(first, last, fields) fails PeriodRefusal(reason) {
    (schedule.cron_lines_for(first, other, fields) fails _)
      == not (first <= other <= reason.latest_last)
  }
}

pub proof fn a_year_or_less_gets_lines(
  schedule: Schedule,
  first: Date,
  last: Date,
  fields: DayFields,
) {
  require first <= last,
    (last.year, last.month, last.day) < (first.year + 1, first.month, first.day)

  claim not (schedule.cron_lines_for(first, last, fields) fails _)
}

// Says whether the lines are no use to someone whose scheduler takes only one day field.
spec fn are_unusable(lines: [Line]) -> Bool {
  (any line in lines { line.restricts_both_day_fields() })
    or any date: Date, now: Time { lines.count(line => line.fires_at(date, now)) > 1 }
}

pub proof fn no_lines_with_one_day_field_fit_a_refused_schedule(schedule: Schedule, lines: [Line]) {
  require not are_unusable(lines)

  claim if schedule.cron_lines_with(:one_day_field) fails _ {
    any date: Date, now: Time { is_wrong_at(lines, schedule, date, now) }
  }

  no_lines_fit_a_refused_schedule(schedule, lines)
  if schedule.cron_lines_with(:one_day_field) fails DayFieldRefusal(reason) {
    schedule.a_day_field_refusal_rules_out(lines, reason)
  }
}

pub proof fn no_lines_with_one_day_field_fit_a_refused_period(
  schedule: Schedule,
  first: Date,
  last: Date,
  lines: [Line],
) {
  require not are_unusable(lines)

  claim if schedule.cron_lines_for(first, last, :one_day_field) fails PeriodRefusal(_) {
    any date: Date, now: Time {
      first <= date <= last and is_wrong_at(lines, schedule, date, now)
    }
  }

  schedule.a_clash_rules_out(:one_day_field, lines, first, last)
}

pub proof fn one_day_field_keeps_lines_that_suit_it(schedule: Schedule, first: Date, last: Date) {
  claim if schedule.cron_lines_for(first, last) returns usual
      and (every line in usual.lines { not line.restricts_both_day_fields() }) {
    schedule.cron_lines_for(first, last, :one_day_field) returns answer and answer == usual
  }
}

pub proof fn every_starts_from_midnight_on_a_monday(interval: Duration, date: Date, now: Time) {
  spec start = minute_number(Date { year: 2024, month: 1, day: 1 }, Time { hour: 0, minute: 0 })
  claim if cronlines.every(interval) returns schedule {
    schedule.wants(date, now) == ((minute_number(date, now) - start) % (interval / 1m) == 0)
  }
}

pub proof fn workdays_leave_out_the_weekend(date: Date, now: Time) {
  claim cronlines.weekdays(cronlines.workdays).wants(date, now)
    == (meaning.weekday_of(date) is not :saturday | :sunday)
}

// These three show that an interval in a refusal is one that the schedule's author gave.
pub proof fn joins_add_no_interval(a: Schedule, b: Schedule, minutes: Int) {
  claim every joined in [a.plus(b), a.during(b), a.except(b)] {
    joined.has_drifting_interval(minutes)
      == (a.has_drifting_interval(minutes) or b.has_drifting_interval(minutes))
  }
}

pub proof fn a_cycle_has_only_its_own_interval(
  length: Duration,
  interval: Duration,
  from: Time,
  on: Date,
  minutes: Int,
) {
  spec is_own = minutes == interval / 1m and 10_080 % minutes != 0
  claim if cronlines.every(interval, from, on) returns schedule {
    schedule.has_drifting_interval(minutes) == is_own
  }

  claim if cronlines.repeating(length, interval, from, on) returns schedule {
    schedule.has_drifting_interval(minutes) == is_own
  }

  claim cronlines.every_other_week(on).has_drifting_interval(minutes) == (minutes == 14 * 1440)
}

pub proof fn other_schedules_have_no_drifting_interval(
  times: [Time],
  from: Time,
  until: Time,
  interval: Duration,
  from_day: Weekday,
  until_day: Weekday,
  weekdays: [Weekday],
  days: [DayOfMonth],
  months: [Month],
  dates: [Date],
  first: Date,
  last: Date,
  minutes: Int,
) {
  claim not cronlines.at(times).has_drifting_interval(minutes)
  claim not cronlines.between(from, until).has_drifting_interval(minutes)
  claim if cronlines.every_between(interval, from, until) returns schedule {
    not schedule.has_drifting_interval(minutes)
  }

  claim not cronlines.weekly_between(from_day, from, until_day, until)
    .has_drifting_interval(minutes)
  claim not cronlines.weekdays(weekdays).has_drifting_interval(minutes)
  claim not cronlines.days(days).has_drifting_interval(minutes)
  claim not cronlines.days_from_end(days).has_drifting_interval(minutes)
  claim not cronlines.months(months).has_drifting_interval(minutes)
  claim not cronlines.dates(dates).has_drifting_interval(minutes)
  claim if cronlines.dates_through(first, last) returns schedule {
    not schedule.has_drifting_interval(minutes)
  }

  claim every month: Month, day: DayOfMonth {
    not cronlines.yearly(month, day).has_drifting_interval(minutes)
  }
}
