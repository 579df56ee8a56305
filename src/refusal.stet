// Why no set of cron lines can express a schedule. Each reason comes with dates that show it.

import time { Date }
import ./calendar { CronDate, Time, Weekday, minutes_per_day, minutes_per_week }
import ./cycle { Cycle }
import ./meaning { is_whole_minutes }
import ./part { Part }
import ./rule { Rule }
import ./values { Values }

pub type Refusal =
  // A day of the month and a day of the week have to match together, as on Friday the 13th.
  | needs_both_day_fields(DayClash)
  // This interval doesn't divide a week evenly, as with every other week.
  | interval_drifts(Duration, YearClash)
  // Days are counted back from the end of February.
  | depends_on_leap_year(YearClash)
  // Calendar dates make one year differ from another.
  | no_year_field(YearClash)

// The schedule fires on one date, but skips another with the same day of the month, and another
// with the same weekday. All three are in the same month, though not always in the same year.
pub data DayClash { at: Time, fires_on: Date, skips_same_day: Date, skips_same_weekday: Date }

// The schedule fires on one date, but skips another with the same month, day and weekday.
pub data YearClash { at: Time, fires_on: Date, skips: Date }

// Says whether the reason's dates show what it says that they do, and it names their cause.
pub spec fn explains(reason: Refusal, rule: Rule) -> Bool {
  match reason {
    :needs_both_day_fields(clash) => clash.is_in(rule)
    :interval_drifts(interval, clash) => clash.is_in(rule)
      and is_whole_minutes(interval)
      and minutes_per_week % (interval / 1m) != 0
      and any cycle: Cycle {
        cycle.interval == interval / 1m and clash.is_caused_by(:cycle(cycle), rule)
      }
    :depends_on_leap_year(clash) => clash.is_in(rule)
      and clash.fires_on.month == 2
      and time.is_leap_year(clash.fires_on.year) != time.is_leap_year(clash.skips.year)
      and any listed: Values { clash.is_caused_by(:days_from_end(listed), rule) }
    :no_year_field(clash) => clash.is_in(rule) and any part: Part {
      part is :dates(_) | :run(_, _) and clash.is_caused_by(part, rule)
    }
  }
}

internal spec fn DayClash.is_in(self, rule: Rule) -> Bool {
  rule.wants(@fires_on, @at)
    and not rule.wants(@skips_same_day, @at)
    and not rule.wants(@skips_same_weekday, @at)
    and @skips_same_day.month == @fires_on.month == @skips_same_weekday.month
    and @skips_same_day.day == @fires_on.day
    and time.weekday_of(@skips_same_weekday) == time.weekday_of(@fires_on)
}

internal spec fn YearClash.is_in(self, rule: Rule) -> Bool {
  rule.wants(@fires_on, @at)
    and not rule.wants(@skips, @at)
    and (@skips.month, @skips.day) == (@fires_on.month, @fires_on.day)
    and time.weekday_of(@skips) == time.weekday_of(@fires_on)
}

// Says whether this is one of the rule's own parts, and fires on just one of the two dates.
internal spec fn YearClash.is_caused_by(self, part: Part, rule: Rule) -> Bool {
  rule.has_part(part) and part.wants(@fires_on, @at) != part.wants(@skips, @at)
}

pub Refusal is Shown {
  fn text(self) -> Text {
    match self {
      :needs_both_day_fields(clash) => "cron accepts either day field when both are restricted, "
        + "but this schedule needs both to match: it fires at {clash.at} on {named(clash.fires_on)}, "
        + "but not on {named(clash.skips_same_day)} or {named(clash.skips_same_weekday)}"
      :interval_drifts(interval, clash) => "an interval of {spelled(interval)} doesn't divide a "
        + "week evenly, so it drifts through the calendar: {clash.shown()}"
      :depends_on_leap_year(clash) => "the end of February moves in leap years: {clash.shown()}"
      :no_year_field(clash) => "cron has no year field: {clash.shown()}"
    }
  }
}

fn YearClash.shown(self) -> Text {
  "the schedule fires at {@at} on {named(@fires_on)} but not on {named(@skips)}, and cron can't "
    + "tell those dates apart"
}

fn spelled(interval: Duration) -> Text {
  minutes = interval / 1m
  if minutes % minutes_per_day == 0 { return (minutes / minutes_per_day).with_noun("day", "days") }
  if minutes % 60 == 0 { return (minutes / 60).with_noun("hour", "hours") }
  minutes.with_noun("minute", "minutes")
}

internal fn named(date: Date) -> Text { "{Weekday.all[CronDate.of(date).weekday].title} {date}" }
