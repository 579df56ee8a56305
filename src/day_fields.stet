// The option for one day field on a line, and why a schedule may not keep to it.
//
// Every day of a month falls on every weekday in some year. So a line for days of the month and a
// line for weekdays can't share a time in a month, or the job would start twice when they met.

part proofs/day_fields

import time { Date }
import ./calendar { CronDate, Time, longest }
import ./firing {
  fill_every_crossing, firings, is_crossing, is_wrong_at, has_a_star_or_a_gap, never_fire_together,
  run_count,
}
import ./line { Line }
import ./refusal { DayClash, named }
import ./rule { Rule }
import ./values { Value, Values }

// How many of its two day fields a line may restrict.
pub type DayFields = both_day_fields | one_day_field

pub fn DayFields.allows(self, lines: [Line]) -> Bool {
  claim result
    == (self is :both_day_fields or every line in lines { not line.restricts_both_day_fields() })

  self is :both_day_fields or lines.all(line => not line.restricts_both_day_fields())
}

// Says whether these are among the lines that a refusal rules out. With one day field, that leaves
// out those that ever fire together. Otherwise even they couldn't be exact.
pub spec fn DayFields.could_use(self, lines: [Line]) -> Bool {
  self is :both_day_fields
    or ((every line in lines { not line.restricts_both_day_fields() })
      and never_fire_together(lines))
}

// Neither day field can pick out the schedule's dates by itself. It skips a date with the same day
// of the month as `fires_on`, and one with the same weekday as `also_fires_on`. All are in the same
// month, though not always in the same year, and two of them may be the same date.
pub data DayFieldRefusal {
  at: Time,
  fires_on: Date,
  skips_same_day: Date,
  also_fires_on: Date,
  skips_same_weekday: Date,
}

// Says whether the reason's dates show that neither day field can do by itself.
pub spec fn defeats_each_field(reason: DayFieldRefusal, rule: Rule) -> Bool {
  DayFieldRefusal { at, fires_on, skips_same_day, also_fires_on, skips_same_weekday } = reason
  rule.wants(fires_on, at)
    and rule.wants(also_fires_on, at)
    and not rule.wants(skips_same_day, at)
    and not rule.wants(skips_same_weekday, at)
    and skips_same_day.month == fires_on.month == also_fires_on.month == skips_same_weekday.month
    and skips_same_day.day == fires_on.day
    and time.weekday_of(skips_same_weekday) == time.weekday_of(also_fires_on)
}

pub DayFieldRefusal is Shown {
  fn text(self) -> Text {
    problem = if @fires_on == @also_fires_on {
      "needs both to match: it fires at {@at} on {named(@fires_on)}, but not on "
        + "{named(@skips_same_day)} or {named(@skips_same_weekday)}"
    } else {
      "needs both, and a line for each would fire twice when they meet: it fires at {@at} on "
        + "{named(@fires_on)} but not on {named(@skips_same_day)}, and on {named(@also_fires_on)} "
        + "but not on {named(@skips_same_weekday)}"
    }

    "a line may restrict only one day field, but this schedule {problem}"
  }
}

// Returns the refusal for a schedule whose day fields have to match together.
pub fn refusal_for_clash(clash: DayClash) -> DayFieldRefusal {
  DayClash { at, fires_on, skips_same_day, skips_same_weekday } = clash
  DayFieldRefusal { at, fires_on, skips_same_day, also_fires_on: fires_on, skips_same_weekday }
}

// Returns the refusal for a schedule that has this among its lines for all time. It gives a date
// that the line skips, and the two that the line reaches if just the weekday or the day is changed.
pub fn refusal_for_line(line: Line) -> DayFieldRefusal {
  proved require line.restricts_both_day_fields(), has_a_star_or_a_gap(line)

  claim shows_a_gap_in(result, line)
  claim never panics
  claim terminates

  day = lowest(line.days)
  dates = CronDate.all()
  skipped = dates.first_where(
    date => line.months.has(date.month)
      and day <= longest(date.month)
      and not line.matches_date(date)
  ) else panic("a line only has both day fields if one of its months needs them")

  DayFieldRefusal {
    at: Time(lowest(line.hours), lowest(line.minutes)),
    fires_on: CronDate { ..skipped, weekday: lowest(line.weekdays) }.example(),
    skips_same_day: skipped.example(),
    also_fires_on: CronDate { ..skipped, day }.example(),
    skips_same_weekday: skipped.example(),
  }
}

fn lowest(field: Values) -> Value {
  proved require not field.is_empty()

  claim never panics

  field.first() else panic("a field lists some value")
}
