// What a rule asks of cron during a period, and whether any lines could do that.

part proofs/period

import time { Date }
import ./calendar { CronDate, MonthNumber, Time, day_before }
import ./day_fields { DayFieldRefusal, DayFields }
import ./refusal { DayClash }
import ./rule { Rule }
import ./search { TimesByDate, is_as_expected, nearest_surprise }
import ./times { Times }
import ./years { YearKinds }

// It includes both dates.
pub data Period { first: Date, last: Date }

pub spec fn Period.has(self, date: Date) -> Bool { @first <= date <= @last }

// No lines that keep to `fields` will do for the period. Some do from `first` through
// `latest_last`.
pub data PeriodRefusal { first: Date, latest_last: Date, fields: DayFields = :both_day_fields }

pub PeriodRefusal is Shown {
  fn text(self) -> Text {
    problem = match @fields {
      :both_day_fields => "no cron lines are exact for the whole period"
      :one_day_field => "no cron lines with one day field are exact for the whole period without "
        + "ever starting the job twice"
    }

    "{problem}: from {@first}, the latest last date is {@latest_last}"
  }
}

// Says whether the period has a run that neither day field can reach without bringing in a date
// that's skipped. One skipped date may rule out both. With one day field, a lesser clash is enough.
pub spec fn Period.has_clash(self, rule: Rule, fields: DayFields) -> Bool {
  (any clash: DayClash { @shows(clash, rule) })
    or (fields is :one_day_field and @has_one_field_clash(rule))
}

// Says whether each day field fails to reach some run, at the same time in the same month.
pub spec fn Period.has_one_field_clash(self, rule: Rule) -> Bool {
  any reason: DayFieldRefusal { @shows_one_field_clash(reason, rule) }
}

pub spec fn Period.shows_one_field_clash(self, reason: DayFieldRefusal, rule: Rule) -> Bool {
  day_fields.defeats_each_field(reason, rule)
    and @has(reason.fires_on)
    and @has(reason.skips_same_day)
    and @has(reason.also_fires_on)
    and @has(reason.skips_same_weekday)
}

pub spec fn Period.shows(self, clash: DayClash, rule: Rule) -> Bool {
  clash.is_in(rule)
    and @has(clash.fires_on)
    and @has(clash.skips_same_day)
    and @has(clash.skips_same_weekday)
}

// Says whether the refusal is for these day fields, and the periods from its first date that clash
// are just those that end too late.
pub spec fn gives_latest_last(refusal: PeriodRefusal, rule: Rule, fields: DayFields) -> Bool {
  refusal.fields == fields and refusal.first <= refusal.latest_last and every last: Date {
    Period { first: refusal.first, last }.has_clash(rule, fields) == (last > refusal.latest_last)
  }
}

// Says whether the samples have the times of each of the period's dates, and nothing else.
pub spec fn Period.is_sampled_by(self, samples: TimesByDate, rule: Rule) -> Bool {
  (every date: Date {
    if @has(date) { is_as_expected(rule, samples, date) }
  })
    and every seen_as, _ in samples {
      any date: Date { @has(date) and CronDate.of(date) == seen_as }
    }
}

// Returns the rule's times for each month, day and weekday that comes round in the period.
pub fn Period.samples(self, rule: Rule, fields: DayFields) -> TimesByDate fails PeriodRefusal {
  proved require @first <= @last

  claim if succeeds {
    @is_sampled_by(result, rule) and can_be_fitted(result, fields)
  }

  claim if succeeds { not @has_clash(rule, fields) }
  claim if fails refusal {
    refusal.first == @first
      and refusal.latest_last < @last
      and gives_latest_last(refusal, rule, fields)
  }

  kinds = YearKinds.of(rule)
  var samples = TimesByDate(), latest = @first
  samples[CronDate.of(@first)] = rule.times_on(@first)
  while nearest_surprise(rule, kinds, samples, :after, latest) is some(date) and date <= @last {
    invariant @first <= latest <= @last
    invariant Period { first: @first, last: latest }.is_sampled_by(samples, rule)
    invariant can_be_fitted(samples, fields)
    decreases time.epoch_day(@last) - time.epoch_day(latest)

    // A later date has a later number, which is why the loop ends.
    proof time.epoch_day_is_monotonic(latest, date)
    add_sample(edit samples, rule, fields, Period { first: @first, last: day_before(date) }, date)
    latest = date
  }

  proof reachable_samples_rule_out_a_clash(self, samples, rule, fields)
  samples
}

// Lengthens a period by the date that follows it, whose times the samples don't have yet.
fn add_sample(edit samples: TimesByDate, rule: Rule, fields: DayFields, so_far: Period, date: Date)
    fails PeriodRefusal {
  proved require so_far.first < date, every other: Date { (other <= so_far.last) == (other < date) }
  proved require so_far.is_sampled_by(samples, rule), can_be_fitted(samples, fields)
  proved require not is_as_expected(rule, samples, date)

  spec longer = Period { ..so_far, last: date }
  claim if succeeds {
    longer.is_sampled_by(samples, rule) and can_be_fitted(samples, fields)
  }

  claim if fails refusal {
    refusal.first == so_far.first
      and refusal.latest_last < date
      and gives_latest_last(refusal, rule, fields)
  }

  proof reachable_samples_rule_out_a_clash(so_far, samples, rule, fields)
  too_long = PeriodRefusal { first: so_far.first, latest_last: so_far.last, fields }
  seen_as = CronDate.of(date)

  // If there's a sample already, it's of a date that cron can't tell from this one.
  if samples.has(seen_as) {
    proof a_contradiction_is_a_clash(so_far, samples, rule, date)
    fail too_long
  }

  samples[seen_as] = rule.times_on(date)
  proof an_unreachable_sample_is_a_clash(longer, samples, rule)
  if not can_reach_month(samples, date.month) { fail too_long }

  proof an_unreachable_month_is_a_one_field_clash(longer, samples, rule, date.month)
  if fields is :one_day_field and not one_field_can_reach_month(samples, date.month) {
    fail too_long
  }
}

pub spec fn can_be_fitted(samples: TimesByDate, fields: DayFields) -> Bool {
  are_reachable(samples)
    and (fields is :both_day_fields
      or every month: MonthNumber, at: Time { one_field_reaches(samples, month, at) })
}

// Says whether the same day field can reach all of a month's runs at this time.
pub spec fn one_field_reaches(samples: TimesByDate, month: Int, at: Time) -> Bool {
  (every date, times in samples {
    if date.month == month and times.has(at) { day_reaches(samples, date, at) }
  })
    or every date, times in samples {
      if date.month == month and times.has(at) { weekday_reaches(samples, date, at) }
    }
}

// Says whether one of the day fields can reach a run without bringing in a sample that lacks it.
pub spec fn is_reachable(samples: TimesByDate, date: CronDate, at: Time) -> Bool {
  day_reaches(samples, date, at) or weekday_reaches(samples, date, at)
}

pub spec fn day_reaches(samples: TimesByDate, date: CronDate, at: Time) -> Bool {
  every other, times in samples {
    if other.month == date.month and other.day == date.day { times.has(at) }
  }
}

pub spec fn weekday_reaches(samples: TimesByDate, date: CronDate, at: Time) -> Bool {
  every other, times in samples {
    if other.month == date.month and other.weekday == date.weekday { times.has(at) }
  }
}

pub spec fn are_reachable(samples: TimesByDate) -> Bool {
  every date, times in samples {
    every at: Time {
      if times.has(at) { is_reachable(samples, date, at) }
    }
  }
}

fn can_reach_month(samples: TimesByDate, month: MonthNumber) -> Bool {
  claim result == every date, times in samples {
    every at: Time {
      if date.month == month and times.has(at) { is_reachable(samples, date, at) }
    }
  }

  by_day = shared_times(samples, month, date => date.day)
  by_weekday = shared_times(samples, month, date => date.weekday)
  for date, times in samples {
    if date.month != month { continue }

    reachable = by_day[date.day].union(by_weekday[date.weekday])
    if times.difference(reachable).first() is not none { return false }
  }

  true
}

fn one_field_can_reach_month(samples: TimesByDate, month: MonthNumber) -> Bool {
  claim result == every at: Time { one_field_reaches(samples, month, at) }

  by_day = unreachable_times(samples, month, date => date.day)
  by_weekday = unreachable_times(samples, month, date => date.weekday)
  by_day.intersection(by_weekday).first() is none
}

type DayValue = Int where 0 <= it <= 31

// Returns the times at which a month has a run that one day field can't reach.
fn unreachable_times(
  samples: TimesByDate,
  month: MonthNumber,
  field: pure fn(CronDate) -> DayValue,
) -> Times {
  claim every at: Time {
    result.has(at) == any date, times in samples {
      date.month == month and times.has(at) and any other, its_times in samples {
        other.month == month and field(other) == field(date) and not its_times.has(at)
      }
    }
  }

  reachable = shared_times(samples, month, field)
  var unreachable = Times {}
  for date, times in samples {
    if date.month == month {
      unreachable = unreachable.union(times.difference(reachable[field(date)]))
    }
  }

  unreachable
}

// Returns the times that all of a month's samples have, for each value of one day field.
fn shared_times(
  samples: TimesByDate,
  month: MonthNumber,
  field: pure fn(CronDate) -> DayValue,
) -> [Times; 32] {
  claim every value: DayValue, at: Time {
    result[value].has(at) == every date, times in samples {
      if date.month == month and field(date) == value { times.has(at) }
    }
  }

  var common = [Times.whole_day(); 32]
  for date, times in samples {
    invariant every value: DayValue, at: Time {
      common[value].has(at) == every other, its_times in samples {
        if other.month == month and field(other) == value and not _rest.has(other) {
          its_times.has(at)
        }
      }
    }

    if date.month == month {
      common[field(date)] = common[field(date)].intersection(times)
    }
  }

  common
}
