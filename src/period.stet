// What a rule asks of cron during a period, and whether any lines could do that.

part proofs/period

import time { Date }
import ./calendar { CronDate, MonthNumber, Time, day_before }
import ./refusal { DayClash }
import ./rule { Rule }
import ./search { TimesByDate, is_as_expected, nearest_surprise }
import ./times { Times }
import ./years { YearKinds }

// It includes both dates.
pub data Period { first: Date, last: Date }

pub spec fn Period.has(self, date: Date) -> Bool { @first <= date <= @last }

// No lines are exact over the period. Some are from `first` through `latest_last`.
pub data PeriodRefusal { first: Date, latest_last: Date }

pub PeriodRefusal is Shown {
  fn text(self) -> Text {
    "no cron lines are exact for the whole period: from {@first}, the latest last date is "
      + "{@latest_last}"
  }
}

// Says whether the period has a run that neither day field can reach without bringing in a date
// that's skipped. One skipped date may rule out both.
pub spec fn Period.has_clash(self, rule: Rule) -> Bool {
  any clash: DayClash { @shows(clash, rule) }
}

pub spec fn Period.shows(self, clash: DayClash, rule: Rule) -> Bool {
  clash.is_in(rule)
    and @has(clash.fires_on)
    and @has(clash.skips_same_day)
    and @has(clash.skips_same_weekday)
}

// Says whether the periods from the refusal's first date that clash are just those that end too
// late.
pub spec fn is_true(refusal: PeriodRefusal, rule: Rule) -> Bool {
  refusal.first <= refusal.latest_last and every last: Date {
    Period { first: refusal.first, last }.has_clash(rule) == (last > refusal.latest_last)
  }
}

// Says whether the samples have the times of each of the period's dates, and nothing else.
pub spec fn Period.is_sampled_by(self, samples: TimesByDate, rule: Rule) -> Bool {
  (every date: Date {
    if @has(date) { is_as_expected(rule, samples, date) }
  })
    and every seen_as, _ in samples {
      any date: Date { @has(date) and CronDate.of(date) == seen_as }
    }
}

// Returns the rule's times for each month, day and weekday that comes round in the period.
pub fn Period.samples(self, rule: Rule) -> TimesByDate fails PeriodRefusal {
  proved require @first <= @last

  claim if succeeds { @is_sampled_by(result, rule) and are_reachable(result) }
  claim if succeeds { not @has_clash(rule) }
  claim if fails refusal {
    refusal.first == @first and refusal.latest_last < @last and is_true(refusal, rule)
  }

  kinds = YearKinds.of(rule)
  var samples = TimesByDate(), latest = @first
  samples[CronDate.of(@first)] = rule.times_on(@first)
  while nearest_surprise(rule, kinds, samples, :after, latest) is some(date) and date <= @last {
    invariant @first <= latest <= @last
    invariant Period { first: @first, last: latest }.is_sampled_by(samples, rule)
    invariant are_reachable(samples)
    decreases time.epoch_day(@last) - time.epoch_day(latest)

    proof time.epoch_day_is_monotonic(latest, date)
    add_sample(edit samples, rule, Period { first: @first, last: day_before(date) }, date)
    latest = date
  }

  proof reachable_samples_rule_out_a_clash(self, samples, rule)
  samples
}

// Lengthens a period by the date that follows it, whose times the samples don't have yet.
fn add_sample(edit samples: TimesByDate, rule: Rule, so_far: Period, date: Date)
    fails PeriodRefusal {
  proved require so_far.first < date, every other: Date { (other <= so_far.last) == (other < date) }
  proved require so_far.is_sampled_by(samples, rule), are_reachable(samples)
  proved require not is_as_expected(rule, samples, date)

  spec longer = Period { ..so_far, last: date }
  claim if succeeds {
    longer.is_sampled_by(samples, rule) and are_reachable(samples)
  }

  claim if fails refusal {
    refusal.first == so_far.first and refusal.latest_last < date and is_true(refusal, rule)
  }

  proof reachable_samples_rule_out_a_clash(so_far, samples, rule)
  too_long = PeriodRefusal { first: so_far.first, latest_last: so_far.last }
  seen_as = CronDate.of(date)

  // If there's a sample already, it's of a date that cron can't tell from this one.
  if samples.has(seen_as) {
    proof a_contradiction_is_a_clash(so_far, samples, rule, date)
    fail too_long
  }

  samples[seen_as] = rule.times_on(date)
  proof an_unreachable_sample_is_a_clash(longer, samples, rule)
  if not can_reach_month(samples, date.month) { fail too_long }
}

// Says whether one of the day fields can reach a run without bringing in a sample that lacks it.
pub spec fn is_reachable(samples: TimesByDate, date: CronDate, at: Time) -> Bool {
  (every other, times in samples {
    if other.month == date.month and other.day == date.day { times.has(at) }
  })
    or every other, times in samples {
      if other.month == date.month and other.weekday == date.weekday { times.has(at) }
    }
}

pub spec fn are_reachable(samples: TimesByDate) -> Bool {
  every date, times in samples {
    every at: Time {
      if times.has(at) { is_reachable(samples, date, at) }
    }
  }
}

fn can_reach_month(samples: TimesByDate, month: MonthNumber) -> Bool {
  claim result == every date, times in samples {
    every at: Time {
      if date.month == month and times.has(at) { is_reachable(samples, date, at) }
    }
  }

  by_day = shared_times(samples, month, date => date.day)
  by_weekday = shared_times(samples, month, date => date.weekday)
  for date, times in samples {
    if date.month != month { continue }

    reachable = by_day[date.day].union(by_weekday[date.weekday])
    if times.difference(reachable).first() is not none { return false }
  }

  true
}

type DayValue = Int where 0 <= it <= 31

// Returns the times that all of a month's samples have, for each value of one day field.
fn shared_times(
  samples: TimesByDate,
  month: MonthNumber,
  field: pure fn(CronDate) -> DayValue,
) -> [Times; 32] {
  claim every value: DayValue, at: Time {
    result[value].has(at) == every date, times in samples {
      if date.month == month and field(date) == value { times.has(at) }
    }
  }

  var common = [Times.whole_day(); 32]
  for date, times in samples {
    invariant every value: DayValue, at: Time {
      common[value].has(at) == every other, its_times in samples {
        if other.month == month and field(other) == value and not _rest.has(other) {
          its_times.has(at)
        }
      }
    }

    if date.month == month {
      common[field(date)] = common[field(date)].intersection(times)
    }
  }

  common
}
