// What a rule asks of cron during a period, and whether any lines could do that.

import time { Date }
import ./calendar { CronDate, MonthNumber, Time }
import ./refusal { DayClash }
import ./rule { Rule }
import ./search { TimesByDate, is_as_expected, nearest_surprise }
import ./times { Times }
import ./years { YearKinds }

// It includes both dates.
pub data Period { first: Date, last: Date }

pub spec fn Period.has(self, date: Date) -> Bool { @first <= date <= @last }

// No lines are exact over the period. Some are from `first` through `latest_last`.
pub data PeriodRefusal { first: Date, latest_last: Date }

pub PeriodRefusal is Shown {
  fn text(self) -> Text {
    "no cron lines are exact for the whole period: from {@first}, the latest last date is "
      + "{@latest_last}"
  }
}

// Says whether the period has a run that neither day field can reach without bringing in a date
// that's skipped. One skipped date may rule out both.
pub spec fn Period.has_clash(self, rule: Rule) -> Bool {
  any clash: DayClash {
    clash.is_in(rule)
      and @has(clash.fires_on)
      and @has(clash.skips_same_day)
      and @has(clash.skips_same_weekday)
  }
}

// Says whether the samples have the times of each of the period's dates, and nothing else.
pub spec fn Period.is_sampled_by(self, samples: TimesByDate, rule: Rule) -> Bool {
  (every date: Date {
    if @has(date) { is_as_expected(rule, samples, date) }
  })
    and every seen_as, _ in samples {
      any date: Date { @has(date) and CronDate.of(date) == seen_as }
    }
}

// Returns the rule's times for each month, day and weekday that comes round in the period.
pub fn Period.samples(self, rule: Rule) -> TimesByDate fails PeriodRefusal {
  proved require @first <= @last

  claim if succeeds { @is_sampled_by(result, rule) and are_reachable(result) }
  claim fails == @has_clash(rule)
  claim if fails refusal {
    refusal.first == @first and @first <= refusal.latest_last and every last: Date {
      Period { first: @first, last }.has_clash(rule) == (last > refusal.latest_last)
    }
  }

  kinds = YearKinds.of(rule)
  var samples = TimesByDate(), latest = @first
  samples[CronDate.of(@first)] = rule.times_on(@first)
  while nearest_surprise(rule, kinds, samples, :after, latest) is some(date) and date <= @last {
    decreases time.epoch_day(@last) - time.epoch_day(latest)

    // If there's a sample already, it's of a date that cron can't tell from this one.
    seen_as = CronDate.of(date)
    is_contradicted = samples.has(seen_as)
    samples[seen_as] = rule.times_on(date)
    if is_contradicted or not can_reach_month(samples, date.month) {
      latest_last = date.plus_days(-1) else panic("the first date is earlier")
      fail PeriodRefusal { first: @first, latest_last }
    }

    latest = date
  }

  samples
}

// Says whether one of the day fields can reach a run without bringing in a sample that lacks it.
pub spec fn is_reachable(samples: TimesByDate, date: CronDate, at: Time) -> Bool {
  (every other, times in samples {
    if other.month == date.month and other.day == date.day { times.has(at) }
  })
    or every other, times in samples {
      if other.month == date.month and other.weekday == date.weekday { times.has(at) }
    }
}

pub spec fn are_reachable(samples: TimesByDate) -> Bool {
  every date, times in samples {
    every at: Time {
      if times.has(at) { is_reachable(samples, date, at) }
    }
  }
}

fn can_reach_month(samples: TimesByDate, month: MonthNumber) -> Bool {
  claim result == every date, times in samples {
    every at: Time {
      if date.month == month and times.has(at) { is_reachable(samples, date, at) }
    }
  }

  var by_day = [Times.whole_day(); 32], by_weekday = [Times.whole_day(); 7]
  for date, times in samples {
    if date.month != month { continue }

    by_day[date.day] = by_day[date.day].intersection(times)
    by_weekday[date.weekday] = by_weekday[date.weekday].intersection(times)
  }

  for date, times in samples {
    if date.month != month { continue }

    reachable = by_day[date.day].union(by_weekday[date.weekday])
    if times.difference(reachable).first() is not none { return false }
  }

  true
}
