// Gathers what a rule asks of cron during a period, or finds the date that makes that too much.

part proofs/sampling

import time { Date }
import ./calendar { CronDate, MonthNumber, Time, day_before }
import ./day_fields { DayFieldRefusal, DayFields }
import ./period { Period, PeriodRefusal, gives_latest_last }
import ./reach {
  are_reachable, can_be_fitted, can_reach_month, day_reaches, is_reachable, one_field_reaches,
  weekday_reaches,
}
import ./refusal { DayClash }
import ./rule { Rule }
import ./search { TimesByDate, is_as_expected, nearest_surprise }
import ./years { YearKinds }

// Says whether the samples have the times of each of the period's dates, and nothing else.
pub spec fn is_sampled_by(period: Period, samples: TimesByDate, rule: Rule) -> Bool {
  (every date: Date {
    if period.has(date) { is_as_expected(rule, samples, date) }
  })
    and every seen_as, _ in samples {
      any date: Date { period.has(date) and CronDate.of(date) == seen_as }
    }
}

// Returns the rule's times for each month, day and weekday that comes round in the period.
pub fn samples_of(period: Period, rule: Rule, fields: DayFields) -> TimesByDate
    fails PeriodRefusal {
  proved require period.first <= period.last

  claim if succeeds {
    is_sampled_by(period, result, rule) and can_be_fitted(result, fields)
  }

  claim if succeeds { not period.has_clash(rule, fields) }
  claim if fails refusal {
    refusal.first == period.first
      and refusal.latest_last < period.last
      and gives_latest_last(refusal, rule, fields)
  }

  kinds = YearKinds.of(rule)
  var samples = TimesByDate(), latest = period.first
  samples[CronDate.of(period.first)] = rule.times_on(period.first)
  while nearest_surprise(rule, kinds, samples, :after, latest) is some(date)
      and date <= period.last {
    invariant period.first <= latest <= period.last
    invariant is_sampled_by(Period { first: period.first, last: latest }, samples, rule)
    invariant can_be_fitted(samples, fields)
    decreases time.epoch_day(period.last) - time.epoch_day(latest)

    // A later date has a later number, which is why the loop ends.
    proof time.epoch_day_is_monotonic(latest, date)
    add_sample(
      edit samples,
      rule,
      fields,
      Period { first: period.first, last: day_before(date) },
      date,
    )
    latest = date
  }

  proof reachable_samples_rule_out_a_clash(period, samples, rule, fields)
  samples
}

// Lengthens a period by the date that follows it, whose times the samples don't have yet.
fn add_sample(edit samples: TimesByDate, rule: Rule, fields: DayFields, so_far: Period, date: Date)
    fails PeriodRefusal {
  proved require so_far.first < date, every other: Date { (other <= so_far.last) == (other < date) }
  proved require is_sampled_by(so_far, samples, rule), can_be_fitted(samples, fields)
  proved require not is_as_expected(rule, samples, date)

  spec longer = Period { ..so_far, last: date }
  claim if succeeds {
    is_sampled_by(longer, samples, rule) and can_be_fitted(samples, fields)
  }

  claim if fails refusal {
    refusal.first == so_far.first
      and refusal.latest_last < date
      and gives_latest_last(refusal, rule, fields)
  }

  proof reachable_samples_rule_out_a_clash(so_far, samples, rule, fields)
  too_long = PeriodRefusal { first: so_far.first, latest_last: so_far.last, fields }
  seen_as = CronDate.of(date)

  // If there's a sample already, it's of a date that cron can't tell from this one.
  if samples.has(seen_as) {
    proof a_contradiction_is_a_clash(so_far, samples, rule, date)
    fail too_long
  }

  samples[seen_as] = rule.times_on(date)
  proof an_unreachable_sample_is_a_clash(longer, samples, rule)
  proof an_unreachable_month_is_a_one_field_clash(longer, samples, rule, date.month)
  if not can_reach_month(samples, date.month, fields) { fail too_long }
}
