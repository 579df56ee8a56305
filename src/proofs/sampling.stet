// Why a period's samples can be reached just when it has no clash.

part of sampling

proof fn reachable_samples_rule_out_a_clash(
  period: Period,
  samples: TimesByDate,
  rule: Rule,
  fields: DayFields,
) {
  require is_sampled_by(period, samples, rule), can_be_fitted(samples, fields)

  claim not period.has_clash(rule, fields)

  prove every clash: DayClash { not period.shows(clash, rule) } by {
    if period.shows(clash, rule) {
      prove is_as_expected(rule, samples, clash.fires_on)
      prove is_as_expected(rule, samples, clash.skips_same_day)
      prove is_as_expected(rule, samples, clash.skips_same_weekday)
    }
  }

  prove every reason: DayFieldRefusal {
    fields is :both_day_fields or not period.shows_one_field_clash(reason, rule)
  } by {
    if period.shows_one_field_clash(reason, rule) {
      prove is_as_expected(rule, samples, reason.fires_on)
      prove is_as_expected(rule, samples, reason.skips_same_day)
      prove is_as_expected(rule, samples, reason.also_fires_on)
      prove is_as_expected(rule, samples, reason.skips_same_weekday)
      prove not one_field_reaches(samples, reason.fires_on.month, reason.at)
    }
  }
}

proof fn three_dates_clash(period: Period, rule: Rule, run: CronDate, at: Time) {
  require any date: Date {
    period.has(date) and CronDate.of(date) == run and rule.wants(date, at)
  }

  require any date: Date {
    period.has(date)
      and date.month == run.month
      and date.day == run.day
      and not rule.wants(date, at)
  }

  require any date: Date {
    period.has(date)
      and date.month == run.month
      and CronDate.of(date).weekday == run.weekday
      and not rule.wants(date, at)
  }

  claim period.has_clash(rule, :both_day_fields)

  prove every fires_on: Date, skips_same_day: Date, skips_same_weekday: Date {
    if period.shows(DayClash { at, fires_on, skips_same_day, skips_same_weekday }, rule) {
      period.has_clash(rule, :both_day_fields)
    }
  }
}

proof fn an_unreachable_sample_is_a_clash(period: Period, samples: TimesByDate, rule: Rule) {
  require is_sampled_by(period, samples, rule)

  claim are_reachable(samples) or period.has_clash(rule, :both_day_fields)

  prove every date: CronDate, at: Time {
    if samples.get(date) is some(times) and times.has(at) and not is_reachable(samples, date, at) {
      period.has_clash(rule, :both_day_fields)
    }
  } by {
    three_dates_clash(period, rule, date, at)
  }
}

proof fn a_contradiction_is_a_clash(before: Period, samples: TimesByDate, rule: Rule, date: Date) {
  require is_sampled_by(before, samples, rule), before.first <= before.last < date
  require samples.has(CronDate.of(date)), not is_as_expected(rule, samples, date)

  spec longer = Period { ..before, last: date }
  claim longer.has_clash(rule, :both_day_fields)

  prove every at: Time {
    if samples[CronDate.of(date)].has(at) != rule.wants(date, at) {
      longer.has_clash(rule, :both_day_fields)
    }
  } by {
    three_dates_clash(longer, rule, CronDate.of(date), at)
  }
}

proof fn an_unreachable_month_is_a_one_field_clash(
  period: Period,
  samples: TimesByDate,
  rule: Rule,
  month: MonthNumber,
) {
  require is_sampled_by(period, samples, rule)

  claim every at: Time {
    one_field_reaches(samples, month, at) or period.has_one_field_clash(rule)
  }

  prove every a: CronDate, b: CronDate, at: Time {
    if a.month == b.month
        and samples.get(a) is some(times)
        and times.has(at)
        and not day_reaches(samples, a, at)
        and samples.get(b) is some(others)
        and others.has(at)
        and not weekday_reaches(samples, b, at) {
      period.has_one_field_clash(rule)
    }
  } by {
    four_dates_clash(period, rule, a, b, at)
  }
}

proof fn four_dates_clash(period: Period, rule: Rule, a: CronDate, b: CronDate, at: Time) {
  require a.month == b.month
  require any date: Date {
    period.has(date) and CronDate.of(date) == a and rule.wants(date, at)
  }

  require any date: Date {
    period.has(date) and CronDate.of(date) == b and rule.wants(date, at)
  }

  require any date: Date {
    period.has(date) and date.month == a.month and date.day == a.day and not rule.wants(date, at)
  }

  require any date: Date {
    period.has(date)
      and date.month == b.month
      and CronDate.of(date).weekday == b.weekday
      and not rule.wants(date, at)
  }

  claim period.has_one_field_clash(rule)

  prove every fires_on: Date, skips_same_day: Date, also_fires_on: Date, skips_same_weekday: Date {
    if period.shows_one_field_clash(
      DayFieldRefusal { at, fires_on, skips_same_day, also_fires_on, skips_same_weekday },
      rule,
    ) {
      period.has_one_field_clash(rule)
    }
  }
}
