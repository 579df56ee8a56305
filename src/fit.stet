// Fits products to the samples of a period.

part proofs/fit

import ./calendar { CronDate, MonthNumber, Time, WeekdayNumber, minutes_per_day }
import ./day_fields { DayFields }
import ./firing { is_crossing }
import ./merge { are_apart, are_tidy }
import ./needs { Needs }
import ./product { Days, Product, every_day, holders }
import ./reach { are_reachable, can_be_fitted, has_run_in, one_field_reaches }
import ./search { TimesByDate }
import ./split
import ./times { Times }
import ./values { Value }

// One way of choosing the days on which to fire at each time of day.
data Way { prefers: Preference, pooling: Pooling }

// Which day field a month gets where either would do.
type Preference = shorter_field | weekdays

// Whether months may be pooled even if it takes both day fields to suit them all. Either way, a
// month gets both if it can't do without them.
type Pooling = by_one_field | by_both_fields

// Returns the ways to try. Of those that give the fewest lines, the first wins.
fn ways_for(fields: DayFields) -> List<Way> {
  match fields {
    // Usual lines are kept if they suit the option, so these include its ways, and never do worse.
    :both_day_fields => [
      Way { prefers: :shorter_field, pooling: :by_both_fields },
      Way { prefers: :shorter_field, pooling: :by_one_field },
      Way { prefers: :weekdays, pooling: :by_both_fields },
      Way { prefers: :weekdays, pooling: :by_one_field },
    ]
    :one_day_field => [
      Way { prefers: :shorter_field, pooling: :by_one_field },
      Way { prefers: :weekdays, pooling: :by_one_field },
    ]
  }
}

// As an array, this was copied whole for each sample, which made a period's lines 60% slower.
type NeedsByMonth = List<Needs> where it.size == 13

// Says whether the products share no minute, and have each sample's times. In each month they may
// only have times that one of its samples has.
spec fn is_fit(products: [Product], samples: TimesByDate) -> Bool {
  are_tidy(products)
    and are_apart(products)
    and (every date, times in samples {
      every at: Time { holders(products, date, at) == Int(times.has(at)) }
    })
    and every date: CronDate, at: Time {
      if holders(products, date, at) > 0 { has_run_in(samples, date.month, at) }
    }
}

// Says whether one day field can pick out the products' dates, for each time in each month.
spec fn hold_every_crossing(products: [Product]) -> Bool {
  every date: CronDate, a: CronDate, b: CronDate, at: Time {
    if is_crossing(date, a, b) and holders(products, a, at) > 0 and holders(products, b, at) > 0 {
      holders(products, date, at) > 0
    }
  }
}

// Days are chosen for one time of day at a time, and what's best for each may keep the times from
// sharing lines. So this tries each way of choosing, and returns the first that merges to fewest.
pub fn fewest_products(samples: TimesByDate, fields: DayFields) -> List<Product> {
  proved require can_be_fitted(samples, fields)

  claim is_fit(result, samples)
  claim if fields is :one_day_field { hold_every_crossing(result) }

  var fits = List<List<Product>>()
  for way in ways_for(fields) { fits.push_unique(products(samples, way)) }

  fits.map(each => merge.fewest(each)).min_by(merged => merged.size) else panic("there's a fit")
}

fn products(samples: TimesByDate, way: Way) -> List<Product> {
  proved require are_reachable(samples)

  claim is_fit(result, samples)
  claim if way.keeps_to_one_field(samples) { hold_every_crossing(result) }

  with_runs = run_times(samples)

  // With `List.filled_by` here, no lemma could call `cron_lines_for`.
  var by_minute = List<[Days; 13]>()
  for minute in 0..minutes_per_day {
    by_minute.push(days_by_month(samples, with_runs, Time(minute / 60, minute % 60), way))
  }

  var found = List<Product>()
  for month in 1..13 {
    invariant every date: CronDate, at: Time {
      holders(found, date, at)
        == Int(date.month < month and by_minute[at.since_midnight()][date.month].has(date))
    }

    found.append(split.month_into_products(month, at => by_minute[at.since_midnight()][month]))
  }

  found
}

fn run_times(samples: TimesByDate) -> Times {
  claim every at: Time {
    result.has(at) == any _, times in samples { times.has(at) }
  }

  var found = Times {}
  for _, times in samples { found = found.union(times) }

  found
}

// Chooses the days of each month on which to fire at this time. Months that get the same days can
// share a line, so their needs are pooled wherever they can all be met.
fn days_by_month(samples: TimesByDate, with_runs: Times, at: Time, way: Way) -> [Days; 13] {
  proved require are_reachable(samples)
  proved require with_runs.has(at) == any _, times in samples { times.has(at) }

  spec keeps_to_one = way.keeps_to_one_field(samples)
  claim every date, times in samples { result[date.month].has(date) == times.has(at) }
  claim every month, days in result { days == Days {} or has_run_in(samples, month, at) }
  claim every days in result { not (keeps_to_one and days.uses_both_fields()) }

  // Most times of day have no runs, and this is much quicker for those.
  if not with_runs.has(at) { return [Days {}; 13] }

  var by_month: NeedsByMonth = needs_by_month(samples, at)
  prove every month in 0..13 {
    not keeps_to_one or by_month[month].can_be_met_by_one_field()
  } by {
    one_field_meets_the_needs(by_month[month], samples, month, at)
  }

  if way.prefers is :weekdays { keep_to_weekdays(edit by_month) }

  // Two day fields can join months by coincidence, which would keep them out of a larger pool.
  pool_all(edit by_month, :by_one_field)
  if way.pooling is :by_both_fields { pool_all(edit by_month, :by_both_fields) }

  var chosen = [Days {}; 13]
  for month, needs in by_month { chosen[month] = needs.days() }

  chosen
}

// Bars every day of the month in each month whose runs the weekdays can reach by themselves.
fn keep_to_weekdays(edit by_month: NeedsByMonth) {
  claim can_stand_for(by_month, old by_month)
  claim if use_one_field(old by_month) { use_one_field(by_month) }

  for edit needs in by_month {
    weekly = needs.union(Needs { barred: every_day })
    if needs.has_runs() and weekly.days().of_month.is_empty() { needs = weekly }
  }
}

// This and `pool` are inline because they may run for every minute of the day.
inline fn pool_all(edit by_month: NeedsByMonth, pooling: Pooling) {
  claim can_stand_for(by_month, old by_month)
  claim if use_one_field(old by_month) and pooling is :by_one_field { use_one_field(by_month) }

  for month in 2..13 {
    for earlier in 1..month { pool(edit by_month, earlier, month, pooling) }
  }
}

// Gives two months, and those already pooled with them, the same needs, if some days can meet
// those.
inline fn pool(
  edit by_month: NeedsByMonth,
  one: MonthNumber,
  other: MonthNumber,
  pooling: Pooling,
) {
  claim can_stand_for(by_month, old by_month)
  claim if use_one_field(old by_month) and pooling is :by_one_field { use_one_field(by_month) }

  a = by_month[one]
  b = by_month[other]

  // A month with no runs gets no days, however harmless they'd be within the period.
  if a == b or not a.has_runs() or not b.has_runs() { return }

  pooled = a.union(b)
  days = pooled.days()
  if not pooled.allows(days) or (days.uses_both_fields() and pooling is :by_one_field) { return }

  for edit needs in by_month {
    if needs == a or needs == b { needs = pooled }
  }
}

fn needs_by_month(samples: TimesByDate, at: Time) -> NeedsByMonth {
  proved require are_reachable(samples)

  claim every date, times in samples {
    if times.has(at) { result[date.month].has_run(date) } else { result[date.month].bars(date) }
  }

  claim every month, needs in result {
    needs.can_be_met() and (has_run_in(samples, month, at) or not needs.has_runs())
  }

  claim every month, needs in result { comes_from(needs, samples, month, at) }

  var by_month: NeedsByMonth = List.filled(13, Needs {})
  for date, times in samples {
    invariant every month, needs in by_month { comes_from(needs, samples, month, at) }

    by_month[date.month].add(date, is_run: times.has(at))
  }

  by_month
}
