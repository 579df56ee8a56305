// Fits products to the samples of a period.

import arrays
import ./calendar { CronDate, MonthNumber, Time, minutes_per_day }
import ./needs { Needs }
import ./period { are_reachable }
import ./product { Days, Product, holders }
import ./search { TimesByDate }
import ./split

// Returns products that share no minute, and have each sample's times. In each month they only have
// times that one of its samples has.
pub fn products(samples: TimesByDate) -> List<Product> {
  by_minute = List.filled_by(
    minutes_per_day,
    minute => days_by_month(samples, Time(minute / 60, minute % 60)),
  )

  var found = List<Product>()
  for month in 1..13 {
    found.append(split.month_into_products(month, at => by_minute[at.since_midnight()][month]))
  }

  found
}

// Chooses the days of each month on which to fire at this time. Months that get the same days can
// share a line, so their needs are pooled wherever they can all be met.
fn days_by_month(samples: TimesByDate, at: Time) -> [Days; 13] {
  var by_month = needs_by_month(samples, at)

  // Two day fields can join months by coincidence, which would keep them out of a larger pool.
  for allows_both_fields in [false, true] {
    for month in 2..13 {
      for earlier in 1..month { pool(edit by_month, earlier, month, allows_both_fields) }
    }
  }

  arrays.map(by_month, needs => needs.days())
}

// Gives two months, and those already pooled with them, the same needs, if some days can meet
// those.
fn pool(
  edit by_month: [Needs; 13],
  one: MonthNumber,
  other: MonthNumber,
  allows_both_fields: Bool,
) {
  a = by_month[one]
  b = by_month[other]

  // A month with no runs gets no days, however harmless they'd be within the period.
  if a == b or not a.has_runs() or not b.has_runs() { return }

  pooled = a.union(b)
  days = pooled.days()
  uses_both_fields = not days.of_month.is_empty() and not days.of_week.is_empty()
  if not pooled.allows(days) or (uses_both_fields and not allows_both_fields) { return }

  by_month = arrays.map(by_month, needs => if needs == a or needs == b { pooled } else { needs })
}

fn needs_by_month(samples: TimesByDate, at: Time) -> [Needs; 13] {
  var by_month = [Needs {}; 13]
  for date, times in samples { by_month[date.month].add(date, is_run: times.has(at)) }

  by_month
}
