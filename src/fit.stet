// Fits products to the samples of a period.

import arrays
import ./calendar { CronDate, Time, minutes_per_day }
import ./needs { Needs }
import ./period { are_reachable }
import ./product { Days, Product, holders }
import ./search { TimesByDate }
import ./split

// Returns products that share no minute, and have each sample's times. In each month they only have
// times that one of its samples has.
pub fn products(samples: TimesByDate) -> List<Product> {
  by_minute = List.filled_by(
    minutes_per_day,
    minute => days_by_month(samples, Time(minute / 60, minute % 60)),
  )

  var found = List<Product>()
  for month in 1..13 {
    found.append(split.month_into_products(month, at => by_minute[at.since_midnight()][month]))
  }

  found
}

// Chooses the days of each month on which to fire at this time.
fn days_by_month(samples: TimesByDate, at: Time) -> [Days; 13] {
  arrays.map(needs_by_month(samples, at), needs => needs.days())
}

fn needs_by_month(samples: TimesByDate, at: Time) -> [Needs; 13] {
  var by_month = [Needs {}; 13]
  for date, times in samples { by_month[date.month].add(date, is_run: times.has(at)) }

  by_month
}
