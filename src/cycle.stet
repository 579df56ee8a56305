// A window that comes round at a fixed interval, whatever the calendar says.

import time { Date }
import ./calendar { Time, minutes_per_day }
import ./times { Times }

// A number of minutes. The limit is above the longest Duration.
pub type Span = Int where 1 <= it <= 1 << 35

// One of its windows starts at `from` on `date`, and the others come before and after that one.
pub data Cycle { date: Date, from: Time, length: Span, interval: Span }

pub fn Cycle.covers(self, date: Date, at: Time) -> Bool { @phase(date, at) < @length }

// Returns how many minutes ago the latest window started.
fn Cycle.phase(self, date: Date, at: Time) -> Int {
  days = date.day_number() - @date.day_number()
  (days * minutes_per_day + at.since_midnight() - @from.since_midnight()).floor_mod(@interval)
}

pub fn Cycle.times_on(self, date: Date) -> Times {
  var times = Times {}, start = -@phase(date, Time(0))
  while start < minutes_per_day {
    decreases minutes_per_day - start

    times.add_range(start, start + @length)
    start += @interval
  }

  times
}
