// A window that comes round at a fixed interval, whatever the calendar says.

import time { Date }
import ./calendar { Time, minutes_per_day }
import ./times { Times }

// A number of minutes. The limit is that of the longest Duration.
pub type Span = Int where 1 <= it <= (1 << 60) / 60_000_000

// One of its windows starts at `from` on `date`, and the others come before and after that one.
pub data Cycle { date: Date, from: Time, length: Span, interval: Span }

pub spec fn Cycle.wants(self, date: Date, at: Time) -> Bool {
  (minute_number(date, at) - minute_number(@date, @from)).floor_mod(@interval) < @length
}

pub spec fn minute_number(date: Date, at: Time) -> Int {
  time.epoch_day(date) * 1440 + at.hour * 60 + at.minute
}

pub fn Cycle.covers(self, date: Date, at: Time) -> Bool {
  claim result == @wants(date, at)

  @phase(date, at) < @length
}

// Returns how many minutes ago the latest window started.
fn Cycle.phase(self, date: Date, at: Time) -> Int {
  days = date.day_number() - @date.day_number()
  (days * minutes_per_day + at.since_midnight() - @from.since_midnight()).floor_mod(@interval)
}

pub inline fn Cycle.times_on(self, date: Date) -> Times {
  claim every at: Time { result.has(at) == @wants(date, at) }

  var times = Times {}, start = -@phase(date, Time(0))
  while start < minutes_per_day {
    invariant (minute_number(date, Time(0)) + start - minute_number(@date, @from)).floor_mod(
      @interval
    ) == 0
    invariant every at: Time {
      if at.since_midnight() < start { times.has(at) == @wants(date, at) }
    }

    invariant every at: Time {
      if times.has(at) { @wants(date, at) }
    }

    decreases minutes_per_day - start

    times.add_range(start, start + @length)
    start += @interval
  }

  times
}

pub proof fn same_every_day(cycle: Cycle, date: Date, at: Time) {
  require minutes_per_day % cycle.interval == 0

  claim cycle.wants(date, at) == cycle.wants(cycle.date, at)

  intervals =
    (time.epoch_day(date) - time.epoch_day(cycle.date)) * (minutes_per_day / cycle.interval)
  offset = minute_number(cycle.date, at) - minute_number(cycle.date, cycle.from)
  whole_intervals_keep_the_phase(offset, intervals, cycle.interval)
}

pub proof fn whole_intervals_keep_the_phase(offset: Int, count: Int, interval: Int) {
  require interval > 0

  claim (offset + count * interval).floor_mod(interval) == offset.floor_mod(interval)
}
