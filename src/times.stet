// A set of the times in one day.

import ./calendar { Time, minutes_per_day }
import ./values { Values }

// It holds the minutes of each hour.
pub data Times { by_hour: [Values; 24] = [Values {}; 24] }

pub fn Times.whole_day() -> Times {
  claim every at: Time { result.has(at) }

  Times { by_hour: [Values.range(0, 59); 24] }
}

pub fn Times.matching(is_wanted: pure fn(Time) -> Bool) -> Times {
  claim every at: Time { result.has(at) == is_wanted(at) }

  var times = Times {}
  for hour in 0..24 {
    for minute in 0..60 {
      invariant every at: Time {
        times.has(at) == ((at.hour, at.minute) < (hour, minute) and is_wanted(at))
      }

      if is_wanted(Time(hour, minute)) {
        times.by_hour[hour] = times.by_hour[hour].union(Values.only(minute))
      }
    }
  }

  times
}

pub fn Times.has(self, at: Time) -> Bool { @by_hour[at.hour].has(at.minute) }

pub fn Times.count(self) -> Int {
  claim 0 <= result <= 24 * 64

  @by_hour.sum(minutes => minutes.count())
}

// Adds the times from `from` up to `until`, in minutes since midnight. Either may be on another
// day.
pub fn Times.add_range(edit self, from: Int, until: Int) {
  claim every at: Time {
    @has(at) == ((old self).has(at) or from <= at.since_midnight() < until)
  }

  first = max(from, 0)
  end = min(until, minutes_per_day)
  if first >= end { return }

  for hour in first / 60..end.ceil_div(60) {
    minutes = Values.range(max(first - hour * 60, 0), min(end - 1 - hour * 60, 59))
    @by_hour[hour] = @by_hour[hour].union(minutes)
  }
}

pub fn Times.union(self, other: Times) -> Times {
  claim every at: Time { result.has(at) == (@has(at) or other.has(at)) }

  var times = self
  for hour in 0..24 {
    times.by_hour[hour] = @by_hour[hour].union(other.by_hour[hour])
  }

  times
}

pub fn Times.intersection(self, other: Times) -> Times {
  claim every at: Time { result.has(at) == (@has(at) and other.has(at)) }

  var times = self
  for hour in 0..24 {
    times.by_hour[hour] = @by_hour[hour].intersection(other.by_hour[hour])
  }

  times
}

pub fn Times.difference(self, other: Times) -> Times {
  claim every at: Time { result.has(at) == (@has(at) and not other.has(at)) }

  var times = self
  for hour in 0..24 {
    times.by_hour[hour] = @by_hour[hour].difference(other.by_hour[hour])
  }

  times
}

// Returns the times that are in just one of the two sets.
pub fn Times.unshared(self, other: Times) -> Times {
  claim every at: Time { result.has(at) == (@has(at) != other.has(at)) }

  @difference(other).union(other.difference(self))
}

// Returns the earliest time in the set.
pub fn Times.first(self) -> Time? {
  claim if result is some(at) { @has(at) }
  claim every at: Time {
    if @has(at) {
      result is some(first) and first.since_midnight() <= at.since_midnight()
    }
  }

  if self == Times {} { return none }  // This is the usual case, and quicker than the loop.

  for hour, minutes in @by_hour {
    if minutes.first() is some(minute) and minute < 60 { return Time(hour, minute) }
  }

  none
}

// Returns the latest time in the set.
pub fn Times.last(self) -> Time? {
  claim if result is some(at) { @has(at) }
  claim every at: Time {
    if @has(at) {
      result is some(last) and last.since_midnight() >= at.since_midnight()
    }
  }

  for hour in reverse 0..24 {
    for minute in reverse 0..60 {
      if @has(Time(hour, minute)) { return Time(hour, minute) }
    }
  }

  none
}
