// A set of the times in one day.

import ./calendar { Time }
import ./values { Values }

// It holds the minutes of each hour.
pub data Times { by_hour: [Values; 24] = [Values {}; 24] }

pub fn Times.matching(is_wanted: pure fn(Time) -> Bool) -> Times {
  var times = Times {}
  for hour in 0..24 {
    for minute in 0..60 {
      if is_wanted(Time(hour, minute)) {
        times.by_hour[hour] = times.by_hour[hour].union(Values.only(minute))
      }
    }
  }

  times
}

pub fn Times.has(self, at: Time) -> Bool { @by_hour[at.hour].has(at.minute) }
