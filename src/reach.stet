// Whether the day fields can reach the runs in a period's samples, without any date that's skipped.

import ./calendar { CronDate, MonthNumber, Time }
import ./day_fields { DayFields }
import ./search { TimesByDate }
import ./times { Times }

pub spec fn has_run_in(samples: TimesByDate, month: Int, at: Time) -> Bool {
  any date, times in samples { date.month == month and times.has(at) }
}

pub spec fn can_be_fitted(samples: TimesByDate, fields: DayFields) -> Bool {
  are_reachable(samples)
    and (fields is :both_day_fields
      or every month: MonthNumber, at: Time { one_field_reaches(samples, month, at) })
}

// Says whether the same day field can reach all of a month's runs at this time.
pub spec fn one_field_reaches(samples: TimesByDate, month: Int, at: Time) -> Bool {
  (every date, times in samples {
    if date.month == month and times.has(at) { day_reaches(samples, date, at) }
  })
    or every date, times in samples {
      if date.month == month and times.has(at) { weekday_reaches(samples, date, at) }
    }
}

// Says whether one of the day fields can reach a run without bringing in a sample that lacks it.
pub spec fn is_reachable(samples: TimesByDate, date: CronDate, at: Time) -> Bool {
  day_reaches(samples, date, at) or weekday_reaches(samples, date, at)
}

pub spec fn day_reaches(samples: TimesByDate, date: CronDate, at: Time) -> Bool {
  every other, times in samples {
    if other.month == date.month and other.day == date.day { times.has(at) }
  }
}

pub spec fn weekday_reaches(samples: TimesByDate, date: CronDate, at: Time) -> Bool {
  every other, times in samples {
    if other.month == date.month and other.weekday == date.weekday { times.has(at) }
  }
}

pub spec fn are_reachable(samples: TimesByDate) -> Bool {
  every date, times in samples {
    every at: Time {
      if times.has(at) { is_reachable(samples, date, at) }
    }
  }
}

pub fn can_reach_month(samples: TimesByDate, month: MonthNumber) -> Bool {
  claim result == every date, times in samples {
    every at: Time {
      if date.month == month and times.has(at) { is_reachable(samples, date, at) }
    }
  }

  by_day = shared_times(samples, month, date => date.day)
  by_weekday = shared_times(samples, month, date => date.weekday)
  for date, times in samples {
    if date.month != month { continue }

    reachable = by_day[date.day].union(by_weekday[date.weekday])
    if times.difference(reachable).first() is not none { return false }
  }

  true
}

pub fn one_field_can_reach_month(samples: TimesByDate, month: MonthNumber) -> Bool {
  claim result == every at: Time { one_field_reaches(samples, month, at) }

  by_day = unreachable_times(samples, month, date => date.day)
  by_weekday = unreachable_times(samples, month, date => date.weekday)
  by_day.intersection(by_weekday).first() is none
}

type DayValue = Int where 0 <= it <= 31

// Returns the times at which a month has a run that one day field can't reach.
fn unreachable_times(
  samples: TimesByDate,
  month: MonthNumber,
  field: pure fn(CronDate) -> DayValue,
) -> Times {
  claim every at: Time {
    result.has(at) == any date, times in samples {
      date.month == month and times.has(at) and any other, its_times in samples {
        other.month == month and field(other) == field(date) and not its_times.has(at)
      }
    }
  }

  reachable = shared_times(samples, month, field)
  var unreachable = Times {}
  for date, times in samples {
    if date.month == month {
      unreachable = unreachable.union(times.difference(reachable[field(date)]))
    }
  }

  unreachable
}

// Returns the times that all of a month's samples have, for each value of one day field.
fn shared_times(
  samples: TimesByDate,
  month: MonthNumber,
  field: pure fn(CronDate) -> DayValue,
) -> [Times; 32] {
  claim every value: DayValue, at: Time {
    result[value].has(at) == every date, times in samples {
      if date.month == month and field(date) == value { times.has(at) }
    }
  }

  var common = [Times.whole_day(); 32]
  for date, times in samples {
    invariant every value: DayValue, at: Time {
      common[value].has(at) == every other, its_times in samples {
        if other.month == month and field(other) == value and not _rest.has(other) {
          its_times.has(at)
        }
      }
    }

    if date.month == month {
      common[field(date)] = common[field(date)].intersection(times)
    }
  }

  common
}
