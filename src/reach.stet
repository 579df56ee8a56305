// Whether the day fields can reach the runs in a period's samples, without any date that's skipped.

import ./calendar { CronDate, DayOfMonth, MonthNumber, Time, WeekdayNumber }
import ./day_fields { DayFields }
import ./search { TimesByDate }
import ./times { Times }

pub spec fn has_run_in(samples: TimesByDate, month: Int, at: Time) -> Bool {
  any date, times in samples { date.month == month and times.has(at) }
}

pub spec fn can_be_fitted(samples: TimesByDate, fields: DayFields) -> Bool {
  are_reachable(samples)
    and (fields is :both_day_fields
      or every month: MonthNumber, at: Time { one_field_reaches(samples, month, at) })
}

// Says whether the same day field can reach all of a month's runs at this time.
pub spec fn one_field_reaches(samples: TimesByDate, month: Int, at: Time) -> Bool {
  (every date, times in samples {
    if date.month == month and times.has(at) { day_reaches(samples, date, at) }
  })
    or every date, times in samples {
      if date.month == month and times.has(at) { weekday_reaches(samples, date, at) }
    }
}

// Says whether one of the day fields can reach a run without bringing in a sample that lacks it.
pub spec fn is_reachable(samples: TimesByDate, date: CronDate, at: Time) -> Bool {
  day_reaches(samples, date, at) or weekday_reaches(samples, date, at)
}

pub spec fn day_reaches(samples: TimesByDate, date: CronDate, at: Time) -> Bool {
  every other, times in samples {
    if other.month == date.month and other.day == date.day { times.has(at) }
  }
}

pub spec fn weekday_reaches(samples: TimesByDate, date: CronDate, at: Time) -> Bool {
  every other, times in samples {
    if other.month == date.month and other.weekday == date.weekday { times.has(at) }
  }
}

pub spec fn are_reachable(samples: TimesByDate) -> Bool {
  every date, times in samples {
    every at: Time {
      if times.has(at) { is_reachable(samples, date, at) }
    }
  }
}

// Says whether lines that keep to `fields` can reach all of a month's runs.
pub fn can_reach_month(samples: TimesByDate, month: MonthNumber, fields: DayFields) -> Bool {
  claim result == match fields {
    :both_day_fields => every date, times in samples {
      every at: Time {
        if date.month == month and times.has(at) { is_reachable(samples, date, at) }
      }
    }
    :one_day_field => every at: Time { one_field_reaches(samples, month, at) }
  }

  misses = misses_in(samples, month)
  unreachable = match fields {
    :both_day_fields => misses.by_both
    :one_day_field => misses.by_day.intersection(misses.by_weekday)
  }

  unreachable.first() is none
}

// The times at which some run can't be reached by its day of the month, some run can't by its
// weekday, and one and the same run can't by either.
data Misses { by_day: Times, by_weekday: Times, by_both: Times }

fn misses_in(samples: TimesByDate, month: MonthNumber) -> Misses {
  claim every at: Time {
    result.by_day.has(at) == any date, times in samples {
      date.month == month and times.has(at) and not day_reaches(samples, date, at)
    }
  }

  claim every at: Time {
    result.by_weekday.has(at) == any date, times in samples {
      date.month == month and times.has(at) and not weekday_reaches(samples, date, at)
    }
  }

  claim every at: Time {
    result.by_both.has(at) == any date, times in samples {
      date.month == month and times.has(at) and not is_reachable(samples, date, at)
    }
  }

  reached = shared_times(samples, month)
  var by_day = Times {}, by_weekday = Times {}, by_both = Times {}
  for date, times in samples {
    if date.month != month { continue }

    day_misses = times.difference(reached.by_day[date.day])
    weekday_misses = times.difference(reached.by_weekday[date.weekday])
    by_day = by_day.union(day_misses)
    by_weekday = by_weekday.union(weekday_misses)
    by_both = by_both.union(day_misses.intersection(weekday_misses))
  }

  Misses { by_day, by_weekday, by_both }
}

// The times that all of a month's samples have, for each day of the month and for each weekday.
data SharedTimes { by_day: [Times; 32], by_weekday: [Times; 7] }

fn shared_times(samples: TimesByDate, month: MonthNumber) -> SharedTimes {
  claim every day: DayOfMonth, at: Time {
    result.by_day[day].has(at) == every date, times in samples {
      if date.month == month and date.day == day { times.has(at) }
    }
  }

  claim every weekday: WeekdayNumber, at: Time {
    result.by_weekday[weekday].has(at) == every date, times in samples {
      if date.month == month and date.weekday == weekday { times.has(at) }
    }
  }

  var by_day = [Times.whole_day(); 32], by_weekday = [Times.whole_day(); 7]
  for date, times in samples {
    invariant every day: DayOfMonth, at: Time {
      by_day[day].has(at) == every other, its_times in samples {
        if other.month == month and other.day == day and not _rest.has(other) { its_times.has(at) }
      }
    }

    invariant every weekday: WeekdayNumber, at: Time {
      by_weekday[weekday].has(at) == every other, its_times in samples {
        if other.month == month and other.weekday == weekday and not _rest.has(other) {
          its_times.has(at)
        }
      }
    }

    if date.month != month { continue }

    by_day[date.day] = by_day[date.day].intersection(times)
    by_weekday[date.weekday] = by_weekday[date.weekday].intersection(times)
  }

  SharedTimes { by_day, by_weekday }
}
