// The simplest kinds of schedule, which all the others are made from.

import time { Date, Year }
import ./calendar { CronDate, Time }
import ./cycle { Cycle }
import ./date_set { DateSet }
import ./times { Times }
import ./values { Values }

pub type Part =
  | daily(Frozen<Times>)  // Held directly, the times would make every part several times as large.
  | cycle(Cycle)
  | weekdays(Values)
  | days(Values)
  | days_from_end(Values)
  | months(Values)
  | dates(Frozen<DateSet>)
  | run(Date, Date)

// What a part means, for claims to use.
pub spec fn Part.wants(self, date: Date, at: Time) -> Bool {
  match self {
    :daily(times) => times.has(at)
    :cycle(cycle) => cycle.wants(date, at)
    :weekdays(listed) => listed.has(time.weekday_of(date) % 7)
    :days(listed) => listed.has(date.day)
    :days_from_end(listed) => listed.has(time.month_length(date.year, date.month) + 1 - date.day)
    :months(listed) => listed.has(date.month)
    :dates(listed) => listed.dates.has(date)
    :run(first, last) => first <= date <= last
  }
}

pub fn Part.fires_at(self, date: Date, at: Time) -> Bool {
  claim result == @wants(date, at)

  match self {
    :daily(times) => times.has(at)
    :cycle(cycle) => cycle.covers(date, at)
    :weekdays(listed) => listed.has(CronDate.of(date).weekday)
    :days(listed) => listed.has(date.day)
    :days_from_end(listed) => listed.has(day_from_end(date))
    :months(listed) => listed.has(date.month)
    :dates(listed) => listed.has(date)
    :run(first, last) => first <= date <= last
  }
}

// Returns all the times at which the part fires on one date. This and `Cycle.times_on` are inline
// because a search may call them for every date in the calendar.
pub inline fn Part.times_on(self, date: Date) -> Times {
  claim every at: Time { result.has(at) == @wants(date, at) }

  match self {
    :daily(times) => times
    :cycle(cycle) => cycle.times_on(date)
    :weekdays(listed) => whole_day_if(listed.has(CronDate.of(date).weekday))
    :days(listed) => whole_day_if(listed.has(date.day))
    :days_from_end(listed) => whole_day_if(listed.has(day_from_end(date)))
    :months(listed) => whole_day_if(listed.has(date.month))
    :dates(listed) => whole_day_if(listed.has(date))
    :run(first, last) => whole_day_if(first <= date <= last)
  }
}

// Says whether one of the dates that the part was made from is in this year.
pub spec fn Part.names_year(self, year: Int) -> Bool {
  match self {
    :dates(listed) => any date in listed.dates { date.year == year }
    :run(first, last) => year == first.year or year == last.year
    else => false
  }
}

pub fn Part.add_named_years(self, edit years: Set<Year>) {
  claim every year: Year {
    years.has(year) == ((old years).has(year) or @names_year(year))
  }

  match self {
    :dates(listed) => {
      for date in listed.dates { years.add(date.year) }
    }
    :run(first, last) => years.extend([first.year, last.year])
    else => {}
  }
}

fn day_from_end(date: Date) -> Int { time.days_in_month(date.year, date.month) - date.day + 1 }

fn whole_day_if(is_wanted: Bool) -> Times {
  if is_wanted { Times.whole_day() } else { Times {} }
}
