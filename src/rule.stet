// What a schedule is made of, and the minutes that it asks for.

import time { Date }
import ./calendar { CronDate, Time }
import ./cycle { Cycle, Span }
import ./times { Times }
import ./values { Values }

pub type Rule =
  | daily(Times)
  | cycle(Cycle)
  | weekdays(Values)
  | days(Values)
  | days_from_end(Values)
  | months(Values)
  | either(Rule, Rule)
  | both(Rule, Rule)
  | without(Rule, Rule)

// What a rule means, for claims to use.
pub spec fn Rule.wants(self, date: Date, at: Time) -> Bool {
  match self {
    :daily(times) => times.has(at)
    :cycle(cycle) => cycle.wants(date, at)
    :weekdays(listed) => listed.has(time.weekday_of(date) % 7)
    :days(listed) => listed.has(date.day)
    :days_from_end(listed) => listed.has(time.month_length(date.year, date.month) + 1 - date.day)
    :months(listed) => listed.has(date.month)
    :either(a, b) => a.wants(date, at) or b.wants(date, at)
    :both(a, b) => a.wants(date, at) and b.wants(date, at)
    :without(a, b) => a.wants(date, at) and not b.wants(date, at)
  }
}

pub fn Rule.fires_at(self, date: Date, at: Time) -> Bool {
  claim result == @wants(date, at)

  match self {
    :daily(times) => times.has(at)
    :cycle(cycle) => cycle.covers(date, at)
    :weekdays(listed) => listed.has(CronDate.of(date).weekday)
    :days(listed) => listed.has(date.day)
    :days_from_end(listed) => listed.has(day_from_end(date))
    :months(listed) => listed.has(date.month)
    :either(a, b) => a.fires_at(date, at) or b.fires_at(date, at)
    :both(a, b) => a.fires_at(date, at) and b.fires_at(date, at)
    :without(a, b) => a.fires_at(date, at) and not b.fires_at(date, at)
  }
}

// Returns all the times at which the rule fires on one date.
pub fn Rule.times_on(self, date: Date) -> Times {
  claim every at: Time { result.has(at) == @wants(date, at) }

  match self {
    :daily(times) => times
    :cycle(cycle) => cycle.times_on(date)
    :weekdays(listed) => whole_day_if(listed.has(CronDate.of(date).weekday))
    :days(listed) => whole_day_if(listed.has(date.day))
    :days_from_end(listed) => whole_day_if(listed.has(day_from_end(date)))
    :months(listed) => whole_day_if(listed.has(date.month))
    :either(a, b) => a.times_on(date).union(b.times_on(date))
    :both(a, b) => a.times_on(date).intersection(b.times_on(date))
    :without(a, b) => a.times_on(date).difference(b.times_on(date))
  }
}

fn day_from_end(date: Date) -> Int { time.days_in_month(date.year, date.month) - date.day + 1 }

fn whole_day_if(is_wanted: Bool) -> Times {
  if is_wanted { Times.whole_day() } else { Times {} }
}

// Says whether any of the rule's cycles has this interval.
pub spec fn Rule.has_interval(self, interval: Int) -> Bool {
  match self {
    :cycle(cycle) => cycle.interval == interval
    :either(a, b) | :both(a, b) | :without(a, b) =>
      a.has_interval(interval) or b.has_interval(interval)
    :daily(_) | :weekdays(_) | :days(_) | :days_from_end(_) | :months(_) => false
  }
}

// Adds the interval of each of the rule's cycles.
pub fn Rule.add_intervals(self, edit intervals: Set<Span>) {
  claim every each: Span {
    intervals.has(each) == ((old intervals).has(each) or @has_interval(each))
  }

  match self {
    :cycle(cycle) => intervals.add(cycle.interval)
    :either(a, b) | :both(a, b) | :without(a, b) => {
      a.add_intervals(edit intervals)
      b.add_intervals(edit intervals)
    }
    :daily(_) | :weekdays(_) | :days(_) | :days_from_end(_) | :months(_) => {}
  }
}
