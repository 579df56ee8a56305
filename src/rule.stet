// What a schedule is made of, and the minutes that it asks for.

import time { Date }
import ./calendar { CronDate, Time }
import ./times { Times }
import ./values { Values }

pub type Rule =
  | daily(Times)
  | weekdays(Values)
  | days(Values)
  | months(Values)
  | either(Rule, Rule)
  | both(Rule, Rule)
  | without(Rule, Rule)

pub fn Rule.fires_at(self, date: Date, at: Time) -> Bool {
  match self {
    :daily(times) => times.has(at)
    :weekdays(listed) => listed.has(CronDate.of(date).weekday)
    :days(listed) => listed.has(date.day)
    :months(listed) => listed.has(date.month)
    :either(a, b) => a.fires_at(date, at) or b.fires_at(date, at)
    :both(a, b) => a.fires_at(date, at) and b.fires_at(date, at)
    :without(a, b) => a.fires_at(date, at) and not b.fires_at(date, at)
  }
}
