// A schedule in the only terms that cron has: the times for each month, day and weekday.

import ./calendar { CronDate }
import ./rule { Rule }
import ./times { Times }

pub type Timetable { by_date: Map<CronDate, Times> }
  claim every date: CronDate { @by_date.has(date) }

pub fn Timetable.of(rule: Rule) -> Timetable {
  Timetable { by_date: Map.of(CronDate.all(), date => (date, rule.times_on(date.example()))) }
}

pub fn Timetable.on(self, date: CronDate) -> Times {
  claim never panics

  @by_date.get(date) else panic("a timetable has every date")
}
