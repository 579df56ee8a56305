// A schedule in the only terms that cron has: the times for each month, day and weekday.

import ./calendar { CronDate, Time }
import ./rule { Rule }
import ./search { TimesByDate }
import ./times { Times }

// Each date has the times that the rule asks for on its example, which stands for all the real
// dates that look like it.
pub type Timetable { pub readonly by_date: TimesByDate }
  claim every date: CronDate { @by_date.has(date) }

pub fn Timetable.of(rule: Rule) -> Timetable {
  claim result.is_taken_from(rule)

  Timetable { by_date: Map.of(CronDate.all(), date => (date, rule.times_on(date.example()))) }
}

pub spec fn Timetable.is_taken_from(self, rule: Rule) -> Bool {
  every date: CronDate, at: Time { @on(date).has(at) == rule.wants(date.example(), at) }
}

pub fn Timetable.on(self, date: CronDate) -> Times {
  claim never panics

  @by_date.get(date) else panic("a timetable has every date")
}
