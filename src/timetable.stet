// A schedule in the only terms that cron has: the times for each month, day and weekday.

import time { Date }
import ./calendar { CronDate, Time }
import ./rule { Rule }
import ./times { Times }

// The times that the rule asks for on one real date, which stands for all that look like it.
type Entry { example: Date, times: Times }

pub type Timetable { by_date: Map<CronDate, Entry> }
  claim every date: CronDate {
    @by_date.get(date) is some(entry) and CronDate.of(entry.example) == date
  }

pub fn Timetable.of(rule: Rule) -> Timetable {
  claim result.is_taken_from(rule)

  var by_date = Map<CronDate, Entry>()
  dates = CronDate.all()
  for index, date in dates {
    invariant every done in dates[..index] { by_date.has(done) }
    invariant every key, entry in by_date {
      CronDate.of(entry.example) == key
        and every at: Time { entry.times.has(at) == rule.wants(entry.example, at) }
    }

    example = date.example()
    by_date[date] = Entry { example, times: rule.times_on(example) }
  }

  Timetable { by_date }
}

pub spec fn Timetable.is_taken_from(self, rule: Rule) -> Bool {
  every date: CronDate, at: Time { @on(date).has(at) == rule.wants(@example(date), at) }
}

pub fn Timetable.on(self, date: CronDate) -> Times { @entry(date).times }

pub fn Timetable.example(self, date: CronDate) -> Date { @entry(date).example }

fn Timetable.entry(self, date: CronDate) -> read Entry {
  claim never panics

  @by_date.get(date) else panic("a timetable has every date")
}
