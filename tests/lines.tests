// The exact lines that some schedules give.

import cronlines { Time, at, between, days, months, weekdays, workdays, yearly }
import ./helpers { texts }

test "a yearly date is one line" {
  expect texts(at([Time(7, 30)]).during(yearly(:december, 25))) == ["30 7 25 12 *"]
  expect texts(at([Time(0)]).during(yearly(:february, 29))) == ["0 0 29 2 *"]
}

test "a day of the month or a weekday is one line, so that it fires once when they meet" {
  schedule = at([Time(9)]).during(days([1]).plus(weekdays([:monday]))).during(months([:may]))
  expect texts(schedule) == ["0 9 1 5 1"]
}

test "a schedule that never fires has no lines" {
  expect texts(at([])).is_empty()
  expect texts(weekdays([])).is_empty()
  expect texts(yearly(:february, 30)).is_empty()
  expect texts(weekdays(workdays).except(between(Time(0), Time(0)))).is_empty()
}
