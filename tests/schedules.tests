// The minutes that each kind of schedule asks for.

import cronlines { Time, at, between, days, months, weekdays, workdays, yearly }
import ./helpers { date }

test "a time from outside is checked" {
  expect Time.of(23, 59) == Time(23, 59)
  expect Time.of(24, 0) is none and Time.of(0, 60) is none and Time.of(-1, 0) is none
}

test "a window has its start and not its end" {
  lunch = between(Time(12), Time(13))
  today = date("2027-01-07")
  expect lunch.fires_at(today, Time(12)) and lunch.fires_at(today, Time(12, 59))
  expect not lunch.fires_at(today, Time(11, 59)) and not lunch.fires_at(today, Time(13))
}

test "a window can run past midnight" {
  night = between(Time(22), Time(6))
  today = date("2027-01-07")
  expect night.fires_at(today, Time(22)) and night.fires_at(today, Time(5, 59))
  expect not night.fires_at(today, Time(21, 59)) and not night.fires_at(today, Time(6))
}

test "a window that ends where it starts is the whole day" (edge: Time, tried: Time) {
  expect between(edge, edge).fires_at(date("2027-01-07"), tried)
}

test "a weekday is that of the minute itself, even in a window that began the day before" {
  schedule = between(Time(22), Time(6)).during(weekdays([:friday]))
  expect schedule.fires_at(date("2027-01-08"), Time(1))
  expect not schedule.fires_at(date("2027-01-09"), Time(1))
}

test "schedules combine" {
  schedule = at([Time(9)])
    .during(weekdays(workdays).plus(days([2])))
    .except(months([:august]).plus(yearly(:january, 1)))

  expect schedule.fires_at(date("2027-01-07"), Time(9))
  expect schedule.fires_at(date("2027-01-02"), Time(9))  // This is a Saturday.
  expect not schedule.fires_at(date("2027-01-07"), Time(10))
  expect not schedule.fires_at(date("2027-01-03"), Time(9))
  expect not schedule.fires_at(date("2027-01-01"), Time(9))
  expect not schedule.fires_at(date("2027-08-02"), Time(9))
}
