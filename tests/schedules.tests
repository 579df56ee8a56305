// The minutes that each kind of schedule asks for, and the input that it rejects.

import cronlines {
  InvalidDuration, ReversedDates, Time, at, between, dates, dates_through, days, every,
  every_between, months, repeating, weekdays, workdays, yearly,
}
import ./helpers { date }

test "a time from outside is checked" {
  expect Time.of(23, 59) == Time(23, 59)
  expect Time.of(24, 0) is none and Time.of(0, 60) is none and Time.of(-1, 0) is none
}

test "an interval has to be whole minutes" {
  given = each(0m, -5m, 30s, 90s, 1m + 1us)
  expect every(given) fails InvalidDuration { .. }
  expect every_between(given, Time(9), Time(17)) fails InvalidDuration { .. }
  expect repeating(given, 1h, Time(9), date("2027-01-07")) fails InvalidDuration { .. }
  expect repeating(1h, given, Time(9), date("2027-01-07")) fails InvalidDuration { .. }
}

test "an interval that isn't whole minutes is named in a sentence" {
  expect every(90s) fails error
    and "{error}" == "cron counts in whole minutes from one up, so it can't use 90s"
}

test "a run can't end before it starts" {
  reversed = ReversedDates { first: date("2027-03-02"), last: date("2027-03-01") }
  expect dates_through(reversed.first, reversed.last) fails error and error == reversed
  expect "{reversed}" == "the last date, 2027-03-01, is before the first, 2027-03-02"
}

test "a window has its start and not its end" {
  lunch = between(Time(12), Time(13))
  today = date("2027-01-07")
  expect lunch.fires_at(today, Time(12)) and lunch.fires_at(today, Time(12, 59))
  expect not lunch.fires_at(today, Time(11, 59)) and not lunch.fires_at(today, Time(13))
}

test "a window can run past midnight" {
  night = between(Time(22), Time(6))
  today = date("2027-01-07")
  expect night.fires_at(today, Time(22)) and night.fires_at(today, Time(5, 59))
  expect not night.fires_at(today, Time(21, 59)) and not night.fires_at(today, Time(6))
}

test "a window that ends where it starts is the whole day" (edge: Time, tried: Time) {
  expect between(edge, edge).fires_at(date("2027-01-07"), tried)
}

test "a weekday is that of the minute itself, even in a window that began the day before" {
  schedule = between(Time(22), Time(6)).during(weekdays([:friday]))
  expect schedule.fires_at(date("2027-01-08"), Time(1))
  expect not schedule.fires_at(date("2027-01-09"), Time(1))
}

test "a list of dates is those whole days, in any order and with any repeats" {
  schedule = dates([date("2028-04-14"), date("2027-03-26"), date("2028-04-14")])
  now = each(Time(0), Time(23, 59))
  fired = date("2026-01-01").through(date("2029-12-31")).filter(day => schedule.fires_at(day, now))
  expect fired == [date("2027-03-26"), date("2028-04-14")]
}

test "a run includes both its ends, which may be the same" {
  first = date("2027-12-20")
  last = date(each("2027-12-20", "2028-01-03"))
  schedule = dates_through(first, last)
  now = each(Time(0), Time(23, 59))
  fired = date("2026-01-01").through(date("2029-12-31")).filter(day => schedule.fires_at(day, now))
  expect fired == first.through(last)
}

test "schedules combine" {
  schedule = at([Time(9)])
    .during(weekdays(workdays).plus(days([2])))
    .except(months([:august]).plus(yearly(:january, 1)))

  expect schedule.fires_at(date("2027-01-07"), Time(9))
  expect schedule.fires_at(date("2027-01-02"), Time(9))  // This is a Saturday.
  expect not schedule.fires_at(date("2027-01-07"), Time(10))
  expect not schedule.fires_at(date("2027-01-03"), Time(9))
  expect not schedule.fires_at(date("2027-01-01"), Time(9))
  expect not schedule.fires_at(date("2027-08-02"), Time(9))
}
