// Schedules that are far larger than a person would write.

import cronlines { Month, Time, at, between, dates, every, weekdays, workdays, yearly }
import random
import ./helpers { date, printed, texts }

test "a schedule with different random times on every date is expressed" {
  set_time_limit(120s)

  var rng = random.new(1), schedule = at([])
  for month in Month.all {
    for day in 1..=31 {
      times = List.filled_by(200, _ => Time(rng.below(24), rng.below(60)))
      schedule = schedule.plus(at(times).during(yearly(month, day)))
    }
  }

  // Each date needs at most a line for each hour.
  expect 0 < schedule.cron_lines().size <= 366 * 24
}

test "hidden intervals that make every year different are followed to the end" {
  set_time_limit(120s)

  schedule = every(1h).plus(every(10_007h)).plus(every(10_009h))
  expect texts(schedule) == ["0 * * * *"]
}

test "a schedule that's used twice in each of 20 changes is expressed" {
  mornings = between(Time(9), Time(12))
  var schedule = every(1h)
  for day in 1..=20 {
    holiday = yearly(:december, day)
    schedule = schedule.except(holiday).plus(schedule.during(holiday).during(mornings))
  }

  expect texts(schedule) == ["0 * * 1-11 *", "0 0-8,12-23 21-31 12 *", "0 9-11 * 12 *"]
}

test "thirty holidays that are all past leave one line, which never goes wrong again" {
  holidays = date("2026-12-01").through(date("2026-12-30"))
  schedule = at([Time(9)]).during(weekdays(workdays)).except(dates(holidays))
  answer = schedule.cron_lines_for(date("2027-01-01"), date(each("2027-12-31", "9999-12-31")))
  expect printed(answer.lines) == ["0 9 * * 1-5"]
  expect answer.wrong_before?.date == date("2026-12-30") and answer.wrong_after is none
}

test "an interval that has different times on nearly every date gets lines for a year" {
  set_time_limit(120s)

  answer = every(97m).cron_lines_for(date("2027-01-01"), date("2027-12-31"))
  expect 0 < answer.lines.size <= (365 * 1440).ceil_div(97)
  expect answer.wrong_after?.date == date("2028-01-01")
}
