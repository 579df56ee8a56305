// Schedules that name calendar dates, and what they get for all time.

import cronlines { ReversedDates, Time, at, dates, dates_through, weekdays, workdays }
import time { Date }
import ./helpers { date, reason, texts }

test "a list of dates is those whole days, in any order and with any repeats" {
  schedule = dates([date("2028-04-14"), date("2027-03-26"), date("2028-04-14")])
  now = each(Time(0), Time(23, 59))
  fired = date("2026-01-01").through(date("2029-12-31")).filter(day => schedule.fires_at(day, now))
  expect fired == [date("2027-03-26"), date("2028-04-14")]
}

test "an empty list of dates never fires" { expect texts(dates([])).is_empty() }

test "a run includes both its ends, which may be the same" {
  first = date("2027-12-20")
  last = date(each("2027-12-20", "2028-01-03"))
  schedule = dates_through(first, last)
  now = each(Time(0), Time(23, 59))
  fired = date("2026-01-01").through(date("2029-12-31")).filter(day => schedule.fires_at(day, now))
  expect fired == first.through(last)
}

test "a run can't end before it starts" {
  reversed = ReversedDates { first: date("2027-03-02"), last: date("2027-03-01") }
  expect dates_through(reversed.first, reversed.last) fails error and error == reversed
  expect "{reversed}" == "the last date, 2027-03-01, is before the first, 2027-03-02"
}

test "a single date is refused, since cron has no year field" {
  expect reason(at([Time(9)]).during(dates([date("2027-03-15")])))
    == "cron has no year field: the schedule fires at 09:00 on Monday 2027-03-15 but not on Monday "
      + "2032-03-15, and cron can't tell those dates apart"
}

test "workdays apart from one year's holidays are refused" {
  holidays = dates([date("2027-01-01"), date("2027-03-26"), date("2027-12-24")])
  schedule = at([Time(9)]).during(weekdays(workdays)).except(holidays)
  expect schedule.cron_lines() fails :no_year_field(_)
}

test "a date is refused however far off it is" {
  far = date(each("0000-01-01", "5000-06-15", "9999-12-31"))
  expect dates([far]).cron_lines() fails :no_year_field(_)
  expect at([Time(9)]).except(dates_through(far, far)).cron_lines() fails :no_year_field(_)
}

test "a run of whole years is refused, though each of its years is the same throughout" {
  (first, last) = each(("0000-01-01", "9998-12-31"), ("0001-01-01", "9999-12-31"))
  expect dates_through(date(first), date(last)).cron_lines() fails :no_year_field(_)
}

test "dates that change nothing cause no refusal" {
  mornings = at([Time(9)]).during(weekdays(workdays))
  expect texts(mornings.except(dates([date("2027-12-25")]))) == ["0 9 * * 1-5"]
  expect texts(mornings.during(dates_through(date("0000-01-01"), date("9999-12-31"))))
    == ["0 9 * * 1-5"]

  freeze = dates_through(date("2027-12-20"), date("2028-01-03"))
  expect texts(mornings.except(freeze).plus(mornings.during(freeze))) == ["0 9 * * 1-5"]
}

test "a date that's listed in every year needs no year field" {
  set_time_limit(120s)

  listed = List.filled_by(10_000, year => Date { year, month: 12, day: 25 })
  expect texts(dates(listed)) == ["* * 25 12 *"]
}
