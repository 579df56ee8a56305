// The exact lines that schedules get for all time.

import cronlines {
  Time, at, between, dates, dates_through, days, days_from_end, every, every_between,
  every_other_week, months, repeating, weekdays, weekly_between, workdays, yearly,
}
import time { Date }
import zone
import ./examples { friday_the_13th, the_1st_and_mondays, twice_a_month_and_mondays }
import ./helpers { date, texts }

test "a yearly date is one line" {
  expect texts(at([Time(7, 30)]).during(yearly(:december, 25))) == ["30 7 25 12 *"]
  expect texts(at([Time(0)]).during(yearly(:february, 29))) == ["0 0 29 2 *"]
}

test "a day of the month or a weekday is one line, so that it fires once when they meet" {
  schedule = at([Time(9)]).during(days([1]).plus(weekdays([:monday]))).during(months([:may]))
  expect texts(schedule) == ["0 9 1 5 1"]
}

test "a schedule that never fires has no lines" {
  expect texts(at([])).is_empty()
  expect texts(weekdays([])).is_empty()
  expect texts(yearly(:february, 30)).is_empty()
  expect texts(weekdays(workdays).except(between(Time(0), Time(0)))).is_empty()
}

test "an empty list of dates never fires" { expect texts(dates([])).is_empty() }

test "times that share their minutes or their hours share a line" {
  expect texts(at([Time(9), Time(17)])) == ["0 9,17 * * *"]
  expect texts(at([Time(9), Time(9, 30)])) == ["*/30 9 * * *"]
  expect texts(at([Time(17, 30), Time(9)])) == ["0 9 * * *", "30 17 * * *"]
}

test "lines come in order of their hours, and then their minutes, whatever their dates" {
  january = at([Time(9, 30), Time(17, 5)]).during(yearly(:january, 1))
  june = at([Time(9, 15)]).during(months([:june])).during(weekdays([:sunday]))
  december = at([Time(8, 45), Time(9)]).during(yearly(:december, 25))
  expect texts(january.plus(june).plus(december))
    == ["45 8 25 12 *", "0 9 25 12 *", "15 9 * 6 0", "30 9 1 1 *", "5 17 1 1 *"]
}

test "a window is split where it cuts an hour" {
  expect texts(between(Time(0), Time(0))) == ["* * * * *"]
  expect texts(between(Time(22), Time(6))) == ["* 0-5,22,23 * * *"]
  expect texts(between(Time(8, 45), Time(17, 15)).during(weekdays(workdays)))
    == ["45-59 8 * * 1-5", "* 9-16 * * 1-5", "0-14 17 * * 1-5"]
}

test "a holiday is left out of a daily schedule" {
  expect texts(at([Time(9)]).except(yearly(:december, 25)))
    == ["0 9 * 1-11 *", "0 9 1-24,26-31 12 *"]
}

test "short months need no lines of their own" {
  nine = at([Time(9)])
  expect texts(nine.during(days([31]))) == ["0 9 31 * *"]
  expect texts(nine.during(days([15, 30, 31]))) == ["0 9 15,30,31 * *"]
  expect texts(nine.except(days([31]))) == ["0 9 1-30 * *"]
  expect texts(nine.except(days([30, 31]).except(weekdays([:monday])))) == ["0 9 1-29 * 1"]
}

test "both day fields are used only where both are needed" {
  weekends = weekdays([:saturday, :sunday])
  expect texts(weekends.plus(days([1, 15]))) == ["* * 1,15 * 0,6"]
  expect texts(weekends.plus(days([1, 15])).plus(weekdays(workdays))) == ["* * * * *"]
}

test "a clash that the rest of the schedule covers isn't refused" {
  fridays = weekdays([:friday])
  expect texts(fridays.during(days([13])).plus(fridays)) == ["* * * * 5"]
}

test "every ninety minutes takes two lines" {
  expect texts(every(90m)) == ["0 */3 * * *", "30 1-22/3 * * *"]
  expect texts(every(90m, through: Time(9, 15))) == ["15 */3 * * *", "45 1-22/3 * * *"]
}

// This is the warning that README.md gives.
test "two lines can start the job at once when the clock goes forward" {
  new_york = zone.parse_posix("EST5EDT,M3.2.0,M11.1.0") else panic("not a zone")
  jump = date("2027-03-14").start_of_day() + 7h  // The clock there goes from 02:00 to 03:00.
  crons = texts(every(45m)).map(line => zone.parse_cron(line))
  expect crons.count(cron => cron.next(new_york, jump - 1m) == jump) == 2
}

test "an interval that divides an hour or a day takes one line" {
  expect texts(every(1m)) == ["* * * * *"]
  expect texts(every(15m)) == ["*/15 * * * *"]
  expect texts(every(6h, through: Time(1, 5))) == ["5 1-19/6 * * *"]
}

test "an interval that only divides a week uses the weekday" {
  expect texts(every(168h)) == ["0 0 * * 1"]
  expect texts(every(56h)) == ["0 0 * * 1", "0 8 * * 3", "0 16 * * 5"]
}

test "a drifting interval isn't refused if the rest of the schedule hides it" {
  expect texts(every(5h).plus(every(1h))) == ["0 * * * *"]
  expect texts(every(48h).plus(every(48h, on: date("2024-01-02")))) == ["0 0 * * *"]
}

test "an interval in a window starts again each day" {
  expect texts(every_between(25m, Time(9), Time(11))) == ["0,25,50 9 * * *", "15,40 10 * * *"]
  expect texts(every_between(90m, Time(23), Time(5))) == ["30 0,3 * * *", "0 2,23 * * *"]
}

test "a window can span the weekend" {
  weekend = weekly_between(:friday, Time(18), :monday, Time(6))
  expect texts(every(1h).during(weekend))
    == ["0 0-5 * * 0,1,6", "0 6-17 * * 0,6", "0 18-23 * * 0,5,6"]
  expect texts(weekly_between(:sunday, Time(9), :sunday, Time(9))) == ["* * * * *"]
}

test "a night window on workdays keeps to their calendar days, and a weekly window doesn't" {
  expect texts(every_between(1h, Time(22), Time(6)).during(weekdays(workdays)))
    == ["0 0-5,22,23 * * 1-5"]
  expect texts(every(1h).during(weekly_between(:friday, Time(22), :saturday, Time(6))))
    == ["0 0-5 * * 6", "0 22,23 * * 5"]
}

test "a repeating window is expressed when it keeps to the week" {
  expect texts(repeating(10m, 30m, Time(0, 25), date("2027-01-07"))) == ["0-4,25-34,55-59 * * * *"]
  expect texts(repeating(96h, 168h, Time(0), date("2027-01-07"))) == ["* * * * 0,4-6"]
  expect texts(repeating(6h, 5h, Time(0), date("2027-01-07"))) == ["* * * * *"]
}

test "both alternate weeks together are every week" {
  schedule = every_other_week(date("2027-01-04")).plus(every_other_week(date("2027-01-11")))
  expect texts(schedule) == ["* * * * *"]
}

test "the last day of the month is expressed if February is settled" {
  last = at([Time(23)]).during(days_from_end([1]))
  expect texts(last.except(months([:february]))) == ["0 23 31 * *", "0 23 30 4,6,9,11 *"]
  expect texts(days_from_end([1]).plus(days([28])).during(months([:february]))) == ["* * 28,29 2 *"]
}

test "a count from the month's end is expressed if February is always too short for it" {
  nine = at([Time(9)])
  expect texts(nine.during(days_from_end([30]))) == ["0 9 2 1-7/2,8-12/2 *", "0 9 1 4,6,9,11 *"]
  expect nine.during(days_from_end([29])).cron_lines() fails :depends_on_leap_year(_)
}

test "dates that change nothing cause no refusal" {
  mornings = at([Time(9)]).during(weekdays(workdays))
  expect texts(mornings.except(dates([date("2027-12-25")]))) == ["0 9 * * 1-5"]
  expect texts(mornings.during(dates_through(date("0000-01-01"), date("9999-12-31"))))
    == ["0 9 * * 1-5"]

  freeze = dates_through(date("2027-12-20"), date("2028-01-03"))
  expect texts(mornings.except(freeze).plus(mornings.during(freeze))) == ["0 9 * * 1-5"]
}

test "a date that's listed in every year needs no year field" {
  set_time_limit(120s)

  listed = List.filled_by(10_000, year => Date { year, month: 12, day: 25 })
  expect texts(dates(listed)) == ["* * 25 12 *"]
}

test "times are grouped by minute when that takes fewer lines than by hour" {
  schedule = at([Time(8), Time(9), Time(9, 30), Time(10, 30)])
  expect texts(schedule) == ["0 8,9 * * *", "30 9,10 * * *"]
}

test "times are grouped by weekday when that takes fewer lines than by time" {
  mondays = between(Time(9), Time(12)).during(weekdays([:monday]))
  tuesdays = between(Time(10), Time(13)).during(weekdays([:tuesday]))
  expect texts(mondays.plus(tuesdays)) == ["* 9-11 * * 1", "* 10-12 * * 2"]
}

test "times are grouped by month when that takes fewer lines than by day" {
  schedule = days([1, 2]).during(months([:may])).plus(days([2, 3]).during(months([:june])))
  expect texts(schedule) == ["* * 1,2 5 *", "* * 2,3 6 *"]
}

test "lines for all time that each have one day field are kept" {
  expect texts(at([Time(9)]).during(weekdays(workdays)), :one_day_field) == ["0 9 * * 1-5"]
  expect texts(every(90m), :one_day_field) == ["0 */3 * * *", "30 1-22/3 * * *"]
  expect texts(twice_a_month_and_mondays(), :one_day_field) == ["0 6 1,15 * *", "0 7 * * 1"]
  expect texts(at([Time(9)]).during(yearly(:february, 30)), :one_day_field).is_empty()
}

test "with one day field, one time of day can use each day field in a different month" {
  schedule = yearly(:may, 1).plus(weekdays([:monday]).during(months([:june])))
  expect texts(schedule, :one_day_field) == ["* * 1 5 *", "* * * 6 1"]
}

test "with one day field, a day that the month doesn't have needs no day field" {
  schedule = days([31]).plus(weekdays([:monday]).during(months([:april])))
  expect texts(schedule, :one_day_field) == ["* * 31 * *", "* * * 4 1"]
}

test "allowing both day fields is the same as giving no option" {
  expect the_1st_and_mondays().cron_lines_with(:both_day_fields)
    == the_1st_and_mondays().cron_lines()
  expect friday_the_13th().cron_lines_with(:both_day_fields) fails :needs_both_day_fields(_)
}
