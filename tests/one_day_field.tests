// The lines and refusals that schedules get with the option for one day field on a line.

import cronlines {
  DayFieldRefusal, PeriodRefusal, ReversedDates, Schedule, Time, at, dates, days, days_from_end,
  every, months, weekdays, workdays, yearly,
}
import ./helpers { date, latest_last, lines_for, printed, reason, texts, texts_for }

fn twice_a_month_and_mondays() -> Schedule {
  at([Time(6)]).during(days([1, 15])).plus(at([Time(7)]).during(weekdays([:monday])))
}

fn friday_the_13th() -> Schedule { at([Time(9)]).during(weekdays([:friday])).during(days([13])) }

fn the_1st_and_mondays() -> Schedule { at([Time(9)]).during(days([1]).plus(weekdays([:monday]))) }

test "lines for all time that each have one day field are kept" {
  expect texts(at([Time(9)]).during(weekdays(workdays)), :one_day_field) == ["0 9 * * 1-5"]
  expect texts(every(90m), :one_day_field) == ["0 */3 * * *", "30 1-22/3 * * *"]
  expect texts(twice_a_month_and_mondays(), :one_day_field) == ["0 6 1,15 * *", "0 7 * * 1"]
  expect texts(at([Time(9)]).during(yearly(:february, 30)), :one_day_field).is_empty()
}

test "one time of day can use each day field in a different month" {
  schedule = yearly(:may, 1).plus(weekdays([:monday]).during(months([:june])))
  expect texts(schedule, :one_day_field) == ["* * 1 5 *", "* * * 6 1"]
}

test "a day that the month doesn't have needs no day field" {
  schedule = days([31]).plus(weekdays([:monday]).during(months([:april])))
  expect texts(schedule, :one_day_field) == ["* * 31 * *", "* * * 4 1"]
}

test "Friday the 13th is refused for all time, with no word of a cron that accepts either field" {
  expect reason(friday_the_13th(), :one_day_field)
    == "a line may restrict only one day field, but this schedule needs both to match: it fires at "
      + "09:00 on Friday 2034-01-13, but not on Sunday 2030-01-13 or Friday 2027-01-01"
}

test "the 1st and also Mondays is refused for all time, since two lines would meet" {
  expect reason(the_1st_and_mondays(), :one_day_field)
    == "a line may restrict only one day field, but this schedule needs both, and a line for each "
      + "would fire twice when they meet: it fires at 09:00 on Monday 2034-01-02 but not on Sunday "
      + "2028-01-02, and on Sunday 2034-01-01 but not on Sunday 2028-01-02"
}

test "a refusal's dates are in a month that needs both day fields" {
  (listed, month) =
    each((days([31]), 5), (every(1m).except(days([31])), 5), (yearly(:february, 29), 2))
  schedule = listed.plus(weekdays([:monday])).during(months([:february, :april, :may]))
  expect texts(schedule, :one_day_field) fails DayFieldRefusal(refusal)
    and refusal.fires_on.month == month
}

test "a refusal that's about the year is the same as without the option" {
  schedule = each(every(5h), days_from_end([1]), dates([date("2027-03-15")]))
  expect reason(schedule, :one_day_field) == reason(schedule)
}

test "allowing both day fields is the same as giving no option" {
  expect the_1st_and_mondays().cron_lines_with(:both_day_fields)
    == the_1st_and_mondays().cron_lines()
  expect friday_the_13th().cron_lines_with(:both_day_fields) fails :needs_both_day_fields(_)
}

test "a period gets the lines for all time if they each have one day field" {
  answer = lines_for(twice_a_month_and_mondays(), "2027-04-01", "2027-04-30", :one_day_field)
  expect printed(answer.lines) == ["0 6 1,15 * *", "0 7 * * 1"]
  expect answer.wrong_before is none and answer.wrong_after is none
}

test "Friday the 13th gets a line for a year" {
  answer = lines_for(friday_the_13th(), "2027-01-01", "2027-12-31", :one_day_field)
  expect printed(answer.lines) == ["0 9 13 8 *"]
  expect answer.comment()
    == "Before 2027-01-01 these lines last go wrong with a missed run at 2026-11-13 09:00, and "
      + "after 2027-12-31 they first go wrong with an extra run at 2028-08-13 09:00."
}

test "the last day of the month gets lines until a leap year" {
  schedule = at([Time(23)]).during(days_from_end([1]))
  expect texts_for(schedule, "2025-01-01", "2027-12-31", :one_day_field)
    == ["0 23 31 * *", "0 23 28 2 *", "0 23 30 4,6,9,11 *"]
  expect latest_last(schedule, "2025-01-01", "2028-12-31", :one_day_field) == "2028-02-27"
}

test "a period can't end before it starts" {
  schedule = each(every(90m), friday_the_13th(), the_1st_and_mondays())
  expect lines_for(schedule, "2027-03-02", "2027-03-01", :one_day_field) fails ReversedDates(given)
    and given == ReversedDates { first: date("2027-03-02"), last: date("2027-03-01") }
}

test "workdays apart from holidays list the days of just the months that have one" {
  holidays = dates([date("2027-01-01"), date("2027-03-26"), date("2027-12-24")])
  schedule = at([Time(9)]).during(weekdays(workdays)).except(holidays)
  expect texts_for(schedule, "2027-01-01", "2027-12-31", :one_day_field) == [
    "0 9 4-8,11-15,18-22,25-29 1 *",
    "0 9 * 2,4-11 1-5",
    "0 9 1-5,8-12,15-19,22-25,29-31 3 *",
    "0 9 1-3,6-10,13-17,20-23,27-31 12 *",
  ]
}

test "a line for all time with both day fields gives way to tame ones, with their wrong minutes" {
  answer = lines_for(the_1st_and_mondays(), "2027-01-01", "2027-03-31", :one_day_field)
  expect printed(answer.lines) == ["0 9 1,4-25/7 1 *", "0 9 * 2,3 1"]
  expect answer.comment()
    == "Before 2027-01-01 these lines last go wrong with a missed run at 2026-12-28 09:00, and "
      + "after 2027-03-31 they first go wrong with a missed run at 2027-04-01 09:00."
}

// January 1 isn't a Monday until 2029, but a line for each would start the job twice then.
test "a period is refused if its lines would have to meet outside it" {
  expect latest_last(the_1st_and_mondays(), "2027-01-01", "2028-01-31", :one_day_field)
    == "2028-01-02"
  expect lines_for(
    the_1st_and_mondays(),
    "2027-01-01",
    "2028-01-02",
    :one_day_field,
  ).wrong_after?.date == date("2028-01-03")
}

test "a period that's refused either way gets the latest last date for one day field" {
  schedule = the_1st_and_mondays().except(dates([date("2040-01-01")]))
  expect schedule.cron_lines_for(date("2027-01-01"), date("2050-12-31")) fails PeriodRefusal(usual)
    and usual.latest_last == date("2039-12-31")
  expect latest_last(schedule, "2027-01-01", "2050-12-31", :one_day_field) == "2028-01-02"
}

test "a period's refusal only rules out lines with one day field that never start the job twice" {
  schedule = at([Time(9)]).during(weekdays([:monday]).plus(yearly(:january, 1)))
  expect lines_for(schedule, "2027-01-01", "2028-12-31", :one_day_field) fails PeriodRefusal(
    refusal
  )
    and "{refusal}"
      == "no cron lines with one day field are exact for the whole period without ever starting "
        + "the job twice: from 2027-01-01, the latest last date is 2028-01-02"

  usual = schedule.cron_lines_for(date("2027-01-01"), date("2028-12-31"))
  expect printed(usual.lines) == ["0 9 1 1 1", "0 9 * 2-12 1"]
}
