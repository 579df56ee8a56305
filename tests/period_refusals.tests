// Periods that get no lines, and what their users are told.

import cronlines {
  DayFields, PeriodRefusal, ReversedDates, Time, at, dates, days_from_end, every, weekdays, yearly,
}
import ./examples { friday_the_13th, the_1st_and_mondays }
import ./helpers { date, latest_last, lines_for, printed }

test "a period can't end before it starts" {
  schedule = each(every(90m), every(5h), friday_the_13th(), the_1st_and_mondays())
  fields: DayFields? = each(none, :one_day_field)
  expect lines_for(schedule, "2027-03-02", "2027-03-01", fields) fails ReversedDates(given)
    and given == ReversedDates { first: date("2027-03-02"), last: date("2027-03-01") }
}

test "a period's refusal gives its latest last date in a sentence" {
  schedule = at([Time(23)]).during(days_from_end([1]))
  expect lines_for(schedule, "2025-01-01", "2028-12-31") fails PeriodRefusal(refusal)
    and refusal == PeriodRefusal { first: date("2025-01-01"), latest_last: date("2028-02-27") }
    and "{refusal}"
      == "no cron lines are exact for the whole period: from 2025-01-01, the latest last date is "
        + "2028-02-27"
}

// January 1 isn't a Monday until 2029, but a line for each would start the job twice then.
test "with one day field, a period is refused if its lines would have to meet outside it" {
  expect latest_last(the_1st_and_mondays(), "2027-01-01", "2028-01-31", :one_day_field)
    == "2028-01-02"
  expect lines_for(
    the_1st_and_mondays(),
    "2027-01-01",
    "2028-01-02",
    :one_day_field,
  ).wrong_after?.date == date("2028-01-03")
}

test "a period that's refused either way gets the latest last date for one day field" {
  schedule = the_1st_and_mondays().except(dates([date("2040-01-01")]))
  expect schedule.cron_lines_for(date("2027-01-01"), date("2050-12-31")) fails PeriodRefusal(usual)
    and usual.latest_last == date("2039-12-31")
  expect latest_last(schedule, "2027-01-01", "2050-12-31", :one_day_field) == "2028-01-02"
}

test "a period's refusal only rules out lines with one day field that never start the job twice" {
  schedule = at([Time(9)]).during(weekdays([:monday]).plus(yearly(:january, 1)))
  expect lines_for(schedule, "2027-01-01", "2028-12-31", :one_day_field) fails PeriodRefusal(
    refusal
  )
    and "{refusal}"
      == "no cron lines with one day field are exact for the whole period without ever starting "
        + "the job twice: from 2027-01-01, the latest last date is 2028-01-02"

  usual = schedule.cron_lines_for(date("2027-01-01"), date("2028-12-31"))
  expect printed(usual.lines) == ["0 9 1 1 1", "0 9 * 2-12 1"]
}
