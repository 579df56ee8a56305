// The lines that schedules get for a period, and how long they stay right.

import cronlines {
  DayFields, PeriodLines, Schedule, Time, WrongMinute, at, between, dates, dates_through, days,
  days_from_end, every, every_other_week, weekdays, workdays,
}
import ./examples { friday_the_13th, the_1st_and_mondays, twice_a_month_and_mondays }
import ./helpers { date, latest_last, lines_for, printed, texts_for }

// Lists each time that a line runs in the period.
fn runs(answer: PeriodLines) -> List<Text> {
  var found = List<Text>()
  for day in answer.first.through(answer.last) {
    for minute in 0..1440 {
      now = Time(minute / 60, minute % 60)
      for line in answer.lines {
        if line.fires_at(day, now) { found.push("{day} {now}") }
      }
    }
  }

  found
}

fn missed(day: Str, now: Time) -> WrongMinute {
  WrongMinute { date: date(day), at: now, mistake: :missed_run }
}

fn extra(day: Str, now: Time) -> WrongMinute {
  WrongMinute { date: date(day), at: now, mistake: :extra_run }
}

fn payroll() -> Schedule {
  at([Time(6)]).during(weekdays([:friday])).during(every_other_week(date("2027-01-04")))
}

fn workdays_except(holidays: [Str]) -> Schedule {
  at([Time(9)]).during(weekdays(workdays)).except(dates(holidays.map(text => date(text))))
}

test "payroll every other Friday gets lines for a little over a year" {
  answer = lines_for(payroll(), "2027-01-01", "2027-12-31")
  paid = runs(answer)
  expect paid.size == 26 and paid[0] == "2027-01-08 06:00" and paid[25] == "2027-12-24 06:00"
  expect answer.wrong_before == missed("2026-12-25", Time(6))
  expect answer.wrong_after == missed("2028-01-07", Time(6))
  expect latest_last(payroll(), "2027-01-01", "2028-12-31") == "2028-01-06"
  expect latest_last(payroll(), "2027-01-01", "2028-01-07") == "2028-01-06"
  expect runs(lines_for(payroll(), "2027-01-01", "2028-01-06")) == paid
}

test "alternate weeks also fire before their date, unless they're narrowed to a run" {
  fridays = at([Time(9)]).during(weekdays([:friday])).during(every_other_week(date("2027-03-01")))
  expect texts_for(fridays, "2027-01-01", "2027-03-31") == ["0 9 8,22 1 *", "0 9 5,19 2,3 *"]

  from_march = fridays.during(dates_through(date("2027-03-01"), date("9999-12-31")))
  answer = lines_for(from_march, "2027-01-01", "2027-03-31")
  expect printed(answer.lines) == ["0 9 5,19 3 *"]
  expect answer.wrong_before == extra("2026-03-19", Time(9))
  expect answer.wrong_after == missed("2027-04-02", Time(9))
}

test "the first Monday of the month gets its dates for a quarter, with either option" {
  schedule = at([Time(9)]).during(weekdays([:monday])).during(days([1, 2, 3, 4, 5, 6, 7]))
  answer = schedule.cron_lines_for(date("2027-01-01"), date("2027-03-31"), each(DayFields.all))
  expect printed(answer.lines) == ["0 9 4 1 *", "0 9 1 2,3 *"]
  expect answer.wrong_before == missed("2026-12-07", Time(9))
  expect answer.wrong_after == missed("2027-04-05", Time(9))
}

test "workdays apart from holidays get a few lines for a year" {
  schedule = workdays_except(["2027-01-01", "2027-03-26", "2027-12-24"])
  answer = lines_for(schedule, "2027-01-01", "2027-12-31")
  expect answer.lines.size <= 4 and runs(answer).size == 258
}

test "the last day of the month gets lines until a leap year" {
  schedule = at([Time(23)]).during(days_from_end([1]))
  fields: DayFields? = each(none, :one_day_field)
  answer = lines_for(schedule, "2025-01-01", "2027-12-31", fields)
  expect printed(answer.lines) == ["0 23 31 * *", "0 23 28 2 *", "0 23 30 4,6,9,11 *"]
  expect runs(answer).size == 36
  expect answer.wrong_after == extra("2028-02-28", Time(23))
  expect latest_last(schedule, "2025-01-01", "2028-12-31", fields) == "2028-02-27"
}

test "the last day of the month gets lines through 2100, which isn't a leap year" {
  schedule = at([Time(23)]).during(days_from_end([1]))
  answer = lines_for(schedule, "2097-01-01", "2103-12-31")
  expect printed(answer.lines) == ["0 23 31 * *", "0 23 28 2 *", "0 23 30 4,6,9,11 *"]
  expect answer.wrong_before == missed("2096-02-29", Time(23))
  expect answer.wrong_after == extra("2104-02-28", Time(23))
  expect latest_last(schedule, "2097-01-01", "2104-12-31") == "2104-02-27"
}

test "a single date gets one line, or none for a period that it isn't in" {
  schedule = at([Time(9)]).during(dates([date("2027-03-15")]))
  year = lines_for(schedule, "2027-01-01", "2027-12-31")
  expect printed(year.lines) == ["0 9 15 3 *"]
  expect year.wrong_before == extra("2026-03-15", Time(9))
  expect year.wrong_after == extra("2028-03-15", Time(9))
  expect year.comment()
    == "Before 2027-01-01 these lines last go wrong with an extra run at 2026-03-15 09:00, and "
      + "after 2027-12-31 they first go wrong with an extra run at 2028-03-15 09:00."

  april = lines_for(schedule, "2027-04-01", "2027-04-30")
  expect april.lines.is_empty()
  expect april.wrong_before == missed("2027-03-15", Time(9)) and april.wrong_after is none
  expect april.comment()
    == "Before 2027-04-01 these lines last go wrong with a missed run at 2027-03-15 09:00, and "
      + "after 2027-04-30 they never go wrong."
}

test "a change freeze can span New Year" {
  schedule = at([Time(2)]).except(dates_through(date("2027-12-20"), date("2028-01-03")))
  answer = lines_for(schedule, "2027-07-01", "2028-06-30")
  expect printed(answer.lines) == ["0 2 4-31 1 *", "0 2 * 2-11 *", "0 2 1-19 12 *"]
  expect runs(answer).size == 351 and runs(answer).has("2028-02-29 02:00")
  expect answer.wrong_before == missed("2027-01-03", Time(2))
  expect answer.wrong_after == missed("2028-12-20", Time(2))
}

test "a schedule that has lines for all time gets those, even for a period with no runs" {
  answer = lines_for(workdays_except(["2027-12-25"]), "2027-12-25", "2027-12-25")
  expect printed(answer.lines) == ["0 9 * * 1-5"]
  expect answer.wrong_before is none and answer.wrong_after is none
}

test "the comment on lines for all time says that they never go wrong" {
  expect lines_for(every(90m), "2027-01-01", "2027-12-31").comment()
    == "Before 2027-01-01 these lines never go wrong, and after 2027-12-31 they never go wrong."
}

test "an interval that drifts gets lines for a year" {
  fired = runs(lines_for(every(5h), "2027-01-01", "2027-12-31"))
  expect fired.size == 1752 and fired[0] == "2027-01-01 01:00"
}

test "where either day field would do, the shorter is used, and a date wins a tie" {
  schedule = workdays_except(["2026-12-25"])
  expect texts_for(schedule, "2027-03-01", "2027-03-31") == ["0 9 * 3 1-5"]
  expect texts_for(schedule, "2027-03-15", "2027-03-15") == ["0 9 15 3 *"]
}

test "a long period can need both day fields" {
  schedule =
    at([Time(9)]).during(weekdays([:monday]).plus(days([1]))).except(dates([date("2026-01-01")]))
  expect texts_for(schedule, "2026-01-02", "9999-12-31") == ["0 9 1 * 1"]
}

test "on a day with several wrong minutes, the one nearest the period is given" {
  odd_days = dates([date("2026-12-31"), date("2028-01-01")])
  schedule =
    between(Time(0), Time(9)).except(odd_days).plus(between(Time(8), Time(0)).during(odd_days))
  answer = lines_for(schedule, "2027-01-01", "2027-12-31")
  expect answer.wrong_before == missed("2026-12-31", Time(23, 59))
  expect answer.wrong_after == extra("2028-01-01", Time(0))
}

test "a wrong minute is found at either end of the calendar" {
  schedule = every(1m).except(dates([date("0000-01-01"), date("9999-12-31")]))
  answer = lines_for(schedule, "2027-01-01", "2027-12-31")
  expect answer.wrong_before == extra("0000-01-01", Time(23, 59))
  expect answer.wrong_after == extra("9999-12-31", Time(0))
  expect lines_for(schedule, "0000-01-01", "0000-12-31").wrong_before is none
  expect lines_for(schedule, "9999-01-01", "9999-12-31").wrong_after is none
  expect latest_last(schedule, "0000-01-02", "9999-12-31") == "9999-12-30"
}

test "months that the period only just reaches share the others' line" {
  answer = lines_for(workdays_except(["2026-12-25"]), "2027-03-31", "2027-06-01")
  expect printed(answer.lines) == ["0 9 * 3-6 1-5"]
}

test "a month with no runs is left out, even where the line would do no harm in the period" {
  // The period starts on a Saturday and ends on a Sunday.
  answer = lines_for(workdays_except(["2026-12-25"]), "2027-02-27", "2027-05-02")
  expect printed(answer.lines) == ["0 9 * 3,4 1-5"]
}

test "both day fields are used where that saves lines" {
  wanted = weekdays([:monday]).plus(days([1])).except(dates([date("2026-01-01")]))
  expect texts_for(at([Time(9)]).during(wanted), "2027-01-01", "2027-12-31") == ["0 9 1 * 1"]
}

test "a period gets the lines for all time if they each have one day field" {
  answer = lines_for(twice_a_month_and_mondays(), "2027-04-01", "2027-04-30", :one_day_field)
  expect printed(answer.lines) == ["0 6 1,15 * *", "0 7 * * 1"]
  expect answer.wrong_before is none and answer.wrong_after is none
}

test "with one day field, Friday the 13th gets a line for a year" {
  answer = lines_for(friday_the_13th(), "2027-01-01", "2027-12-31", :one_day_field)
  expect printed(answer.lines) == ["0 9 13 8 *"]
  expect answer.comment()
    == "Before 2027-01-01 these lines last go wrong with a missed run at 2026-11-13 09:00, and "
      + "after 2027-12-31 they first go wrong with an extra run at 2028-08-13 09:00."
}

test "with one day field, workdays list the days of just the months that have a holiday" {
  holidays = dates([date("2027-01-01"), date("2027-03-26"), date("2027-12-24")])
  schedule = at([Time(9)]).during(weekdays(workdays)).except(holidays)
  expect texts_for(schedule, "2027-01-01", "2027-12-31", :one_day_field) == [
    "0 9 4-8,11-15,18-22,25-29 1 *",
    "0 9 * 2,4-11 1-5",
    "0 9 1-5,8-12,15-19,22-25,29-31 3 *",
    "0 9 1-3,6-10,13-17,20-23,27-31 12 *",
  ]
}

test "a line for all time with both day fields gives way to tame ones, with their wrong minutes" {
  answer = lines_for(the_1st_and_mondays(), "2027-01-01", "2027-03-31", :one_day_field)
  expect printed(answer.lines) == ["0 9 1,4-25/7 1 *", "0 9 * 2,3 1"]
  expect answer.comment()
    == "Before 2027-01-01 these lines last go wrong with a missed run at 2026-12-28 09:00, and "
      + "after 2027-03-31 they first go wrong with a missed run at 2027-04-01 09:00."
}
