// Schedules that cron can't express, and what their users are told.

import cronlines {
  DayFieldRefusal, Time, at, dates, dates_through, days, days_from_end, every, every_other_week,
  months, repeating, weekdays, workdays, yearly,
}
import ./examples { friday_the_13th, the_1st_and_mondays }
import ./helpers { date, reason, texts }

test "Friday the 13th is refused" {
  expect reason(friday_the_13th())
    == "cron accepts either day field when both are restricted, but this schedule needs both to "
      + "match: it fires at 09:00 on Friday 2034-01-13, but not on Sunday 2030-01-13 or Friday "
      + "2027-01-01"
}

test "the first Monday of the month is refused" {
  schedule = weekdays([:monday]).during(days([1, 2, 3, 4, 5, 6, 7]))
  expect schedule.cron_lines() fails :needs_both_day_fields(_)
}

test "workdays apart from a holiday are refused" {
  schedule = at([Time(9)]).during(weekdays(workdays)).except(yearly(:december, 25))
  expect schedule.cron_lines() fails :needs_both_day_fields(_)
}

test "an interval that doesn't divide a week is refused" {
  expect reason(every(5h))
    == "an interval of 5 hours doesn't divide a week evenly, so it drifts through the calendar: "
      + "the schedule fires at 00:00 on Monday 2024-01-01 but not on Monday 2029-01-01, and cron can't "
      + "tell those dates apart"

  interval = each(11m, 25m, 100m, 48h, 72h, 336h)
  expect every(interval).cron_lines() fails :interval_drifts(_, _)
}

test "every other week is refused" {
  mondays = at([Time(9)]).during(weekdays([:monday]))
  expect reason(mondays.during(every_other_week(date("2027-01-04"))))
    == "an interval of 14 days doesn't divide a week evenly, so it drifts through the calendar: "
      + "the schedule fires at 09:00 on Monday 2029-01-01 but not on Monday 2024-01-01, and cron "
      + "can't tell those dates apart"
}

test "the last day of every month is refused" {
  expect reason(at([Time(23)]).during(days_from_end([1])))
    == "the end of February moves in leap years: the schedule fires at 23:00 on Wednesday "
      + "2029-02-28 but not on Wednesday 2024-02-28, and cron can't tell those dates apart"
}

test "a repeating window is refused for its interval, and not for its length" {
  four_days_in_eight = repeating(96h, 192h, Time(6), date("2027-01-07"))
  expect reason(four_days_in_eight).starts_with("an interval of 8 days")
}

test "the longest interval is named exactly" {
  longest = 1m * 19_215_358_410
  expect reason(every(longest)).starts_with("an interval of 19,215,358,410 minutes")
}

test "a single stray minute is refused, however far off it is" {
  only_once = 24h * 366 * 20_000
  schedule = every(1h).plus(every(only_once, Time(23, 59), date(each("0000-01-01", "9999-12-31"))))
  expect schedule.cron_lines() fails :interval_drifts(_, _)
}

test "a single date is refused, since cron has no year field" {
  expect reason(at([Time(9)]).during(dates([date("2027-03-15")])))
    == "cron has no year field: the schedule fires at 09:00 on Monday 2027-03-15 but not on Monday "
      + "2032-03-15, and cron can't tell those dates apart"
}

test "workdays apart from one year's holidays are refused" {
  holidays = dates([date("2027-01-01"), date("2027-03-26"), date("2027-12-24")])
  schedule = at([Time(9)]).during(weekdays(workdays)).except(holidays)
  expect schedule.cron_lines() fails :no_year_field(_)
}

test "a date is refused however far off it is" {
  far = date(each("0000-01-01", "5000-06-15", "9999-12-31"))
  expect dates([far]).cron_lines() fails :no_year_field(_)
  expect at([Time(9)]).except(dates_through(far, far)).cron_lines() fails :no_year_field(_)
}

test "a run of whole years is refused, though each of its years is the same throughout" {
  (first, last) = each(("0000-01-01", "9998-12-31"), ("0001-01-01", "9999-12-31"))
  expect dates_through(date(first), date(last)).cron_lines() fails :no_year_field(_)
}

test "with one day field, Friday the 13th is refused, with no word of accepting either field" {
  expect reason(friday_the_13th(), :one_day_field)
    == "a line may restrict only one day field, but this schedule needs both to match: it fires at "
      + "09:00 on Friday 2034-01-13, but not on Sunday 2030-01-13 or Friday 2027-01-01"
}

test "with one day field, the 1st and also Mondays is refused, since two lines would meet" {
  expect reason(the_1st_and_mondays(), :one_day_field)
    == "a line may restrict only one day field, but this schedule needs both, and a line for each "
      + "would fire twice when they meet: it fires at 09:00 on Monday 2034-01-02 but not on Sunday "
      + "2028-01-02, and on Sunday 2034-01-01 but not on Sunday 2028-01-02"
}

test "with one day field, a refusal's dates are in a month that needs both day fields" {
  (listed, month) =
    each((days([31]), 5), (every(1m).except(days([31])), 5), (yearly(:february, 29), 2))
  schedule = listed.plus(weekdays([:monday])).during(months([:february, :april, :may]))
  expect texts(schedule, :one_day_field) fails DayFieldRefusal(refusal)
    and refusal.fires_on.month == month
}

test "with one day field, a refusal that's about the year is the same as without the option" {
  schedule = each(every(5h), days_from_end([1]), dates([date("2027-03-15")]))
  expect reason(schedule, :one_day_field) == reason(schedule)
}
