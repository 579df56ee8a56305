// Schedules that cron can't express, and what their users are told.

import cronlines {
  InvalidDuration, Time, at, days, days_from_end, every, every_between, every_other_week, repeating,
  weekdays, workdays, yearly,
}
import ./helpers { date, reason }

test "Friday the 13th is refused" {
  expect reason(at([Time(9)]).during(weekdays([:friday])).during(days([13])))
    == "cron accepts either day field when both are restricted, but this schedule needs both to "
      + "match: it fires at 09:00 on Friday 2034-01-13, but not on Sunday 2030-01-13 or Friday "
      + "2027-01-01"
}

test "the first Monday of the month is refused" {
  schedule = weekdays([:monday]).during(days([1, 2, 3, 4, 5, 6, 7]))
  expect schedule.cron_lines() fails :needs_both_day_fields(_)
}

test "workdays apart from a holiday are refused" {
  schedule = at([Time(9)]).during(weekdays(workdays)).except(yearly(:december, 25))
  expect schedule.cron_lines() fails :needs_both_day_fields(_)
}

test "an interval that doesn't divide a week is refused" {
  expect reason(every(5h))
    == "an interval of 5 hours doesn't divide a week evenly, so it drifts through the calendar: "
      + "the schedule fires at 00:00 on Monday 2024-01-01 but not on Monday 2029-01-01, and cron can't "
      + "tell those dates apart"

  interval = each(11m, 25m, 100m, 48h, 72h, 336h)
  expect every(interval).cron_lines() fails :interval_drifts(_, _)
}

test "every other week is refused" {
  mondays = at([Time(9)]).during(weekdays([:monday]))
  expect reason(mondays.during(every_other_week(date("2027-01-04"))))
    == "an interval of 14 days doesn't divide a week evenly, so it drifts through the calendar: "
      + "the schedule fires at 09:00 on Monday 2029-01-01 but not on Monday 2024-01-01, and cron "
      + "can't tell those dates apart"
}

test "the last day of every month is refused" {
  expect reason(at([Time(23)]).during(days_from_end([1])))
    == "the end of February moves in leap years: the schedule fires at 23:00 on Wednesday "
      + "2029-02-28 but not on Wednesday 2024-02-28, and cron can't tell those dates apart"
}

test "a repeating window is refused for its interval, and not for its length" {
  four_days_in_eight = repeating(96h, 192h, Time(6), date("2027-01-07"))
  expect reason(four_days_in_eight).starts_with("an interval of 8 days")
}

test "the longest interval is named exactly" {
  longest = 1m * 19_215_358_410
  expect reason(every(longest)).starts_with("an interval of 19,215,358,410 minutes")
}

test "a single stray minute is refused, however far off it is" {
  only_once = 24h * 366 * 20_000
  schedule = every(1h).plus(every(only_once, Time(23, 59), date(each("0000-01-01", "9999-12-31"))))
  expect schedule.cron_lines() fails :interval_drifts(_, _)
}

test "an interval has to be whole minutes" {
  given = each(0m, -5m, 30s, 90s, 1m + 1us)
  expect every(given) fails InvalidDuration { .. }
  expect every_between(given, Time(9), Time(17)) fails InvalidDuration { .. }
  expect repeating(given, 1h, Time(9), date("2027-01-07")) fails InvalidDuration { .. }
  expect repeating(1h, given, Time(9), date("2027-01-07")) fails InvalidDuration { .. }
}

test "an interval that isn't whole minutes is named in a sentence" {
  expect every(90s) fails error
    and "{error}" == "cron counts in whole minutes from one up, so it can't use 90s"
}
