// Schedules that cron can't express, and what their users are told.

import cronlines { Time, at, days, weekdays, workdays, yearly }
import ./helpers { reason }

test "Friday the 13th is refused" {
  expect reason(at([Time(9)]).during(weekdays([:friday])).during(days([13])))
    == "cron accepts either day field when both are restricted, but this schedule needs both to "
      + "match: it fires at 09:00 on Friday 2034-01-13, but not on Sunday 2030-01-13 or Friday "
      + "2027-01-01"
}

test "the first Monday of the month is refused" {
  schedule = weekdays([:monday]).during(days([1, 2, 3, 4, 5, 6, 7]))
  expect schedule.cron_lines() fails :needs_both_day_fields(_)
}

test "workdays apart from a holiday are refused" {
  schedule = at([Time(9)]).during(weekdays(workdays)).except(yearly(:december, 25))
  expect schedule.cron_lines() fails :needs_both_day_fields(_)
}
