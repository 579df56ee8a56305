// Which part a refusal blames, when several tell its dates apart.

import cronlines {
  DayFields, Schedule, Time, at, dates, dates_through, days_from_end, every, every_other_week,
  repeating,
}
import ./helpers { date }

fn expect_blamed(schedule: Schedule, cause: Str) {
  expect schedule.cron_lines_with(each(DayFields.all)) fails refusal
    and "{refusal}".starts_with(cause)
}

test "alternate weeks aren't blamed for one crew's days off" {
  days_off =
    each(dates([date("2027-03-26")]), dates_through(date("2027-12-20"), date("2028-01-03")))
  ours = every_other_week(date("2027-01-04"))
  theirs = every_other_week(date("2027-01-11")).except(days_off)
  expect_blamed(at([Time(9)]).during(ours.plus(theirs)), "cron has no year field")
  expect_blamed(at([Time(9)]).during(theirs), "an interval of 14 days")
}

test "three crews with different turns aren't blamed for their work" {
  a = every_other_week(date("2027-01-04"))
  b = repeating(7 * 24h, 28 * 24h, Time(0), date("2027-01-11"))
  c = repeating(7 * 24h, 28 * 24h, Time(0), date("2027-01-25"))
  (work, cause) = each(
    (at([Time(23)]).during(days_from_end([1])), "the end of February"),
    (every(5h), "an interval of 5 hours"),
  )

  expect_blamed(work.during(a).plus(work.during(b)).plus(work.during(c)), cause)
}

test "an exclusion that changes nothing isn't blamed" {
  schedule = each(
    every(1h).except(every(5h)).except(every(10h)),
    every(1h).except(every(10h)).except(every(5h)),
    every(1h).except(every(5h).plus(every(10h))),
  )

  expect_blamed(schedule, "an interval of 5 hours")
}

test "a longer interval that narrows a shorter one is blamed" {
  expect_blamed(every(5h).during(every(10h)), "an interval of 10 hours")
}
