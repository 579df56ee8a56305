// Which part a refusal blames, when several tell its dates apart.

import cronlines {
  DayFields, Schedule, Time, at, dates, dates_through, days_from_end, every, every_other_week,
  months, repeating, weekdays,
}
import time { Date }
import ./helpers { date }

fn expect_blamed(schedule: Schedule, cause: Str) {
  expect schedule.cron_lines_with(each(DayFields.all)) fails refusal
    and "{refusal}".starts_with(cause)
}

test "a refusal names the interval that's at fault" {
  schedule = every(5h).except(every(1h)).plus(every(7h)).plus(every(25m, through: Time(0, 1)))
  expect_blamed(schedule, "an interval of 25 minutes")
}

test "alternate weeks aren't blamed for one crew's days off" {
  days_off =
    each(dates([date("2027-03-26")]), dates_through(date("2027-12-20"), date("2028-01-03")))
  ours = every_other_week(date("2027-01-04"))
  theirs = every_other_week(date("2027-01-11")).except(days_off)
  expect_blamed(at([Time(9)]).during(ours.plus(theirs)), "cron has no year field")
  expect_blamed(at([Time(9)]).during(theirs), "an interval of 14 days")
}

test "two crews who take turns aren't blamed for what's wrong with the work" {
  ours = every_other_week(date("2027-01-04"))
  theirs = every_other_week(date("2027-01-11"))
  (work, cause) = each(
    (every(5h), "an interval of 5 hours"),
    (every(48h), "an interval of 2 days"),
    (at([Time(23)]).during(days_from_end([1])), "the end of February"),
  )

  expect_blamed(ours.during(work).plus(theirs.during(work)), cause)
}

test "three crews with different turns aren't blamed for their work" {
  a = every_other_week(date("2027-01-04"))
  b = repeating(7 * 24h, 28 * 24h, Time(0), date("2027-01-11"))
  c = repeating(7 * 24h, 28 * 24h, Time(0), date("2027-01-25"))
  (work, cause) = each(
    (at([Time(23)]).during(days_from_end([1])), "the end of February"),
    (every(5h), "an interval of 5 hours"),
  )

  expect_blamed(work.during(a).plus(work.during(b)).plus(work.during(c)), cause)
  expect_blamed(a.plus(b).plus(c).during(work), cause)
}

test "an exclusion that changes nothing isn't blamed" {
  schedule = each(
    every(1h).except(every(5h)).except(every(10h)),
    every(1h).except(every(10h)).except(every(5h)),
    every(1h).except(every(5h).plus(every(10h))),
    at([Time(10), Time(11), Time(12)]).except(every(5h)).except(every(10h)),
  )

  expect_blamed(schedule, "an interval of 5 hours")
}

test "dates that change nothing aren't blamed, even if they're where a drift first shows" {
  mondays = weekdays([:monday]).during(every_other_week(date("2027-01-04")))
  same = mondays.except(dates([date("2024-01-01")])).plus(dates([date("2029-01-01")]))
  expect_blamed(same, "an interval of 14 days")

  (work, cause) =
    each((every(5h), "an interval of 5 hours"), (days_from_end([1]), "the end of February"))

  ours = dates_through(date("2024-01-01"), date("2027-12-31"))
  expect_blamed(work.during(ours).plus(work.except(ours)), cause)
}

test "an interval that changes nothing isn't blamed for what a date does" {
  holiday = every_other_week(date("2027-01-04")).during(dates([date("2029-01-01")]))
  expect holiday.cron_lines() fails :no_year_field(_)
  expect at([Time(9)]).except(holiday).cron_lines() fails :no_year_field(_)
}

test "a longer interval is blamed if it narrows a shorter one, and not if that covers it" {
  expect_blamed(every(10h).plus(every(5h)), "an interval of 5 hours")
  expect_blamed(every(5h).plus(every(10h)), "an interval of 5 hours")
  expect_blamed(every(5h).during(every(10h)), "an interval of 10 hours")
}

test "where both sides drift, the one that changes more is blamed, whichever side it's on" {
  (first, second) = each((48h, 72h), (72h, 48h))
  short = every(first)
  long = every(second).during(months([:january]))
  expect_blamed(each(short.plus(long), long.plus(short)), "an interval of 2 days")
}

// This is the limit that README.md gives.
test "of two intervals that agree on the refusal's weekday, the shorter is blamed" {
  expect_blamed(every(48h).plus(every(14 * 24h)), "an interval of 2 days")
  expect_blamed(every(48h).during(every(14 * 24h)), "an interval of 2 days")
}

test "a date is blamed before an interval that has just the same minutes" {
  listed = dates([date("2027-03-15")])
  only_once = repeating(24h, 24h * 366 * 20_000, Time(0), date("2027-03-15"))
  expect_blamed(each(listed.plus(only_once), only_once.plus(listed)), "cron has no year field")
}

test "a crew's day off is shown beside a date that the same crew works" {
  ours = every_other_week(date("2027-01-04"))
  theirs = every_other_week(date("2027-01-11")).except(dates([date("2027-03-26")]))
  expect ours.plus(theirs).cron_lines() fails :no_year_field(clash)
    and clash.skips == date("2027-03-26")
    and theirs.fires_at(clash.fires_on, clash.at)
}

type TurnDays = Int where 1 <= it <= 30
type CrewCount = Int where 2 <= it <= 4

// Each crew but the last takes every other turn of those that are left, and the last has the rest.
fn crews(count: CrewCount, turn_days: TurnDays, start: Date) -> List<Schedule> {
  turn = 24h * turn_days
  List.filled_by(count, index => {
    first = start.plus_days(turn_days * ((1 << index) - 1)) else panic("the calendar goes on")
    repeating(turn, turn * (1 << min(index + 1, count - 1)), Time(0), first)
  })
}

fn sum_of(schedules: [Schedule]) -> Schedule {
  var sum = at([])
  for schedule in schedules { sum = sum.plus(schedule) }

  sum
}

fn day(offset: u16) -> Date {
  date("2020-01-01").plus_days(offset) else panic("the calendar goes on")
}

test "crews who share out all of the work are never blamed for it" (
  count: CrewCount,
  turn_days: TurnDays,
  start: u16,
) {
  (work, cause) = each(
    (at([Time(23)]).during(days_from_end([1])), "the end of February"),
    (every(5h), "an interval of 5 hours"),
    (every(48h), "an interval of 2 days"),
    (repeating(24h, 48h, Time(0), day(0)), "an interval of 2 days"),
    (every(5h).plus(every(11h)).plus(every(13h)), "an interval of 5 hours"),
  )

  expect_blamed(sum_of(crews(count, turn_days, day(start)).map(crew => work.during(crew))), cause)
}

fn expect_day_off_blamed(all: [Schedule], day_off: Date) {
  days = all.map(crew => if crew.fires_at(day_off, Time(9)) {
    crew.except(dates([day_off]))
  } else {
    crew
  })

  expect_blamed(at([Time(9)]).during(sum_of(days)), "cron has no year field")
}

test "crews who share out all of the work are never blamed for a day that one has off" (
  count: CrewCount,
  turn_days: TurnDays,
  start: u16,
  day_off: u16,
) {
  expect_day_off_blamed(crews(count, turn_days, day(start)), day(day_off))
}

test "crews aren't blamed for a day off at either end of the calendar" {
  expect_day_off_blamed(crews(3, 7, day(0)), date(each("0000-01-01", "9999-12-31")))
}

// These come round at least twice a day, so one differs from its multiples on every weekday.
type Minutes = Int where 1 <= it <= 720 and 10_080 % it != 0
type Factor = Int where 2 <= it <= 12

test "of an interval and its multiple, the one that changes nothing is never blamed" (
  minutes: Minutes,
  factor: Factor,
  through: Time,
) {
  interval = 1m * minutes
  often = every(interval, through)
  seldom = every(interval * factor, through)
  (schedule, cause) = each(
    (seldom.plus(often), interval),
    (every(1m).except(often).except(seldom), interval),
    (often.during(seldom), interval * factor),
    (every(1m).except(seldom.during(often)), interval * factor),
  )

  expect schedule.cron_lines() fails :interval_drifts(blamed, _) and blamed == cause
}
