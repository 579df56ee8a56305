// A schedule should get few lines. src/merge.tests compares small cases with the fewest possible.

import cronlines {
  DayFields, DayOfMonth, Hour, Minute, Month, Schedule, Time, Weekday, at, between, dates, days,
  months, weekdays,
}
import random
import ./helpers { date, texts }

type DayCount = Int where 0 <= it <= 800

// As in a line, a field that lists nothing is `*`.
test "whatever one line can say gets one line" (
  hours: List<Hour>,
  minutes: List<Minute>,
  listed_days: List<DayOfMonth>,
  listed_months: List<Month>,
  listed_weekdays: List<Weekday>,
  offset: DayCount,
  length: DayCount,
) {
  all_day = List.filled_by(1440, minute => Time(minute / 60, minute % 60))
  var schedule = at(
    all_day.filter(
      now => (hours.is_empty() or hours.has(now.hour))
        and (minutes.is_empty() or minutes.has(now.minute))
    )
  )
  if not listed_months.is_empty() { schedule = schedule.during(months(listed_months)) }
  if not listed_days.is_empty() or not listed_weekdays.is_empty() {
    schedule = schedule.during(days(listed_days).plus(weekdays(listed_weekdays)))
  }

  expect schedule.cron_lines().size <= 1
  expect lines_for_period(schedule, offset, length) <= 1
  if listed_days.is_empty() or listed_weekdays.is_empty() {
    expect lines_for_period(schedule, offset, length, :one_day_field) <= 1
  }
}

// A date that's long past takes away the lines for all time, so that some have to be fitted.
fn lines_for_period(
  schedule: Schedule,
  offset: DayCount,
  length: DayCount,
  fields: DayFields = :both_day_fields,
) -> Int {
  first = date("2027-01-01").plus_days(offset) else panic("the calendar goes on")
  last = first.plus_days(length) else panic("the calendar goes on")
  schedule.plus(dates([date("2020-01-01")])).cron_lines_for(first, last, fields).lines.size
}

test "lines are regrouped again while that saves any" {
  mondays = between(Time(8, 30), Time(10, 30)).during(weekdays([:monday]))
  midweek = between(Time(10), Time(13)).during(weekdays([:wednesday, :thursday]))
  expect texts(mondays.plus(midweek)) == ["30-59 8,9 * * 1", "0-29 9,10 * * 1", "* 10-12 * * 3,4"]
}

// Returns a few windows, each on some weekdays or some days of the month, in some months.
fn rota(edit rng: random.Rng) -> Schedule {
  by_weekday = rng.below(2) == 0
  var schedule = at([])
  for _ in 0..6 {
    window = between(Time(rng.below(24), 15 * rng.below(4)), Time(rng.below(24), 15 * rng.below(4)))
    dates = if by_weekday {
      weekdays(List.filled_by(3, _ => Weekday.all[rng.below(7)]))
    } else {
      days(List.filled_by(8, _ => 1 + rng.below(31)))
    }

    skipped = months(List.filled_by(rng.below(3), _ => Month.all[rng.below(12)]))
    schedule = schedule.plus(window.during(dates).except(skipped))
  }

  schedule
}

// The limit is what they get today. Lower it if merging gets better.
test "forty rotas get no more lines than they used to" {
  set_time_limit(120s)

  var rng = random.new(1), total = 0
  for _ in 0..40 { total += rota(edit rng).cron_lines().size }

  expect total <= 1076
}

// This limit is also what they get today.
test "twenty rotas get no more lines for a period than they used to" {
  set_time_limit(120s)

  var rng = random.new(1), total = 0
  for _ in 0..20 {
    total += lines_for_period(rota(edit rng), rng.below(365), rng.below(500))
  }

  expect total <= 548
}

// And so is this one.
test "with one day field, those rotas get no more lines than they used to" {
  set_time_limit(120s)

  var rng = random.new(1), total = 0
  for _ in 0..20 {
    total += lines_for_period(rota(edit rng), rng.below(365), rng.below(500), :one_day_field)
  }

  expect total <= 548
}

test "with one day field, workdays get a line for each month with a holiday, and one more" (
  offsets: List<DayCount>,
) {
  year = date("2027-01-01").through(date("2027-12-31"))
  holidays = offsets.map(offset => year[offset % year.size])
  schedule = at([Time(9)]).during(weekdays(cronlines.workdays)).except(dates(holidays))
  answer = schedule.cron_lines_for(year[0], year[364], :one_day_field)
  expect answer.lines.size <= min(Set.of(holidays.map(holiday => holiday.month)).size + 1, 12)
}
