// A schedule should get few lines. src/merge.tests compares small cases with the fewest possible.

import cronlines {
  DayFields, DayOfMonth, Hour, Minute, Month, PeriodLines, Schedule, Time, Weekday, WrongMinute, at,
  between, dates, dates_through, days, every_between, months, weekdays, workdays,
}
import random
import time { Date, Year }
import ./helpers { date, lines_for, printed, texts }

type DayCount = Int where 0 <= it <= 800

// As in a line, a field that lists nothing is `*`.
test "whatever one line can say gets one line" (
  hours: List<Hour>,
  minutes: List<Minute>,
  listed_days: List<DayOfMonth>,
  listed_months: List<Month>,
  listed_weekdays: List<Weekday>,
  offset: DayCount,
  length: DayCount,
) {
  all_day = List.filled_by(1440, minute => Time(minute / 60, minute % 60))
  var schedule = at(
    all_day.filter(
      now => (hours.is_empty() or hours.has(now.hour))
        and (minutes.is_empty() or minutes.has(now.minute))
    )
  )
  if not listed_months.is_empty() { schedule = schedule.during(months(listed_months)) }
  if not listed_days.is_empty() or not listed_weekdays.is_empty() {
    schedule = schedule.during(days(listed_days).plus(weekdays(listed_weekdays)))
  }

  expect schedule.cron_lines().size <= 1
  expect fitted_line_count(schedule, offset, length) <= 1
  if listed_days.is_empty() or listed_weekdays.is_empty() {
    expect fitted_line_count(schedule, offset, length, :one_day_field) <= 1
  }
}

// A date that's long past takes away the lines for all time, so that some have to be fitted.
fn fitted_line_count(
  schedule: Schedule,
  offset: DayCount,
  length: DayCount,
  fields: DayFields = :both_day_fields,
) -> Int {
  first = date("2027-01-01").plus_days(offset) else panic("the calendar goes on")
  last = first.plus_days(length) else panic("the calendar goes on")
  schedule.plus(dates([date("2020-01-01")])).cron_lines_for(first, last, fields).lines.size
}

test "lines are regrouped again while that saves any" {
  mondays = between(Time(8, 30), Time(10, 30)).during(weekdays([:monday]))
  midweek = between(Time(10), Time(13)).during(weekdays([:wednesday, :thursday]))
  expect texts(mondays.plus(midweek)) == ["30-59 8,9 * * 1", "0-29 9,10 * * 1", "* 10-12 * * 3,4"]
}

// Returns a few windows, each on some weekdays or some days of the month, in some months.
fn random_rota(edit rng: random.Rng) -> Schedule {
  by_weekday = rng.below(2) == 0
  var schedule = at([])
  for _ in 0..6 {
    window = between(Time(rng.below(24), 15 * rng.below(4)), Time(rng.below(24), 15 * rng.below(4)))
    dates = if by_weekday {
      weekdays(List.filled_by(3, _ => Weekday.all[rng.below(7)]))
    } else {
      days(List.filled_by(8, _ => 1 + rng.below(31)))
    }

    skipped = months(List.filled_by(rng.below(3), _ => Month.all[rng.below(12)]))
    schedule = schedule.plus(window.during(dates).except(skipped))
  }

  schedule
}

// The limit is what they get today. Lower it if merging gets better.
test "forty rotas get no more lines than they used to" {
  set_time_limit(120s)

  var rng = random.new(1), total = 0
  for _ in 0..40 { total += random_rota(edit rng).cron_lines().size }

  expect total <= 1076
}

// The limit is what they get today, with either option.
test "twenty rotas get no more lines for a period than they used to" {
  set_time_limit(120s)

  fields = each(DayFields.all)
  var rng = random.new(1), total = 0
  for _ in 0..20 {
    total += fitted_line_count(random_rota(edit rng), rng.below(365), rng.below(500), fields)
  }

  expect total <= 548
}

test "with one day field, workdays get a line for each month with a holiday, and one more" (
  offsets: List<DayCount>,
) {
  year = date("2027-01-01").through(date("2027-12-31"))
  holidays = offsets.map(offset => year[offset % year.size])
  schedule = at([Time(9)]).during(weekdays(workdays)).except(dates(holidays))
  answer = schedule.cron_lines_for(year[0], year[364], :one_day_field)
  expect answer.lines.size <= min(Set.of(holidays.map(holiday => holiday.month)).size + 1, 12)
}

fn seasonal_rota() -> Schedule {
  week = every_between(1h, Time(6), Time(16)).during(weekdays(workdays))
  saturdays = every_between(30m, Time(12), Time(20))
    .during(weekdays([:saturday]))
    .during(months([:april, :may, :june, :july, :august, :september]))

  sundays = every_between(10m, Time(7), Time(18))
    .during(weekdays([:sunday]))
    .during(months([:march, :june, :september, :december]))

  week.plus(saturdays).plus(sundays)
}

fn lines_for_2027(rota: Schedule, holiday: Str, fields: DayFields) -> PeriodLines {
  lines_for(rota.except(dates([date(holiday)])), "2027-01-01", "2027-12-31", fields)
}

test "a past holiday leaves a seasonal rota its three lines" {
  answer = lines_for_2027(seasonal_rota(), "2026-12-25", each(DayFields.all))
  expect printed(answer.lines) == ["0 6-15 * * 1-5", "*/10 7-17 * 3-12/3 0", "*/30 12-19 * 4-9 6"]
  expect answer.wrong_before
    == WrongMinute { date: date("2026-12-25"), at: Time(15), mistake: :extra_run }
  expect answer.wrong_after is none
}

test "a holiday within the year leaves a seasonal rota seven lines at most" {
  expect lines_for_2027(seasonal_rota(), "2027-12-24", each(DayFields.all)).lines.size <= 7
}

// Short lists keep a shift to some of the weekdays and months, and to its own hours.
type Shift { from: Hour, until: Hour, step: Step, weekdays: [Weekday; 3], months: [Month; 8] }
type Step = Int where 1 <= it <= 6

fn rota_of(shifts: [Shift]) -> Schedule {
  var rota = at([])
  for shift in shifts {
    times = every_between(10m * shift.step, Time(shift.from), Time(shift.until))
    rota = rota.plus(times.during(weekdays(shift.weekdays)).during(months(shift.months)))
  }

  rota
}

test "holidays outside a calendar year add no lines to a weekly rota's year" (
  shifts: [Shift; 4],
  holidays: List<Date>,
  year: Year,
  fields: DayFields,
) {
  set_time_limit(120s)

  rota = rota_of(shifts)

  // A whole year off is sure to take away the lines for all time, so that some have to be fitted.
  year_off = (year + 1) % 10_000
  days_off = dates(holidays.filter(holiday => holiday.year != year))
    .plus(dates_through(first_day(year_off), last_day(year_off)))

  answer = rota.except(days_off).cron_lines_for(first_day(year), last_day(year), fields)
  expect answer.lines.size <= rota.cron_lines().size
}

fn first_day(year: Year) -> Date { Date { year, month: 1, day: 1 } }

fn last_day(year: Year) -> Date { Date { year, month: 12, day: 31 } }

test "allowing both day fields never costs a rota lines" (shifts: [Shift; 3], offsets: [u16; 3]) {
  set_time_limit(120s)

  year = first_day(2027).through(last_day(2027))
  schedule = rota_of(shifts)
    .except(dates(offsets.map(offset => year[offset % 365])))
    .except(dates_through(first_day(2026), last_day(2026)))

  expect schedule.cron_lines_for(year[0], year[364]).lines.size
    <= schedule.cron_lines_for(year[0], year[364], :one_day_field).lines.size
}

test "holidays that leave lines for all time get those, even if a year could do with fewer" {
  leap_days = List.filled_by(10_000, year => Date.of(year, 2, 29)).filter_map(day => day)
  answer = at([Time(9)]).except(dates(leap_days)).cron_lines_for(first_day(2027), last_day(2027))
  expect printed(answer.lines) == ["0 9 * 1,3-12 *", "0 9 1-28 2 *"]
}
