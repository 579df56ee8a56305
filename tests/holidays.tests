// How many lines a weekly rota gets for a year, once its holidays are taken out.

import cronlines {
  DayFields, Hour, Month, PeriodLines, Schedule, Time, Weekday, WrongMinute, at, dates,
  dates_through, every_between, months, weekdays, workdays,
}
import time { Date, Year }
import ./helpers { date, printed }

fn seasonal_rota() -> Schedule {
  week = every_between(1h, Time(6), Time(16)).during(weekdays(workdays))
  saturdays = every_between(30m, Time(12), Time(20))
    .during(weekdays([:saturday]))
    .during(months([:april, :may, :june, :july, :august, :september]))

  sundays = every_between(10m, Time(7), Time(18))
    .during(weekdays([:sunday]))
    .during(months([:march, :june, :september, :december]))

  week.plus(saturdays).plus(sundays)
}

fn lines_for_2027(rota: Schedule, holiday: Str, fields: DayFields) -> PeriodLines {
  rota.except(dates([date(holiday)])).cron_lines_for(date("2027-01-01"), date("2027-12-31"), fields)
}

test "a past holiday leaves a seasonal rota its three lines" {
  answer = lines_for_2027(seasonal_rota(), "2026-12-25", each(DayFields.all))
  expect printed(answer.lines) == ["0 6-15 * * 1-5", "*/10 7-17 * 3-12/3 0", "*/30 12-19 * 4-9 6"]
  expect answer.wrong_before
    == WrongMinute { date: date("2026-12-25"), at: Time(15), mistake: :extra_run }
  expect answer.wrong_after is none
}

test "a holiday within the year leaves a seasonal rota seven lines at most" {
  expect lines_for_2027(seasonal_rota(), "2027-12-24", each(DayFields.all)).lines.size <= 7
}

// Short lists keep a shift to some of the weekdays and months, and to its own hours.
type Shift { from: Hour, until: Hour, step: Step, weekdays: [Weekday; 3], months: [Month; 8] }
type Step = Int where 1 <= it <= 6

fn rota_of(shifts: [Shift]) -> Schedule {
  var rota = at([])
  for shift in shifts {
    times = every_between(10m * shift.step, Time(shift.from), Time(shift.until))
    rota = rota.plus(times.during(weekdays(shift.weekdays)).during(months(shift.months)))
  }

  rota
}

test "holidays outside a calendar year add no lines to a weekly rota's year" (
  shifts: [Shift; 4],
  holidays: List<Date>,
  year: Year,
  fields: DayFields,
) {
  set_time_limit(120s)

  rota = rota_of(shifts)

  // A whole year off is sure to take away the lines for all time, so that some have to be fitted.
  year_off = (year + 1) % 10_000
  days_off = dates(holidays.filter(holiday => holiday.year != year))
    .plus(dates_through(first_day(year_off), last_day(year_off)))

  answer = rota.except(days_off).cron_lines_for(first_day(year), last_day(year), fields)
  expect answer.lines.size <= rota.cron_lines().size
}

fn first_day(year: Year) -> Date { Date { year, month: 1, day: 1 } }

fn last_day(year: Year) -> Date { Date { year, month: 12, day: 31 } }

test "allowing both day fields never costs a rota lines" (shifts: [Shift; 3], offsets: [u16; 3]) {
  set_time_limit(120s)

  year = first_day(2027).through(last_day(2027))
  schedule = rota_of(shifts)
    .except(dates(offsets.map(offset => year[offset % 365])))
    .except(dates_through(first_day(2026), last_day(2026)))

  expect schedule.cron_lines_for(year[0], year[364]).lines.size
    <= schedule.cron_lines_for(year[0], year[364], :one_day_field).lines.size
}

test "holidays that leave lines for all time get those, even if a year could do with fewer" {
  leap_days = List.filled_by(10_000, year => Date.of(year, 2, 29)).filter_map(day => day)
  answer = at([Time(9)]).except(dates(leap_days)).cron_lines_for(first_day(2027), last_day(2027))
  expect printed(answer.lines) == ["0 9 * 1,3-12 *", "0 9 1-28 2 *"]
}
