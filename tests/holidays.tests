// How many lines a weekly rota gets for a year, once its holidays are taken out.

import cronlines {
  DayFields, PeriodLines, Schedule, Time, WrongMinute, dates, every_between, months, weekdays,
  workdays,
}
import ./helpers { date }

fn seasonal_rota() -> Schedule {
  week = every_between(1h, Time(6), Time(16)).during(weekdays(workdays))
  saturdays = every_between(30m, Time(12), Time(20))
    .during(weekdays([:saturday]))
    .during(months([:april, :may, :june, :july, :august, :september]))

  sundays = every_between(10m, Time(7), Time(18))
    .during(weekdays([:sunday]))
    .during(months([:march, :june, :september, :december]))

  week.plus(saturdays).plus(sundays)
}

fn lines_for_2027(rota: Schedule, holiday: Str, fields: DayFields) -> PeriodLines {
  rota.except(dates([date(holiday)])).cron_lines_for(date("2027-01-01"), date("2027-12-31"), fields)
}

test "a past holiday leaves a seasonal rota its three lines" {
  answer = lines_for_2027(seasonal_rota(), "2026-12-25", each(DayFields.all))
  expect answer.lines.map(line => "{line}")
    == ["0 6-15 * * 1-5", "*/10 7-17 * 3-12/3 0", "*/30 12-19 * 4-9 6"]
  expect answer.wrong_before
    == WrongMinute { date: date("2026-12-25"), at: Time(15), mistake: :extra_run }
  expect answer.wrong_after is none
}

test "a holiday within the year leaves a seasonal rota seven lines at most" {
  expect lines_for_2027(seasonal_rota(), "2027-12-24", each(DayFields.all)).lines.size <= 7
}
