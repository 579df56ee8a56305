// Compares the answers for drawn periods with the model.

import cronlines { DayFields, PeriodLines, PeriodRefusal, Time, WrongMinute }
import time { Date }
import zone
import ./cron_reader { expect_merged, have_one_day_field, hours_and_minutes, run_count }
import ./model { Day, Offset, RotaChange, Wish, all_times, is_impossible, minute_of, rota }

// Walks away from one end of the period, for 800 days or up to the wrong minute on that side.
fn expect_right_until(
  wish: Wish,
  crons: [zone.Cron],
  tried: [Time],
  end: Date,
  step: Int,
  wrong: WrongMinute?,
) {
  for distance in 1..=800 {
    date = end.plus_days(distance * step) else break
    if wrong?.date == date { break }
    for now in tried {
      expect run_count(crons, date, now) == Int(wish.wants(date, now))
    }
  }

  WrongMinute { date, at, mistake } = wrong else return
  expect time.days_between(end, date).sign() == step
  expect wish.wants(date, at) == (mistake is :missed_run)
  expect run_count(crons, date, at) == Int(mistake is :extra_run)
  for now in all_times() {
    count = run_count(crons, date, now)
    is_nearer = (minute_of(at) - minute_of(now)).sign() == step
    expect if is_nearer { count == Int(wish.wants(date, now)) } else { count <= 1 }
  }
}

// Tries each date at the drawn time, the wrong minutes' times and the first times of some lines.
fn expect_right_for_period(wish: Wish, answer: PeriodLines, drawn: Time, fields: DayFields) {
  texts = answer.lines.map(line => "{line}")
  crons = texts.map(text => zone.parse_cron(text))
  times = texts.map(text => hours_and_minutes(text))
  expect_merged(texts)
  expect times.is_sorted()
  expect fields is :both_day_fields or have_one_day_field(answer.lines)

  var tried: List<Time> = [drawn]
  tried.extend([answer.wrong_before, answer.wrong_after].filter_map(wrong => wrong?.at))
  for (hours, minutes) in times.first_items(2) + times.last_items(2) {
    tried.push_unique(Time(hours[0], minutes[0]))
  }

  period = answer.first.through(answer.last)
  for date in period {
    for now in tried {
      expect run_count(crons, date, now) == Int(wish.wants(date, now))
    }
  }

  expect_right_until(wish, crons, tried, answer.first, -1, answer.wrong_before)
  expect_right_until(wish, crons, tried, answer.last, 1, answer.wrong_after)

  schedule = wish.schedule()
  for_all_time = schedule.cron_lines_with(fields) catch _ {
    return expect_tame(wish, crons, tried, period)
  }

  expect answer.lines == for_all_time
}

// A line that ever fires in a month does so in that month of any leap year.
fn expect_tame(wish: Wish, crons: [zone.Cron], tried: [Time], period: [Date]) {
  leap_year = Date { year: 2040, month: 1, day: 1 }.through(Date { year: 2040, month: 12, day: 31 })
  for now in tried {
    months = Set.of(period.filter(date => wish.wants(date, now)).map(date => date.month))
    for date in leap_year {
      expect run_count(crons, date, now) <= Int(months.has(date.month))
    }
  }
}

// The days after a period's first date, which reach past the 11 years in which most dates recur.
type Length = days(Offset) | years(YearCount)
type YearCount = Int where 1 <= it <= 12

fn expect_right_period_answer(
  wish: Wish,
  first: Date,
  length: Length,
  drawn: Time,
  fields: DayFields = :both_day_fields,
) {
  day_count = match length {
    :days(count) => count
    :years(count) => count * 365 - 1
  }

  last = first.plus_days(day_count) else Date { year: 9999, month: 12, day: 31 }
  schedule = wish.schedule()
  answer = schedule.cron_lines_for(first, last, fields) catch PeriodRefusal(refusal) {
    expect refusal.first == first and refusal.latest_last < last
    too_late = refusal.latest_last.plus_days(1) else panic("the last date is later")
    expect first.months_until(too_late) >= 12 and is_impossible(wish, first, too_late, fields)
    expect "{refusal}".contains("with one day field") == (fields is :one_day_field)
    expect "{refusal}".ends_with(": from {first}, the latest last date is {refusal.latest_last}")
    shorter = schedule.cron_lines_for(first, refusal.latest_last, fields)
    return expect_right_for_period(wish, shorter, drawn, fields)
  }

  expect answer.first == first and answer.last == last
  expect_right_for_period(wish, answer, drawn, fields)
  if fields is :one_day_field {
    usual = schedule.cron_lines_for(first, last)
    expect answer == usual or not have_one_day_field(usual.lines)
  }
}

test "any period gets exact lines or the latest last date" (
  wish: Wish,
  first: Day,
  length: Length,
  drawn: Time,
) {
  expect_right_period_answer(wish, first.date(), length, drawn)
}

test "a rota with holidays and a freeze gets exact lines or the latest last date" (
  changes: [RotaChange; 3],
  holidays: List<Offset>,
  freeze: Offset,
  first: Offset,
  length: Length,
  drawn: Time,
) {
  days_off = Wish.plus(
    :dates(holidays.map(offset => Day.near(offset))),
    :run(:near(freeze), :near(min(freeze + 14, 1500))),
  )

  wish = Wish.except(rota(changes, by_weekday: true, by_day: true), days_off)
  expect_right_period_answer(wish, Day.near(first).date(), length, drawn)
}

test "with one day field, any period gets exact lines or the latest last date" (
  wish: Wish,
  first: Day,
  length: Length,
  drawn: Time,
) {
  expect_right_period_answer(wish, first.date(), length, drawn, :one_day_field)
}

test "with one day field, a rota with holidays gets exact lines or the latest last date" (
  changes: [RotaChange; 3],
  by_day: Bool,
  holidays: List<Offset>,
  first: Offset,
  length: Length,
  drawn: Time,
) {
  days_off = Wish.dates(holidays.map(offset => Day.near(offset)))
  wish = Wish.except(rota(changes, by_weekday: true, by_day), days_off)
  expect_right_period_answer(wish, Day.near(first).date(), length, drawn, :one_day_field)
}
