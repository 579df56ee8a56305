// Compares the lines and refusals that drawn schedules get for all time with the model.

import cronlines { DayClash, DayFieldRefusal, Refusal, Time, YearClash }
import time { Date }
import zone
import ./cron_reader { expect_merged, have_one_day_field, hours_and_minutes, midnight_for_zone }
import ./model { Count, RotaChange, Wish, rota }

// Tries every minute of one date, and a few times on each of the 400 days from it.
fn expect_exact(wish: Wish, lines: [Text], start: Date) {
  crons = lines.map(line => zone.parse_cron(line))
  utc = zone.Zone.new_utc()
  schedule = wish.schedule()
  for offset in 0..400 {
    date = start.plus_days(offset) else break
    midnight = midnight_for_zone(date)
    for minute in 0..1440 {
      if offset > 0 and minute > 0 and (minute + offset) % 360 != 0 { continue }

      now = Time(minute / 60, minute % 60)
      wanted = wish.wants(date, now)
      expect schedule.fires_at(date, now) == wanted
      expect crons.count(cron => cron.fires_exactly_at(utc, midnight + 1m * minute)) == Int(wanted)
    }
  }
}

fn expect_true_reason(wish: Wish, refusal: Refusal) {
  match refusal {
    :needs_both_day_fields(DayClash { at, fires_on, skips_same_day, skips_same_weekday }) => {
      expect wish.wants(fires_on, at)
      expect not wish.wants(skips_same_day, at) and not wish.wants(skips_same_weekday, at)
      expect skips_same_day.month == fires_on.month == skips_same_weekday.month
      expect skips_same_day.day == fires_on.day
      expect skips_same_weekday.weekday() == fires_on.weekday()
      expect "{refusal}".ends_with(
        "fires at {clock(at)} on {spelled(fires_on)}, but not on {spelled(skips_same_day)} or "
          + spelled(skips_same_weekday)
      )
    }
    :interval_drifts(interval, clash) => {
      expect 10_080 % (interval / 1m) != 0
      expect wish.causes(clash).any(cause => cause.interval() == interval)
      expect_year_clash(wish, clash, "{refusal}")
    }
    :depends_on_leap_year(clash) => {
      expect time.days_in_month(clash.fires_on.year, 2) != time.days_in_month(clash.skips.year, 2)
      expect clash.skips.month == 2
      expect wish.causes(clash).any(cause => cause is :days_from_end(_))
      expect_year_clash(wish, clash, "{refusal}")
    }
    :no_year_field(clash) => {
      expect wish.causes(clash).any(cause => cause is :dates(_) | :run(_, _))
      expect_year_clash(wish, clash, "{refusal}")
    }
  }
}

fn expect_year_clash(wish: Wish, clash: YearClash, sentence: Str) {
  YearClash { at, fires_on, skips } = clash
  expect sentence.contains(
    "fires at {clock(at)} on {spelled(fires_on)} but not on {spelled(skips)},"
  )
  expect wish.wants(fires_on, at) and not wish.wants(skips, at)
  expect (skips.month, skips.day, skips.weekday())
    == (fires_on.month, fires_on.day, fires_on.weekday())
}

fn expect_true_day_field_reason(wish: Wish, refusal: DayFieldRefusal) {
  DayFieldRefusal { at, fires_on, skips_same_day, also_fires_on, skips_same_weekday } = refusal
  expect wish.wants(fires_on, at) and not wish.wants(skips_same_day, at)
  expect wish.wants(also_fires_on, at) and not wish.wants(skips_same_weekday, at)
  expect skips_same_day.day == fires_on.day
  expect skips_same_weekday.weekday() == also_fires_on.weekday()
  for date in [fires_on, skips_same_day, also_fires_on, skips_same_weekday] {
    expect date.month == fires_on.month and "{refusal}".contains(spelled(date))
  }
}

fn clock(at: Time) -> Text {
  "{at.hour / 10}{at.hour % 10}:{at.minute / 10}{at.minute % 10}"
}

const weekday_names = ["Monday", "Tuesday", "Wednesday", "Thursday", "Friday", "Saturday", "Sunday"]

fn spelled(date: Date) -> Text { "{weekday_names[date.weekday() - 1]} {date}" }

fn expect_right_answer(wish: Wish, start: Date) {
  schedule = wish.schedule()
  lines = schedule.cron_lines() catch refusal { return expect_true_reason(wish, refusal) }
  texts = lines.map(line => "{line}")
  expect_exact(wish, texts, start)
  expect_merged(texts)
  expect texts.map(text => hours_and_minutes(text)).is_sorted()
}

test "any schedule gets exact lines or a true reason" (wish: Wish, start: Date) {
  expect_right_answer(wish, start)
}

test "a schedule that's shared out in turns is still refused, with a true reason" (
  wish: Wish,
  turn: Count,
  start: Date,
) {
  ours = Wish.repeating(turn, :minutes(min(2 * turn, 100_000)), Time(0), start)
  shared_out = Wish.plus(:during(ours, wish), :except(wish, ours))

  alone = wish.schedule()
  if not (alone.cron_lines() fails :interval_drifts(_, _) | :depends_on_leap_year(_)) { return }

  schedule = shared_out.schedule()
  lines = schedule.cron_lines() catch refusal { return expect_true_reason(wish, refusal) }
  panic("it wasn't refused, and gave {lines}")
}

test "the first and last dates are right" {
  expect_right_answer(:days([1, 31]), Date { year: 0, month: 1, day: 1 })
  expect_right_answer(:days([1, 31]), Date { year: 9999, month: 12, day: 31 })
}

test "a rota by weekday or by day of the month is never refused" (
  changes: [RotaChange; 4],
  by_weekday: Bool,
  start: Date,
) {
  wish = rota(changes, by_weekday, by_day: not by_weekday)
  _ = wish.schedule().cron_lines()
  expect_right_answer(wish, start)
}

test "a rota by both gets exact lines or a true reason" (changes: [RotaChange; 3], start: Date) {
  expect_right_answer(rota(changes, by_weekday: true, by_day: true), start)
}

test "with one day field, a schedule gets its usual lines or a true reason" (
  drawn: Wish,
  changes: [RotaChange; 3],
) {
  wish = each(drawn, rota(changes, by_weekday: true, by_day: true))
  schedule = wish.schedule()
  lines = schedule.cron_lines_with(:one_day_field) catch failure {
    return match failure {
      DayFieldRefusal(refusal) => expect_true_day_field_reason(wish, refusal)
      Refusal(refusal) => expect_true_reason(wish, refusal)
    }
  }

  expect have_one_day_field(lines) and lines == schedule.cron_lines()
}
