// Compares the package with a plain model of a schedule, and reads its lines with another cron.

import cronlines {
  DayClash, DayFieldRefusal, DayFields, DayOfMonth, Month, Refusal, Schedule, Time, Weekday,
  YearClash,
}
import time { Date }
import zone
import ./cron_reader { expect_merged, have_one_day_field, hours_and_minutes, midnight_for_zone }

// Few numbers divide a week, so some intervals are made from its factors, and some nearly so.
pub type Interval = minutes(Count) | weekly(Count) | fortnightly(Count)
pub type Count = Int where 1 <= it <= 100_000

fn Interval.in_minutes(self) -> Int {
  match self {
    :minutes(count) => count
    :weekly(count) => 10_080 / count.gcd(10_080)
    :fortnightly(count) => 20_160 / count.gcd(20_160)
  }
}

// Dates from all of the calendar seldom meet, so some are drawn from a few years.
pub type Day = far(Date) | near(Offset)
pub type Offset = Int where 0 <= it <= 1500

pub fn Day.date(self) -> Date {
  match self {
    :far(date) => date
    :near(offset) =>
      Date.from_day_number(Date { year: 2026, month: 12, day: 1 }.day_number() + offset)
  }
}

pub type Wish =
  | at(List<Time>)
  | every(Interval, Time, Date)
  | between(Time, Time)
  | every_between(Interval, Time, Time)
  | weekly_between(Weekday, Time, Weekday, Time)
  | repeating(Count, Interval, Time, Date)
  | every_other_week(Date)
  | weekdays(List<Weekday>)
  | days(List<DayOfMonth>)
  | days_from_end(List<DayOfMonth>)
  | months(List<Month>)
  | dates(List<Day>)
  | run(Day, Day)
  | plus(Wish, Wish)
  | during(Wish, Wish)
  | except(Wish, Wish)

pub fn Wish.schedule(self) -> Schedule {
  match self {
    :at(times) => cronlines.at(times)
    :every(interval, through, on) => cronlines.every(1m * interval.in_minutes(), through, on)
    :between(from, until) => cronlines.between(from, until)
    :every_between(interval, from, until) =>
      cronlines.every_between(1m * interval.in_minutes(), from, until)
    :weekly_between(from_day, from, until_day, until) =>
      cronlines.weekly_between(from_day, from, until_day, until)
    :repeating(length, interval, from, on) =>
      cronlines.repeating(1m * length, 1m * interval.in_minutes(), from, on)
    :every_other_week(starting) => cronlines.every_other_week(starting)
    :weekdays(listed) => cronlines.weekdays(listed)
    :days(listed) => cronlines.days(listed)
    :days_from_end(listed) => cronlines.days_from_end(listed)
    :months(listed) => cronlines.months(listed)
    :dates(listed) => cronlines.dates(listed.map(day => day.date()))
    :run(a, b) => cronlines.dates_through(min(a.date(), b.date()), max(a.date(), b.date()))
    :plus(a, b) => a.schedule().plus(b.schedule())
    :during(a, b) => a.schedule().during(b.schedule())
    :except(a, b) => a.schedule().except(b.schedule())
  }
}

// This is the model. It calls nothing in the package.
pub fn Wish.wants(self, date: Date, now: Time) -> Bool {
  match self {
    :at(times) => times.has(now)
    :every(interval, through, on) =>
      minutes_from(on, through, date, now) % interval.in_minutes() == 0
    :between(from, until) => is_between(minute_of(now), minute_of(from), minute_of(until))
    :every_between(interval, from, until) => {
      opened = if minute_of(now) >= minute_of(from) {
        minute_of(from)
      } else {
        minute_of(from) - 1440
      }

      Wish.between(from, until).wants(date, now)
        and (minute_of(now) - opened) % interval.in_minutes() == 0
    }
    :weekly_between(from_day, from, until_day, until) => is_between(
      date.weekday() * 1440 + minute_of(now),
      iso_number(from_day) * 1440 + minute_of(from),
      iso_number(until_day) * 1440 + minute_of(until),
    )
    :repeating(length, interval, from, on) =>
      minutes_from(on, from, date, now).floor_mod(interval.in_minutes()) < length
    :every_other_week(starting) => time.days_between(starting, date).floor_div(7) % 2 == 0
    :weekdays(listed) => listed.any(weekday => iso_number(weekday) == date.weekday())
    :days(listed) => listed.has(date.day)
    :days_from_end(listed) => listed.has(time.days_between(date, date.year_month().last_day()) + 1)
    :months(listed) =>
      listed.any(month => month.name == time.month_names[date.month - 1].lower_ascii())
    :dates(listed) => listed.any(day => day.date() == date)
    :run(a, b) => time.days_between(a.date(), date) * time.days_between(b.date(), date) <= 0
    :plus(a, b) => a.wants(date, now) or b.wants(date, now)
    :during(a, b) => a.wants(date, now) and b.wants(date, now)
    :except(a, b) => a.wants(date, now) and not b.wants(date, now)
  }
}

table iso_number(weekday: Weekday) -> Int {
  :monday    => 1
  :tuesday   => 2
  :wednesday => 3
  :thursday  => 4
  :friday    => 5
  :saturday  => 6
  :sunday    => 7
}

pub fn minute_of(now: Time) -> Int { now.hour * 60 + now.minute }

fn minutes_from(start_date: Date, start: Time, date: Date, now: Time) -> Int {
  time.days_between(start_date, date) * 1440 + minute_of(now) - minute_of(start)
}

fn is_between(now: Int, from: Int, until: Int) -> Bool {
  if from < until { from <= now < until } else { from <= now or now < until }
}

// Tries every minute of one date, and a few times on each of the 400 days from it.
fn expect_exact(wish: Wish, lines: [Text], start: Date) {
  crons = lines.map(line => zone.parse_cron(line))
  utc = zone.Zone.new_utc()
  schedule = wish.schedule()
  for offset in 0..400 {
    date = start.plus_days(offset) else break
    midnight = midnight_for_zone(date)
    for minute in 0..1440 {
      if offset > 0 and minute > 0 and (minute + offset) % 360 != 0 { continue }

      now = Time(minute / 60, minute % 60)
      wanted = wish.wants(date, now)
      expect schedule.fires_at(date, now) == wanted
      expect crons.count(cron => cron.fires_exactly_at(utc, midnight + 1m * minute)) == Int(wanted)
    }
  }
}

// Returns the parts that tell the clash's dates apart, and aren't inside anything that doesn't.
fn Wish.causes(self, clash: YearClash) -> List<Wish> {
  if @wants(clash.fires_on, clash.at) == @wants(clash.skips, clash.at) { return [] }
  match self {
    :plus(a, b) | :during(a, b) | :except(a, b) => a.causes(clash) + b.causes(clash)
    else => [self]
  }
}

fn Wish.interval(self) -> Duration? {
  match self {
    :every(interval, _, _) | :repeating(_, interval, _, _) => 1m * interval.in_minutes()
    :every_other_week(_) => 24h * 14
    else => none
  }
}

fn expect_true_reason(wish: Wish, refusal: Refusal) {
  match refusal {
    :needs_both_day_fields(DayClash { at, fires_on, skips_same_day, skips_same_weekday }) => {
      expect wish.wants(fires_on, at)
      expect not wish.wants(skips_same_day, at) and not wish.wants(skips_same_weekday, at)
      expect skips_same_day.month == fires_on.month == skips_same_weekday.month
      expect skips_same_day.day == fires_on.day
      expect skips_same_weekday.weekday() == fires_on.weekday()
      expect "{refusal}".ends_with(
        "fires at {clock(at)} on {spelled(fires_on)}, but not on {spelled(skips_same_day)} or "
          + spelled(skips_same_weekday)
      )
    }
    :interval_drifts(interval, clash) => {
      expect 10_080 % (interval / 1m) != 0
      expect wish.causes(clash).any(cause => cause.interval() == interval)
      expect_year_clash(wish, clash, "{refusal}")
    }
    :depends_on_leap_year(clash) => {
      expect time.days_in_month(clash.fires_on.year, 2) != time.days_in_month(clash.skips.year, 2)
      expect clash.skips.month == 2
      expect wish.causes(clash).any(cause => cause is :days_from_end(_))
      expect_year_clash(wish, clash, "{refusal}")
    }
    :no_year_field(clash) => {
      expect wish.causes(clash).any(cause => cause is :dates(_) | :run(_, _))
      expect_year_clash(wish, clash, "{refusal}")
    }
  }
}

fn clock(at: Time) -> Text {
  "{at.hour / 10}{at.hour % 10}:{at.minute / 10}{at.minute % 10}"
}

const weekday_names = ["Monday", "Tuesday", "Wednesday", "Thursday", "Friday", "Saturday", "Sunday"]

fn spelled(date: Date) -> Text { "{weekday_names[date.weekday() - 1]} {date}" }

fn expect_year_clash(wish: Wish, clash: YearClash, sentence: Str) {
  YearClash { at, fires_on, skips } = clash
  expect sentence.contains(
    "fires at {clock(at)} on {spelled(fires_on)} but not on {spelled(skips)},"
  )
  expect wish.wants(fires_on, at) and not wish.wants(skips, at)
  expect (skips.month, skips.day, skips.weekday())
    == (fires_on.month, fires_on.day, fires_on.weekday())
}

fn expect_right_answer(wish: Wish, start: Date) {
  schedule = wish.schedule()
  lines = schedule.cron_lines() catch refusal { return expect_true_reason(wish, refusal) }
  texts = lines.map(line => "{line}")
  expect_exact(wish, texts, start)
  expect_merged(texts)
  expect texts.map(text => hours_and_minutes(text)).is_sorted()
}

test "any schedule gets exact lines or a true reason" (wish: Wish, start: Date) {
  expect_right_answer(wish, start)
}

test "a schedule that's shared out in turns is still refused, with a true reason" (
  wish: Wish,
  turn: Count,
  start: Date,
) {
  ours = Wish.repeating(turn, :minutes(min(2 * turn, 100_000)), Time(0), start)
  shared_out = Wish.plus(:during(ours, wish), :except(wish, ours))

  alone = wish.schedule()
  if not (alone.cron_lines() fails :interval_drifts(_, _) | :depends_on_leap_year(_)) { return }

  schedule = shared_out.schedule()
  lines = schedule.cron_lines() catch refusal { return expect_true_reason(wish, refusal) }
  panic("it wasn't refused, and gave {lines}")
}

test "the first and last dates are right" {
  expect_right_answer(:days([1, 31]), Date { year: 0, month: 1, day: 1 })
  expect_right_answer(:days([1, 31]), Date { year: 9999, month: 12, day: 31 })
}

// Few of the schedules above need many lines. These add and remove windows on chosen dates.
pub type Shift {
  is_added: Bool,
  from: Time,
  until: Time,
  weekdays: List<Weekday>,
  days: List<DayOfMonth>,
  skipped_months: List<Month>,
}

pub fn rota(shifts: [Shift], by_weekday: Bool, by_day: Bool) -> Wish {
  var wish = Wish.at([])
  for shift in shifts {
    dates = Wish.plus(
      :weekdays(if by_weekday { shift.weekdays } else { [] }),
      :days(if by_day { shift.days } else { [] }),
    )

    part =
      Wish.during(:between(shift.from, shift.until), :except(dates, :months(shift.skipped_months)))
    wish = if shift.is_added { :plus(wish, part) } else { :except(wish, part) }
  }

  wish
}

test "a rota by weekday or by day of the month is never refused" (
  shifts: [Shift; 4],
  by_weekday: Bool,
  start: Date,
) {
  wish = rota(shifts, by_weekday, by_day: not by_weekday)
  _ = wish.schedule().cron_lines()
  expect_right_answer(wish, start)
}

test "a rota by both gets exact lines or a true reason" (shifts: [Shift; 3], start: Date) {
  expect_right_answer(rota(shifts, by_weekday: true, by_day: true), start)
}

fn expect_true_day_field_reason(wish: Wish, refusal: DayFieldRefusal) {
  DayFieldRefusal { at, fires_on, skips_same_day, also_fires_on, skips_same_weekday } = refusal
  expect wish.wants(fires_on, at) and not wish.wants(skips_same_day, at)
  expect wish.wants(also_fires_on, at) and not wish.wants(skips_same_weekday, at)
  expect skips_same_day.day == fires_on.day
  expect skips_same_weekday.weekday() == also_fires_on.weekday()
  for date in [fires_on, skips_same_day, also_fires_on, skips_same_weekday] {
    expect date.month == fires_on.month and "{refusal}".contains(spelled(date))
  }
}

test "with one day field, a schedule gets its usual lines or a true reason" (
  drawn: Wish,
  shifts: [Shift; 3],
) {
  wish = each(drawn, rota(shifts, by_weekday: true, by_day: true))
  schedule = wish.schedule()
  lines = schedule.cron_lines_with(:one_day_field) catch failure {
    return match failure {
      DayFieldRefusal(refusal) => expect_true_day_field_reason(wish, refusal)
      Refusal(refusal) => expect_true_reason(wish, refusal)
    }
  }

  expect have_one_day_field(lines) and lines == schedule.cron_lines()
}

pub fn all_times() -> List<Time> {
  List.filled_by(1440, minute => Time(minute / 60, minute % 60))
}

// Says whether, in the period's last month, some run has both its day and its weekday skipped.
// With one day field, they can be those of two different runs.
pub fn is_impossible(wish: Wish, first: Date, last: Date, fields: DayFields) -> Bool {
  dates = first.through(last).filter(date => date.month == last.month)
  all_times().any(now => {
    skipped = dates.filter(date => not wish.wants(date, now))
    runs = dates.filter(date => wish.wants(date, now))
    need_weekday = runs.filter(date => skipped.any(other => other.day == date.day))
    need_day = runs.filter(date => skipped.any(other => other.weekday() == date.weekday()))
    match fields {
      :both_day_fields => need_day.any(date => need_weekday.has(date))
      :one_day_field => not need_day.is_empty() and not need_weekday.is_empty()
    }
  })
}
