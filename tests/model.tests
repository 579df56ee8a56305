// A plain model of a schedule, which drawn_schedules.tests and drawn_periods.tests compare the
// package with.

import cronlines { DayFields, DayOfMonth, Month, Schedule, Time, Weekday, YearClash }
import time { Date }

// Few numbers divide a week, so some intervals are made from its factors, and some nearly so.
pub type Interval = minutes(Count) | weekly(Count) | fortnightly(Count)
pub type Count = Int where 1 <= it <= 100_000

fn Interval.in_minutes(self) -> Int {
  match self {
    :minutes(count) => count
    :weekly(count) => 10_080 / count.gcd(10_080)
    :fortnightly(count) => 20_160 / count.gcd(20_160)
  }
}

// Dates from all of the calendar seldom meet, so some are drawn from a few years.
pub type Day = far(Date) | near(Offset)
pub type Offset = Int where 0 <= it <= 1500

pub fn Day.date(self) -> Date {
  match self {
    :far(date) => date
    :near(offset) =>
      Date.from_day_number(Date { year: 2026, month: 12, day: 1 }.day_number() + offset)
  }
}

pub type Wish =
  | at(List<Time>)
  | every(Interval, Time, Date)
  | between(Time, Time)
  | every_between(Interval, Time, Time)
  | weekly_between(Weekday, Time, Weekday, Time)
  | repeating(Count, Interval, Time, Date)
  | every_other_week(Date)
  | weekdays(List<Weekday>)
  | days(List<DayOfMonth>)
  | days_from_end(List<DayOfMonth>)
  | months(List<Month>)
  | dates(List<Day>)
  | run(Day, Day)
  | plus(Wish, Wish)
  | during(Wish, Wish)
  | except(Wish, Wish)

pub fn Wish.schedule(self) -> Schedule {
  match self {
    :at(times) => cronlines.at(times)
    :every(interval, through, on) => cronlines.every(1m * interval.in_minutes(), through, on)
    :between(from, until) => cronlines.between(from, until)
    :every_between(interval, from, until) =>
      cronlines.every_between(1m * interval.in_minutes(), from, until)
    :weekly_between(from_day, from, until_day, until) =>
      cronlines.weekly_between(from_day, from, until_day, until)
    :repeating(length, interval, from, on) =>
      cronlines.repeating(1m * length, 1m * interval.in_minutes(), from, on)
    :every_other_week(starting) => cronlines.every_other_week(starting)
    :weekdays(listed) => cronlines.weekdays(listed)
    :days(listed) => cronlines.days(listed)
    :days_from_end(listed) => cronlines.days_from_end(listed)
    :months(listed) => cronlines.months(listed)
    :dates(listed) => cronlines.dates(listed.map(day => day.date()))
    :run(a, b) => cronlines.dates_through(min(a.date(), b.date()), max(a.date(), b.date()))
    :plus(a, b) => a.schedule().plus(b.schedule())
    :during(a, b) => a.schedule().during(b.schedule())
    :except(a, b) => a.schedule().except(b.schedule())
  }
}

// This is the model. It calls nothing in the package.
pub fn Wish.wants(self, date: Date, now: Time) -> Bool {
  match self {
    :at(times) => times.has(now)
    :every(interval, through, on) =>
      minutes_from(on, through, date, now) % interval.in_minutes() == 0
    :between(from, until) => is_between(minute_of(now), minute_of(from), minute_of(until))
    :every_between(interval, from, until) => {
      opened = if minute_of(now) >= minute_of(from) {
        minute_of(from)
      } else {
        minute_of(from) - 1440
      }

      Wish.between(from, until).wants(date, now)
        and (minute_of(now) - opened) % interval.in_minutes() == 0
    }
    :weekly_between(from_day, from, until_day, until) => is_between(
      date.weekday() * 1440 + minute_of(now),
      iso_number(from_day) * 1440 + minute_of(from),
      iso_number(until_day) * 1440 + minute_of(until),
    )
    :repeating(length, interval, from, on) =>
      minutes_from(on, from, date, now).floor_mod(interval.in_minutes()) < length
    :every_other_week(starting) => time.days_between(starting, date).floor_div(7) % 2 == 0
    :weekdays(listed) => listed.any(weekday => iso_number(weekday) == date.weekday())
    :days(listed) => listed.has(date.day)
    :days_from_end(listed) => listed.has(time.days_between(date, date.year_month().last_day()) + 1)
    :months(listed) =>
      listed.any(month => month.name == time.month_names[date.month - 1].lower_ascii())
    :dates(listed) => listed.any(day => day.date() == date)
    :run(a, b) => time.days_between(a.date(), date) * time.days_between(b.date(), date) <= 0
    :plus(a, b) => a.wants(date, now) or b.wants(date, now)
    :during(a, b) => a.wants(date, now) and b.wants(date, now)
    :except(a, b) => a.wants(date, now) and not b.wants(date, now)
  }
}

table iso_number(weekday: Weekday) -> Int {
  :monday    => 1
  :tuesday   => 2
  :wednesday => 3
  :thursday  => 4
  :friday    => 5
  :saturday  => 6
  :sunday    => 7
}

pub fn minute_of(now: Time) -> Int { now.hour * 60 + now.minute }

fn minutes_from(start_date: Date, start: Time, date: Date, now: Time) -> Int {
  time.days_between(start_date, date) * 1440 + minute_of(now) - minute_of(start)
}

fn is_between(now: Int, from: Int, until: Int) -> Bool {
  if from < until { from <= now < until } else { from <= now or now < until }
}

// Returns the parts that tell the clash's dates apart, and aren't inside anything that doesn't.
pub fn Wish.causes(self, clash: YearClash) -> List<Wish> {
  if @wants(clash.fires_on, clash.at) == @wants(clash.skips, clash.at) { return [] }
  match self {
    :plus(a, b) | :during(a, b) | :except(a, b) => a.causes(clash) + b.causes(clash)
    else => [self]
  }
}

pub fn Wish.interval(self) -> Duration? {
  match self {
    :every(interval, _, _) | :repeating(_, interval, _, _) => 1m * interval.in_minutes()
    :every_other_week(_) => 24h * 14
    else => none
  }
}

// Few of the schedules above need many lines. These add and remove windows on chosen dates.
pub type RotaChange {
  is_added: Bool,
  from: Time,
  until: Time,
  weekdays: List<Weekday>,
  days: List<DayOfMonth>,
  skipped_months: List<Month>,
}

pub fn rota(changes: [RotaChange], by_weekday: Bool, by_day: Bool) -> Wish {
  var wish = Wish.at([])
  for change in changes {
    dates = Wish.plus(
      :weekdays(if by_weekday { change.weekdays } else { [] }),
      :days(if by_day { change.days } else { [] }),
    )

    part = Wish.during(
      :between(change.from, change.until),
      :except(dates, :months(change.skipped_months)),
    )
    wish = if change.is_added { :plus(wish, part) } else { :except(wish, part) }
  }

  wish
}

pub fn all_times() -> List<Time> {
  List.filled_by(1440, minute => Time(minute / 60, minute % 60))
}

// Says whether, in the period's last month, some run has both its day and its weekday skipped.
// With one day field, they can be those of two different runs.
pub fn is_impossible(wish: Wish, first: Date, last: Date, fields: DayFields) -> Bool {
  dates = first.through(last).filter(date => date.month == last.month)
  all_times().any(now => {
    skipped = dates.filter(date => not wish.wants(date, now))
    runs = dates.filter(date => wish.wants(date, now))
    need_weekday = runs.filter(date => skipped.any(other => other.day == date.day))
    need_day = runs.filter(date => skipped.any(other => other.weekday() == date.weekday()))
    match fields {
      :both_day_fields => need_day.any(date => need_weekday.has(date))
      :one_day_field => not need_day.is_empty() and not need_weekday.is_empty()
    }
  })
}
