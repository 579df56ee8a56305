// Times and dates as cron sees them: by the clock on the wall, with no time zone.

import time { Date, Year }

pub const minutes_per_day = 24 * 60
pub const minutes_per_week = 7 * minutes_per_day
pub const year_count = 10_000

pub type Hour = Int where 0 <= it <= 23
pub type Minute = Int where 0 <= it <= 59
pub type MonthNumber = Int where 1 <= it <= 12
pub type DayOfMonth = Int where 1 <= it <= 31
pub type WeekdayNumber = Int where 0 <= it <= 6  // As in cron, Sunday is 0.

pub table Weekday | number: WeekdayNumber | title: Str {
  sunday          | 0                     | "Sunday"
  monday          | 1                     | "Monday"
  tuesday         | 2                     | "Tuesday"
  wednesday       | 3                     | "Wednesday"
  thursday        | 4                     | "Thursday"
  friday          | 5                     | "Friday"
  saturday        | 6                     | "Saturday"
}

pub table Month | number: MonthNumber {
  january       | 1
  february      | 2
  march         | 3
  april         | 4
  may           | 5
  june          | 6
  july          | 7
  august        | 8
  september     | 9
  october       | 10
  november      | 11
  december      | 12
}

// A time of day, to the minute.
pub data Time { hour: Hour, minute: Minute }

pub fn Time.new(hour: Hour, minute: Minute = 0) -> Time { Time { hour, minute } }

// Returns none if there's no such time, which suits numbers that come from outside.
pub fn Time.of(hour: Int, minute: Int) -> Time? {
  claim (result is not none) == (0 <= hour < 24 and 0 <= minute < 60)
  claim if result is some(found) { found.hour == hour and found.minute == minute }

  Time { hour: try Hour.of(hour), minute: try Minute.of(minute) }
}

// Returns how long after `earlier` the clock next shows this time, which is 0 if they're the same.
pub fn Time.minutes_after(self, earlier: Time) -> Int {
  (@since_midnight() - earlier.since_midnight()).floor_mod(minutes_per_day)
}

pub fn Time.since_midnight(self) -> Int { @hour * 60 + @minute }

pub Time is Shown {
  fn text(self) -> Text { "{@hour.zero_pad(2)}:{@minute.zero_pad(2)}" }
}

// Returns the most days that a month ever has.
pub fn longest(month: MonthNumber) -> DayOfMonth { time.days_in_month(2024, month) }

pub fn day_before(date: Date) -> Date {
  proved require date > Date { year: 0, month: 1, day: 1 }

  claim every other: Date { (other <= result) == (other < date) }
  claim never panics

  before = date.plus_days(-1) else panic("only the first date has none before it")
  prove every other: Date { (other <= before) == (other < date) } by {
    time.epoch_day_is_monotonic(other, date)
  }

  before
}

// Returns a year's dates in order.
pub fn dates_in(year: Year) -> List<Date> {
  claim every date: Date { result.has(date) == (date.year == year) }
  claim result.is_sorted()

  var dates = List<Date>()
  dates.reserve(366)
  for month in 1..13 {
    for day in 1..time.days_in_month(year, month) + 1 {
      invariant every date: Date {
        dates.has(date) == (date.year == year and (date.month, date.day) < (month, day))
      }

      dates.push(Date { year, month, day })
    }
  }

  dates
}

// All that a cron line can know of a date. Each of these comes round, even Sunday, February 29.
pub data CronDate { month: MonthNumber, day: DayOfMonth, weekday: WeekdayNumber }
  where day <= longest(month)

pub fn CronDate.of(date: Date) -> CronDate {
  CronDate { month: date.month, day: date.day, weekday: date.weekday() % 7 }
}

pub fn CronDate.all() -> List<CronDate> {
  claim every date: CronDate { result.has(date) }

  var dates = List<CronDate>()
  for month in 1..13 {
    for day in 1..longest(month) + 1 {
      for weekday in 0..7 {
        invariant every date: CronDate {
          if (date.month, date.day, date.weekday) < (month, day, weekday) { dates.has(date) }
        }

        dates.push(CronDate { month, day, weekday })
      }
    }
  }

  dates
}

// Any year from 1901 to 2072 would do. A recent one makes a refusal's dates easier to follow.
pub const first_example_year = 2024

// Returns a real date that looks like this to cron.
pub fn CronDate.example(self) -> Date {
  claim CronDate.of(result) == self
  claim never panics

  // Four years move a date on by five weekdays, so twelve move it on by one.
  spec first = Date { year: first_example_year, month: @month, day: @day }
  spec leaps = ((@weekday - time.weekday_of(first)) * 3).floor_mod(7)
  spec found = Date { ..first, year: first_example_year + 4 * leaps }
  prove time.epoch_day(found) == time.epoch_day(first) + 1461 * leaps
  prove CronDate.of(found) == self

  for year in first_example_year..first_example_year + 28 {
    invariant year <= found.year

    if Date.of(year, @month, @day) is some(date) and CronDate.of(date) == self { return date }
  }

  panic("each date falls on each weekday within 28 years")
}

// Returns all the dates that look like this to cron, with those before the examples last.
pub fn CronDate.real_dates(self) -> List<Date> {
  claim every date in result { CronDate.of(date) == self }

  var dates = List<Date>()
  for count in 0..year_count {
    year = (first_example_year + count) % year_count
    if Date.of(year, @month, @day) is some(date) and CronDate.of(date) == self { dates.push(date) }
  }

  dates
}
