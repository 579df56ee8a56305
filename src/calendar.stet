// Times and dates as cron sees them: by the clock on the wall, with no time zone.

import time { Date }

pub const minutes_per_day = 24 * 60

pub type Hour = Int where 0 <= it <= 23
pub type Minute = Int where 0 <= it <= 59
pub type MonthNumber = Int where 1 <= it <= 12
pub type DayOfMonth = Int where 1 <= it <= 31
pub type WeekdayNumber = Int where 0 <= it <= 6  // As in cron, Sunday is 0.

// A time of day, to the minute.
pub data Time { hour: Hour, minute: Minute }

pub fn Time.new(hour: Hour, minute: Minute = 0) -> Time { Time { hour, minute } }

// Returns none if there's no such time, which suits numbers that come from outside.
pub fn Time.of(hour: Int, minute: Int) -> Time? {
  Time { hour: try Hour.of(hour), minute: try Minute.of(minute) }
}

pub Time is Shown {
  fn text(self) -> Text { "{@hour.zero_pad(2)}:{@minute.zero_pad(2)}" }
}

// All that a cron line can know of a date.
pub data CronDate { month: MonthNumber, day: DayOfMonth, weekday: WeekdayNumber }

pub fn CronDate.of(date: Date) -> CronDate {
  CronDate { month: date.month, day: date.day, weekday: date.weekday() % 7 }
}
