// The terms in which the package's calls say which minutes they give. They're kept apart from the
// code, and don't use cron's numbers for weekdays and months, so that a slip there can't hide here.

import time { Date }
import ./calendar { Month, Time, Weekday }
import ./cycle { minute_number }

pub spec fn is_whole_minutes(given: Duration) -> Bool {
  given.micros() > 0 and given.micros() % 60_000_000 == 0
}

// Says whether a minute is in a window of a day or a week. If it doesn't end after it starts, it
// runs on into the next.
pub spec fn is_within(now: Int, from: Int, until: Int) -> Bool {
  if from < until { from <= now < until } else { from <= now or now < until }
}

pub spec fn minute_of_day(at: Time) -> Int { at.hour * 60 + at.minute }

pub spec fn is_earlier(date: Date, at: Time, other_date: Date, other_at: Time) -> Bool {
  date < other_date or (date == other_date and minute_of_day(at) < minute_of_day(other_at))
}

pub spec fn minute_of_week(weekday: Weekday, at: Time) -> Int {
  days_after_monday(weekday) * 1440 + minute_of_day(at)
}

spec fn days_after_monday(weekday: Weekday) -> Int {
  match weekday {
    :monday => 0
    :tuesday => 1
    :wednesday => 2
    :thursday => 3
    :friday => 4
    :saturday => 5
    :sunday => 6
  }
}

pub spec fn weekday_of(date: Date) -> Weekday {
  week: [Weekday] = [:monday, :tuesday, :wednesday, :thursday, :friday, :saturday, :sunday]
  week[time.weekday_of(date) - 1]
}

pub spec fn month_of(date: Date) -> Month {
  year: [Month] = [
    :january,
    :february,
    :march,
    :april,
    :may,
    :june,
    :july,
    :august,
    :september,
    :october,
    :november,
    :december,
  ]

  year[date.month - 1]
}

pub proof fn weeks_repeat(start: Date, from: Time, date: Date, now: Time) {
  claim (minute_number(date, now) - minute_number(start, from)).floor_mod(10_080)
    == (minute_of_week(weekday_of(date), now) - minute_of_week(weekday_of(start), from)).floor_mod(
      10_080
    )

  prove days_after_monday(weekday_of(date)) == time.weekday_of(date) - 1
  prove days_after_monday(weekday_of(start)) == time.weekday_of(start) - 1
}
