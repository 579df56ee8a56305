// One cron expression, and what cron takes it to mean.

import time { Date }
import ./calendar { CronDate, Time }
import ./crontab
import ./field { Field }
import ./times { Times }
import ./values { Values }

// The five fields of a cron line. It prints as they're written in a crontab.
pub type Line {
  internal minutes: Values,
  internal hours: Values,
  internal days: Values,
  internal months: Values,
  internal weekdays: Values,
}
  where Field.minute.can_list(minutes)
    and Field.hour.can_list(hours)
    and Field.day.can_list(days)
    and Field.month.can_list(months)
    and Field.weekday.can_list(weekdays)

pub Line is Equal

pub Line is Shown {
  fn text(self) -> Text {
    claim crontab.is_portable(result)
    claim crontab.has_a_star_day_field(result) == not @restricts_both_day_fields()
    claim every date: Date, at: Time { crontab.runs_at(result, date, at) == @fires_at(date, at) }

    fields = [
      Field.minute.write(@minutes),
      Field.hour.write(@hours),
      Field.day.write(@days),
      Field.month.write(@months),
      Field.weekday.write(@weekdays),
    ]

    fields.join(" ")
  }
}

// Says whether cron runs this line at that minute.
pub fn Line.fires_at(self, date: Date, at: Time) -> Bool {
  @matches_date(CronDate.of(date)) and @matches_time(at)
}

// Says whether neither day field is `*`.
pub fn Line.restricts_both_day_fields(self) -> Bool {
  @days != Field.day.all_values() and @weekdays != Field.weekday.all_values()
}

internal fn Line.matches_time(self, at: Time) -> Bool {
  @hours.has(at.hour) and @minutes.has(at.minute)
}

// Returns the times at which the line fires on any date that it matches.
internal fn Line.times(self) -> Times {
  claim every at: Time { result.has(at) == @matches_time(at) }

  var times = Times {}
  for hour in 0..24 {
    if @hours.has(hour) { times.by_hour[hour] = @minutes }
  }

  times
}

// When both day fields are restricted, cron accepts a date that matches either.
internal fn Line.matches_date(self, date: CronDate) -> Bool {
  if not @months.has(date.month) { return false }

  if @restricts_both_day_fields() {
    @days.has(date.day) or @weekdays.has(date.weekday)
  } else {
    @days.has(date.day) and @weekdays.has(date.weekday)
  }
}
