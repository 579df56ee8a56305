// Why no set of cron lines can express a schedule. Each reason comes with dates that show it.

import time { Date }
import ./calendar { CronDate, Time, Weekday }

pub type Refusal =
  // A day of the month and a day of the week have to match together, as on Friday the 13th.
  needs_both_day_fields(DayClash)

// The schedule fires on one date, but skips another with the same day of the month, and another
// with the same weekday. All three are in the same month, though not always in the same year.
pub data DayClash { at: Time, fires_on: Date, skips_same_day: Date, skips_same_weekday: Date }

pub Refusal is Shown {
  fn text(self) -> Text {
    match self {
      :needs_both_day_fields(clash) => "cron accepts either day field when both are restricted, "
        + "but this schedule needs both to match: it fires at {clash.at} on {named(clash.fires_on)}, "
        + "but not on {named(clash.skips_same_day)} or {named(clash.skips_same_weekday)}"
    }
  }
}

fn named(date: Date) -> Text { "{Weekday.all[CronDate.of(date).weekday].title} {date}" }
