// A product of field values, which is what one cron line can fire at.

import ./calendar { longest }
import ./field { Field }
import ./line { Line }
import ./values { Values }

// The two day fields taken together. A date is included if either set has it, so that the union of
// two of these is another.
pub data Days { of_month: Values = Values {}, of_week: Values = Values {} }

const every_day = Days { of_month: Field.day.all_values() }

// Leaves out the days that a month of this length doesn't have. What's left is spelled in just one
// way, so that equal sets compare as equal.
pub fn Days.within(self, length: calendar.DayOfMonth) -> Days {
  existing = Values.range(1, length)
  of_month = @of_month.intersection(existing)
  if of_month == existing or @of_week == Field.weekday.all_values() { return every_day }
  Days { of_month, of_week: @of_week }
}

pub data Product { minutes: Values, hours: Values, days: Days, months: Values }

// In a line, a day field that isn't used has to be `*`.
pub fn Product.line(self) -> Line {
  Line {
    minutes: @minutes,
    hours: @hours,
    days: if @days.of_month.is_empty() { Field.day.all_values() } else { @days.of_month },
    months: @months,
    weekdays: if @days.of_week.is_empty() { Field.weekday.all_values() } else { @days.of_week },
  }
}
