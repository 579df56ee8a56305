import zone
import /tests/helpers { date }

fn at_nine(days: Values, weekdays: Values) -> Line {
  months = Field.month.all_values()
  Line { minutes: Values.only(0), hours: Values.only(9), days, months, weekdays }
}

// Takes any bits as a field's values, with none standing for `*`.
fn listed(field: Field, bits: u64) -> Values {
  values = Values { bits }.intersection(field.all_values())
  if values.is_empty() { field.all_values() } else { values }
}

test "with one day field restricted, only that one counts" {
  fridays = at_nine(Field.day.all_values(), Values.only(5))
  expect "{fridays}" == "0 9 * * 5"
  expect fridays.fires_at(date("2027-01-08"), Time(9))
  expect not fridays.fires_at(date("2027-01-08"), Time(9, 1))
  expect not fridays.fires_at(date("2027-01-13"), Time(9))
}

test "with both day fields restricted, either is enough" {
  line = at_nine(Values.only(13), Values.only(5))
  expect "{line}" == "0 9 13 * 5"
  expect line.fires_at(date("2027-01-08"), Time(9))
  expect line.fires_at(date("2027-01-13"), Time(9))
  expect not line.fires_at(date("2027-01-14"), Time(9))
}

test "another cron reads a line's text as the line means it" (bits: [u64; 5], at: Time) {
  line = Line {
    minutes: listed(:minute, bits[0]),
    hours: listed(:hour, bits[1]),
    days: listed(:day, bits[2]),
    months: listed(:month, bits[3]),
    weekdays: listed(:weekday, bits[4]),
  }

  cron = zone.parse_cron("{line}")
  utc = zone.Zone.new_utc()
  due = Time(line.hours.list()[0], line.minutes.list()[0])
  for day in date("2028-01-01").through(date("2028-12-31")) {
    for tried in [at, due] {
      moment = day.start_of_day() + 1h * tried.hour + 1m * tried.minute
      expect cron.fires_exactly_at(utc, moment) == line.fires_at(day, tried)
    }
  }
}
