import ./values { Values }
import /tests/helpers { date }

fn period(first: Str, last: Str) -> Period { Period { first: date(first), last: date(last) } }

fn fridays() -> Rule { Rule.of(:weekdays(Values.only(5))) }

test "there's a sample for each date that cron can tell apart" {
  expect samples_of(period("2027-03-15", "2027-03-15"), fridays(), :both_day_fields).size == 1
  expect samples_of(period("2027-01-01", "2028-12-31"), fridays(), :both_day_fields).size == 731
  expect samples_of(period("0000-01-01", "9999-12-31"), fridays(), :both_day_fields).size == 366 * 7
}

test "a period ends before the date that makes a run need both day fields" {
  unlucky = fridays().joined(:both, Rule.of(:days(Values.only(13))))
  expect samples_of(period("2027-01-01", "2030-12-31"), unlucky, :both_day_fields) fails refusal
    and "{refusal}"
      == "no cron lines are exact for the whole period: from 2027-01-01, the latest "
        + "last date is 2028-08-12"
}

test "a period ends before a date that differs from one that looks the same" {
  years = period("2027-01-01", "5000-06-15")
  ended = fridays().joined(:both, Rule.of(:run(years.first, years.last)))
  expect samples_of(period("2027-01-01", "9999-12-31"), ended, :both_day_fields) fails refusal
    and "{refusal.latest_last}" == "5000-06-19"  // This is a Thursday.
}
