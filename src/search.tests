import ./date_set { DateSet }
import /tests/helpers { date }

fn rule_of(listed: [Str]) -> Rule {
  Rule.of(:dates(Frozen.of(DateSet.of(listed.map(text => date(text))))))
}

fn no_times() -> TimesByDate { Map.of(CronDate.all(), each => (each, Times {})) }

// Searches for the listed dates, since nothing is expected on any.
fn nearest(listed: [Str], side: Side, from: Str) -> Date? {
  rule = rule_of(listed)
  nearest_surprise(rule, YearKinds.of(rule), no_times(), side, date(from))
}

test "the nearest surprise on each side is found, and not one on the date itself" {
  listed = ["2027-03-01", "2027-03-14", "2027-03-15", "2027-03-16", "2027-03-31"]
  expect nearest(listed, :before, "2027-03-15") == date("2027-03-14")
  expect nearest(listed, :after, "2027-03-15") == date("2027-03-16")
}

test "a search reaches the ends of the calendar, and stops there" {
  ends = ["0000-01-01", "9999-12-31"]
  expect nearest(ends, :before, ends[1]) == date(ends[0])
  expect nearest(ends, :after, ends[0]) == date(ends[1])
  expect nearest(ends, :before, ends[0]) is none and nearest(ends, :after, ends[1]) is none
}

test "a year that was only partly searched doesn't stand for others like it" {
  rule = rule_of([])
  leap_day = date("2028-02-29")
  others = CronDate.all().filter(each => each != CronDate.of(leap_day))
  expected = Map.of(others, each => (each, Times {}))
  kinds = YearKinds.of(rule)
  expect nearest_surprise(rule, kinds, expected, :after, leap_day) == date("2056-02-29")
  expect nearest_surprise(rule, kinds, expected, :before, leap_day) == date("2000-02-29")
}

test "a search of the whole calendar goes on from the year 0, up to where it started" {
  in_order = ["2024-01-01", "9999-12-31", "0000-01-01", "2023-01-01", "2023-12-31"]
  for index, first in in_order {
    expect surprise_anywhere(rule_of(in_order[index..]), no_times(), 2024) == date(first)
  }

  expect surprise_anywhere(rule_of([]), no_times(), 2024) is none
}
