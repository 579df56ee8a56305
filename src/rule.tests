import ./values { Values }

const monday = Date { year: 2027, month: 1, day: 4 }
const tuesday = Date { year: 2027, month: 1, day: 5 }

test "a chain of 200,000 parts is walked, from whichever end it was built" {
  is_added_in_front = each(false, true)
  mondays = Part.weekdays(Values.only(1))
  var rule = Rule.of(mondays)
  for _ in 0..200_000 {
    january = Rule.of(:months(Values.only(1)))
    rule = if is_added_in_front { january.joined(:both, rule) } else { rule.joined(:both, january) }
  }

  expect rule.fires_at(monday, Time(9)) and not rule.fires_at(tuesday, Time(9))
  expect rule.times_on(monday) == Times.whole_day() and rule.times_on(tuesday) == Times {}
  expect rule.cause_of_difference(monday, tuesday, Time(9)) == mondays
}

test "where both sides differ, the first is the cause, whichever is longer" {
  mondays = Part.weekdays(Values.only(1))
  fourths = Part.days(Values.only(4))
  short = Rule.of(mondays)
  long = Rule.of(fourths).joined(:both, Rule.of(:months(Values.only(1))))
  expect short.joined(:either, long).cause_of_difference(monday, tuesday, Time(9)) == mondays
  expect long.joined(:either, short).cause_of_difference(monday, tuesday, Time(9)) == fourths
}
