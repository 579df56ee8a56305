import ./calendar { Time }
import ./product { Days, Product }
import ./rule { Rule }
import ./values { Values }

fn at_nine(days: Days) -> Line {
  Product {
    minutes: Values.only(0),
    hours: Values.only(9),
    days,
    months: Values.range(1, 12),
  }.line()
}

fn nine_on_mondays_and_firsts() -> Timetable {
  dates = Rule.of(:weekdays(Values.only(1))).joined(:either, Rule.of(:days(Values.only(1))))
  nine = Rule.of(:daily(Frozen.of(Times.matching(at => at == Time(9)))))
  Timetable.of(nine.joined(:both, dates))
}

const mondays = Days { of_week: Values.only(1) }
const firsts = Days { of_month: Values.only(1) }

test "an exact answer passes" {
  expect is_exact([at_nine(mondays.union(firsts))], nine_on_mondays_and_firsts())
}

test "a missed, an extra or a doubled minute doesn't" {
  wanted = nine_on_mondays_and_firsts()
  expect not is_exact([], wanted)
  expect not is_exact([at_nine(mondays)], wanted)
  expect not is_exact([at_nine(Days { ..mondays, of_month: Values.range(1, 2) })], wanted)
  expect not is_exact([at_nine(mondays), at_nine(firsts)], wanted)
}
