import ./calendar { DayOfMonth }
import ./values { Values }

const monday = Date { year: 2027, month: 1, day: 4 }
const tuesday = Date { year: 2027, month: 1, day: 5 }

test "a chain of 200,000 parts is walked, from whichever end it was built" {
  is_added_in_front = each(false, true)
  mondays = Part.weekdays(Values.only(1))
  var rule = Rule.of(mondays)
  for _ in 0..200_000 {
    january = Rule.of(:months(Values.only(1)))
    rule = if is_added_in_front { january.joined(:both, rule) } else { rule.joined(:both, january) }
  }

  expect rule.fires_at(monday, Time(9)) and not rule.fires_at(tuesday, Time(9))
  expect rule.times_on(monday) == Times.whole_day() and rule.times_on(tuesday) == Times {}
  expect rule.suspects(monday, tuesday, Time(9)) is [(_, suspect)] and suspect == mondays
}

// One call, which makes a part or joins any two of the rules so far, counted back from the latest.
type Call = days(List<DayOfMonth>) | join(Join, Back, Back)
type Back = Int where 0 <= it <= 3

test "a rule has at most one step for each call, however often a rule is reused" (
  calls: [Call; 16],
  day: DayOfMonth,
) {
  date = Date { year: 2027, month: 1, day }
  var rules: List<Rule> = [Rule.of(:days(Values.only(1)))], wanted: List<Bool> = [day == 1]
  for call in calls {
    match call {
      :days(listed) => {
        rules.push(Rule.of(:days(Values.of(listed.map(each => each)))))
        wanted.push(listed.has(day))
      }
      :join(join, first_back, second_back) => {
        first = max(rules.size - 1 - first_back, 0)
        second = max(rules.size - 1 - second_back, 0)
        rules.push((copy rules[first]).joined(join, copy rules[second]))
        wanted.push(join.wants(wanted[first], wanted[second]))
      }
    }
  }

  for index, rule in rules {
    expect rule.steps.size <= index + 1
    expect rule.fires_at(date, Time(9)) == wanted[index]
    expect rule.times_on(date).has(Time(9)) == wanted[index]
  }
}
