// Splits a timetable into products of field values, no two of which share a minute.

import ./calendar { CronDate, Hour, MonthNumber, Time, longest }
import ./product { Days, Product }
import ./refusal { DayClash, Refusal }
import ./times { Times }
import ./timetable { Timetable }
import ./values { Values }

// Each product is for one hour of one month. A time that's wanted both on some days of the month
// and on some weekdays gets one product for both, since two lines would fire twice when they met.
pub fn into_products(wanted: Timetable) -> List<Product> fails Refusal {
  claim if fails reason {
    reason is :needs_both_day_fields(clash) and is_in(clash, wanted)
  }

  if find_clash(wanted) is some(clash) { fail :needs_both_day_fields(clash) }

  var products = List<Product>()
  for month in 1..=12 {
    plan = MonthPlan.of(wanted, month)
    for hour in 0..24 {
      for days, minutes in plan.minutes_by_days(hour) {
        products.push(Product {
          minutes,
          hours: Values.only(hour),
          days,
          months: Values.only(month),
        })
      }
    }
  }

  products
}

// The times that are wanted on a day of the month whatever its weekday, and on a weekday whatever
// its day of the month. No line can fire at any others.
type MonthPlan { month: MonthNumber, by_day: [Times; 32], by_weekday: [Times; 7] }

fn MonthPlan.of(wanted: Timetable, month: MonthNumber) -> MonthPlan {
  var by_day = [Times.whole_day(); 32], by_weekday = [Times.whole_day(); 7]
  for day in 1..=longest(month) {
    for weekday in 0..7 {
      times = wanted.on(CronDate { month, day, weekday })
      by_day[day] = by_day[day].intersection(times)
      by_weekday[weekday] = by_weekday[weekday].intersection(times)
    }
  }

  MonthPlan { month, by_day, by_weekday }
}

// Groups the minutes of an hour by the days on which they're wanted.
fn MonthPlan.minutes_by_days(self, hour: Hour) -> Map<Days, Values> {
  var groups = Map<Days, Values>()
  for minute in 0..60 {
    days = @days_at(Time(hour, minute))
    if days == Days {} { continue }
    edit minutes = groups.get_or_insert(days, Values {})
    minutes = minutes.union(Values.only(minute))
  }

  groups
}

fn MonthPlan.days_at(self, at: Time) -> Days {
  var days = Days {}
  for day in 1..=longest(@month) {
    if @by_day[day].has(at) { days.of_month = days.of_month.union(Values.only(day)) }
  }

  for weekday in 0..7 {
    if @by_weekday[weekday].has(at) { days.of_week = days.of_week.union(Values.only(weekday)) }
  }

  days.within(longest(@month))
}

spec fn is_in(clash: DayClash, wanted: Timetable) -> Bool {
  fired = CronDate.of(clash.fires_on)
  same_day = CronDate.of(clash.skips_same_day)
  same_weekday = CronDate.of(clash.skips_same_weekday)
  wanted.on(fired).has(clash.at)
    and not wanted.on(same_day).has(clash.at)
    and not wanted.on(same_weekday).has(clash.at)
    and (same_day.month, same_day.day) == (fired.month, fired.day)
    and (same_weekday.month, same_weekday.weekday) == (fired.month, fired.weekday)
}

// Looks for a wanted minute that neither day field can reach without bringing in an unwanted one.
fn find_clash(wanted: Timetable) -> DayClash? {
  claim if result is some(clash) { is_in(clash, wanted) }

  for month in 1..=12 {
    plan = MonthPlan.of(wanted, month)
    for day in 1..=longest(month) {
      for weekday in 0..7 {
        date = CronDate { month, day, weekday }
        reachable = plan.by_day[day].union(plan.by_weekday[weekday])
        if wanted.on(date).difference(reachable).first() is some(at) {
          return clash_at(wanted, date, at)
        }
      }
    }
  }

  none
}

fn clash_at(wanted: Timetable, date: CronDate, at: Time) -> DayClash {
  claim if wanted.on(date).has(at) { is_in(result, wanted) }

  skipped =
    CronDate.all().filter(other => other.month == date.month and not wanted.on(other).has(at))
  same_day = skipped.first_where(other => other.day == date.day)
    else panic("the day of the month doesn't reach this time")

  same_weekday = skipped.first_where(other => other.weekday == date.weekday)
    else panic("the weekday doesn't reach this time")

  DayClash {
    at,
    fires_on: wanted.example(date),
    skips_same_day: wanted.example(same_day),
    skips_same_weekday: wanted.example(same_weekday),
  }
}
