// Splits a timetable into products of field values, no two of which share a minute.

import ./calendar { CronDate, DayOfMonth, Hour, Minute, MonthNumber, Time, longest }
import ./field { Field }
import ./product { Days, Product, holders }
import ./refusal { DayClash, Refusal }
import ./times { Times }
import ./timetable { Timetable }
import ./values { Values }

// Each product is for one hour of one month. A time that's wanted both on some days of the month
// and on some weekdays gets one product for both, since two lines would fire twice when they met.
pub fn into_products(wanted: Timetable) -> List<Product> fails Refusal {
  claim if fails reason {
    reason is :needs_both_day_fields(clash) and is_in(clash, wanted)
  }

  claim if succeeds {
    every product in result { product.is_tidy() }
  }

  claim if succeeds {
    every date: CronDate, at: Time { holders(result, date, at) == Int(wanted.on(date).has(at)) }
  }

  if find_clash(wanted) is some(clash) { fail :needs_both_day_fields(clash) }

  var products = List<Product>()
  for month in 1..13 {
    invariant every date: CronDate, at: Time {
      holders(products, date, at) == Int(date.month < month and wanted.on(date).has(at))
    }

    products.append(MonthPlan.of(wanted, month).products())
  }

  products
}

// Splits one month, given the days on which each time is wanted.
pub fn month_into_products(month: MonthNumber, days_at: pure fn(Time) -> Days) -> List<Product> {
  claim every product in result { product.is_tidy() }
  claim every date: CronDate, at: Time {
    holders(result, date, at) == Int(date.month == month and days_at(at).has(date))
  }

  var by_day = [Times {}; 32], by_weekday = [Times {}; 7]
  for day in 1..32 {
    by_day[day] = Times.matching(at => days_at(at).of_month.has(day))
  }

  for weekday in 0..7 {
    by_weekday[weekday] = Times.matching(at => days_at(at).of_week.has(weekday))
  }

  MonthPlan { month, by_day, by_weekday }.products()
}

// Say whether a time is wanted on all of a month's dates with one day of the month, or one weekday.
spec fn is_wanted_by_day(wanted: Timetable, month: Int, day: Int, at: Time) -> Bool {
  every date: CronDate {
    if date.month == month and date.day == day { wanted.on(date).has(at) }
  }
}

spec fn is_wanted_by_weekday(wanted: Timetable, month: Int, weekday: Int, at: Time) -> Bool {
  every date: CronDate {
    if date.month == month and date.weekday == weekday { wanted.on(date).has(at) }
  }
}

spec fn is_reachable(wanted: Timetable, date: CronDate, at: Time) -> Bool {
  is_wanted_by_day(wanted, date.month, date.day, at)
    or is_wanted_by_weekday(wanted, date.month, date.weekday, at)
}

// The times that are wanted on a day of the month whatever its weekday, and on a weekday whatever
// its day of the month. No line can fire at any others.
type MonthPlan { month: MonthNumber, by_day: [Times; 32], by_weekday: [Times; 7] }

spec fn MonthPlan.has(self, date: CronDate, at: Time) -> Bool {
  date.month == @month and (@by_day[date.day].has(at) or @by_weekday[date.weekday].has(at))
}

fn MonthPlan.of(wanted: Timetable, month: MonthNumber) -> MonthPlan {
  claim result.month == month
  claim every date: CronDate, at: Time {
    result.has(date, at) == (date.month == month and is_reachable(wanted, date, at))
  }

  var by_day = [Times.whole_day(); 32], by_weekday = [Times.whole_day(); 7]
  for day in 1..longest(month) + 1 {
    for weekday in 0..7 {
      invariant every each in 0..32 {
        every at: Time {
          by_day[each].has(at) == every date: CronDate {
            if date.month == month
                and date.day == each
                and (date.day, date.weekday) < (day, weekday) {
              wanted.on(date).has(at)
            }
          }
        }
      }

      invariant every each in 0..7 {
        every at: Time {
          by_weekday[each].has(at) == every date: CronDate {
            if date.month == month
                and date.weekday == each
                and (date.day, date.weekday) < (day, weekday) {
              wanted.on(date).has(at)
            }
          }
        }
      }

      times = wanted.on(CronDate { month, day, weekday })
      by_day[day] = by_day[day].intersection(times)
      by_weekday[weekday] = by_weekday[weekday].intersection(times)
    }
  }

  MonthPlan { month, by_day, by_weekday }
}

fn MonthPlan.products(self) -> List<Product> {
  claim every product in result { product.is_tidy() }
  claim every date: CronDate, at: Time { holders(result, date, at) == Int(@has(date, at)) }

  var products = List<Product>()
  for hour in 0..24 {
    invariant every product in products { product.is_tidy() }
    invariant every date: CronDate, at: Time {
      holders(products, date, at) == Int(at.hour < hour and @has(date, at))
    }

    groups = @minutes_by_days(hour)
    for days, minutes in groups {
      invariant every product in products { product.is_tidy() }
      invariant every date: CronDate, at: Time {
        holders(products, date, at) == Int(
          @has(date, at) and (at.hour < hour or (at.hour == hour and not _rest.has(@days_at(at))))
        )
      }

      products.push(Product {
        minutes,
        hours: Values.only(hour),
        days,
        months: Values.only(@month),
      })
    }
  }

  products
}

// Groups the minutes of an hour by the days on which they're wanted.
fn MonthPlan.minutes_by_days(self, hour: Hour) -> Map<Days, Values> {
  claim every days, minutes in result {
    days.is_tidy(longest(@month)) and Field.minute.can_list(minutes)
  }

  claim every days, minutes in result {
    every minute: Minute {
      minutes.has(minute) == (@days_at(Time { hour, minute }) == days)
    }
  }

  claim every minute: Minute {
    @days_at(Time { hour, minute }) == Days {} or result.has(@days_at(Time { hour, minute }))
  }

  var groups = Map<Days, Values>()
  for minute in 0..60 {
    invariant every days, minutes in groups {
      days.is_tidy(longest(@month)) and Field.minute.can_list(minutes)
    }

    invariant every days, minutes in groups {
      every each: Minute {
        minutes.has(each) == (each < minute and @days_at(Time(hour, each)) == days)
      }
    }

    invariant every each in 0..minute {
      @days_at(Time(hour, each)) == Days {} or groups.has(@days_at(Time(hour, each)))
    }

    days = @days_at(Time(hour, minute))
    if days == Days {} { continue }
    edit minutes = groups.get_or_insert(days, Values {})
    proof Field.minute.can_list_one_more(minutes, minute)
    minutes = minutes.union(Values.only(minute))
  }

  groups
}

fn MonthPlan.days_at(self, at: Time) -> Days {
  claim result == Days {} or result.is_tidy(longest(@month))
  claim every date: CronDate {
    if date.month == @month { result.has(date) == @has(date, at) }
  }

  claim never panics
  claim terminates

  var days = Days {}
  for day in 1..longest(@month) + 1 {
    invariant every each: DayOfMonth {
      days.of_month.has(each) == (each < day and @by_day[each].has(at))
    }

    if @by_day[day].has(at) { days.of_month = days.of_month.union(Values.only(day)) }
  }

  for weekday in 0..7 {
    invariant days.has_real_weekdays()
    invariant every each in 0..7 {
      days.of_week.has(each) == (each < weekday and @by_weekday[each].has(at))
    }

    if @by_weekday[weekday].has(at) { days.of_week = days.of_week.union(Values.only(weekday)) }
  }

  proof days.within_makes_tidy(longest(@month))
  days.within(longest(@month))
}

spec fn is_in(clash: DayClash, wanted: Timetable) -> Bool {
  fired = CronDate.of(clash.fires_on)
  same_day = CronDate.of(clash.skips_same_day)
  same_weekday = CronDate.of(clash.skips_same_weekday)
  wanted.on(fired).has(clash.at)
    and not wanted.on(same_day).has(clash.at)
    and not wanted.on(same_weekday).has(clash.at)
    and (same_day.month, same_day.day) == (fired.month, fired.day)
    and (same_weekday.month, same_weekday.weekday) == (fired.month, fired.weekday)
}

// Looks for a wanted minute that neither day field can reach without bringing in an unwanted one.
fn find_clash(wanted: Timetable) -> DayClash? {
  claim if result is some(clash) { is_in(clash, wanted) }
  claim if result is none {
    every date: CronDate, at: Time {
      if wanted.on(date).has(at) { is_reachable(wanted, date, at) }
    }
  }

  for month in 1..13 {
    plan = MonthPlan.of(wanted, month)
    for day in 1..longest(month) + 1 {
      for weekday in 0..7 {
        invariant every date: CronDate, at: Time {
          if (date.month, date.day, date.weekday) < (month, day, weekday)
              and wanted.on(date).has(at) {
            is_reachable(wanted, date, at)
          }
        }

        date = CronDate { month, day, weekday }
        reachable = plan.by_day[day].union(plan.by_weekday[weekday])
        if wanted.on(date).difference(reachable).first() is some(at) {
          return clash_at(wanted, date, at)
        }
      }
    }
  }

  none
}

fn clash_at(wanted: Timetable, date: CronDate, at: Time) -> DayClash {
  proved require not is_reachable(wanted, date, at)

  claim if wanted.on(date).has(at) { is_in(result, wanted) }
  claim never panics

  skipped =
    CronDate.all().filter(other => other.month == date.month and not wanted.on(other).has(at))
  same_day = skipped.first_where(other => other.day == date.day)
    else panic("the day of the month doesn't reach this time")

  same_weekday = skipped.first_where(other => other.weekday == date.weekday)
    else panic("the weekday doesn't reach this time")

  DayClash {
    at,
    fires_on: date.example(),
    skips_same_day: same_day.example(),
    skips_same_weekday: same_weekday.example(),
  }
}
