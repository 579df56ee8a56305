// The lines and refusals that schedules get with the option for one day field on a line.

import cronlines {
  DayFieldRefusal, Schedule, Time, at, dates, days, days_from_end, every, months, weekdays,
  workdays, yearly,
}
import ./helpers { date }

fn texts(schedule: Schedule) -> List<Text> {
  schedule.cron_lines_with(:one_day_field).map(line => "{line}")
}

fn reason(schedule: Schedule) -> Text {
  lines = texts(schedule) catch refusal { return "{refusal}" }
  panic("it wasn't refused, and gave {lines}")
}

fn twice_a_month_and_mondays() -> Schedule {
  at([Time(6)]).during(days([1, 15])).plus(at([Time(7)]).during(weekdays([:monday])))
}

fn friday_the_13th() -> Schedule { at([Time(9)]).during(weekdays([:friday])).during(days([13])) }

fn the_1st_and_mondays() -> Schedule { at([Time(9)]).during(days([1]).plus(weekdays([:monday]))) }

test "lines for all time that each have one day field are kept" {
  expect texts(at([Time(9)]).during(weekdays(workdays))) == ["0 9 * * 1-5"]
  expect texts(every(90m)) == ["0 */3 * * *", "30 1-22/3 * * *"]
  expect texts(twice_a_month_and_mondays()) == ["0 6 1,15 * *", "0 7 * * 1"]
  expect texts(at([Time(9)]).during(yearly(:february, 30))).is_empty()
}

test "one time of day can use each day field in a different month" {
  schedule = yearly(:may, 1).plus(weekdays([:monday]).during(months([:june])))
  expect texts(schedule) == ["* * 1 5 *", "* * * 6 1"]
}

test "a day that the month doesn't have needs no day field" {
  schedule = days([31]).plus(weekdays([:monday]).during(months([:april])))
  expect texts(schedule) == ["* * 31 * *", "* * * 4 1"]
}

test "Friday the 13th is refused for all time, with no word of a cron that accepts either field" {
  expect reason(friday_the_13th())
    == "a line may restrict only one day field, but this schedule needs both to match: it fires at "
      + "09:00 on Friday 2034-01-13, but not on Sunday 2030-01-13 or Friday 2027-01-01"
}

test "the 1st and also Mondays is refused for all time, since two lines would meet" {
  expect reason(the_1st_and_mondays())
    == "a line may restrict only one day field, but this schedule needs both, and a line for each "
      + "would fire twice when they meet: it fires at 09:00 on Monday 2034-01-02 but not on Sunday "
      + "2028-01-02, and on Sunday 2034-01-01 but not on Sunday 2028-01-02"
}

test "a refusal's dates are in a month that needs both day fields" {
  (listed, month) =
    each((days([31]), 5), (every(1m).except(days([31])), 5), (yearly(:february, 29), 2))
  schedule = listed.plus(weekdays([:monday])).during(months([:february, :april, :may]))
  expect texts(schedule) fails DayFieldRefusal(refusal) and refusal.fires_on.month == month
}

test "a refusal that's about the year is the same as without the option" {
  schedule = each(every(5h), days_from_end([1]), dates([date("2027-03-15")]))
  expect reason(schedule) == helpers.reason(schedule)
}

test "allowing both day fields is the same as giving no option" {
  expect the_1st_and_mondays().cron_lines_with(:both_day_fields)
    == the_1st_and_mondays().cron_lines()
  expect friday_the_13th().cron_lines_with(:both_day_fields) fails :needs_both_day_fields(_)
}
