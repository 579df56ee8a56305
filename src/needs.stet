// What a period asks of the day fields at one time of day, and which days meet that.
//
// A short period has only some of the ways in which a day of the month can fall on a weekday. The
// lines may do as they like on the others, so there's often a choice of days.

import ./calendar { CronDate, WeekdayNumber }
import ./product { Days }
import ./values { Value, Values }

// `runs` has, for each weekday, the days of the month on which there has to be a run. A day or a
// weekday is `barred` if listing it would bring in a date that's skipped.
pub data Needs { runs: [Values; 7] = [Values {}; 7], barred: Days = Days {} }

// Says whether each run can be reached by its weekday or by its day of the month.
pub spec fn Needs.can_be_met(self) -> Bool {
  every weekday in 0..7 {
    every day: Value {
      not (@runs[weekday].has(day) and @barred.of_week.has(weekday) and @barred.of_month.has(day))
    }
  }
}

// Says whether all the runs can be reached by their weekdays, or all by their days of the month.
pub spec fn Needs.can_be_met_by_one_field(self) -> Bool {
  (every weekday: WeekdayNumber, day: Value {
    not (@runs[weekday].has(day) and @barred.of_week.has(weekday))
  })
    or every weekday: WeekdayNumber, day: Value {
      not (@runs[weekday].has(day) and @barred.of_month.has(day))
    }
}

// Says whether these needs ask for all that the others do.
pub spec fn Needs.includes(self, other: Needs) -> Bool {
  every date: CronDate {
    (@has_run(date) or not other.has_run(date)) and (@bars(date) or not other.bars(date))
  }
}

pub spec fn Needs.has_run(self, date: CronDate) -> Bool { @runs[date.weekday].has(date.day) }

pub spec fn Needs.bars(self, date: CronDate) -> Bool {
  @barred.of_month.has(date.day) and @barred.of_week.has(date.weekday)
}

pub fn Needs.add(edit self, date: CronDate, is_run: Bool) {
  claim every weekday: WeekdayNumber, value: Value {
    @runs[weekday].has(value)
      == ((old self).runs[weekday].has(value)
        or (is_run and weekday == date.weekday and value == date.day))
  }

  claim every value: Value {
    @barred.of_month.has(value)
      == ((old self).barred.of_month.has(value) or (not is_run and value == date.day))
  }

  claim every value: Value {
    @barred.of_week.has(value)
      == ((old self).barred.of_week.has(value) or (not is_run and value == date.weekday))
  }

  day = Values.only(date.day)
  if is_run {
    @runs[date.weekday] = @runs[date.weekday].union(day)
  } else {
    @barred = @barred.union(Days { of_month: day, of_week: Values.only(date.weekday) })
  }
}

pub fn Needs.has_runs(self) -> Bool { @runs != [Values {}; 7] }

// Returns what the days have to do to suit two months at once.
pub fn Needs.union(self, other: Needs) -> Needs {
  claim result.includes(self) and result.includes(other)

  var runs = @runs
  for weekday in 0..7 { runs[weekday] = @runs[weekday].union(other.runs[weekday]) }

  Needs { runs, barred: @barred.union(other.barred) }
}

// Returns days that have every run, and list nothing that's barred unless that can't be helped. It
// uses one day field if it can, and then the one with fewer values.
pub fn Needs.days(self) -> Days {
  claim every date: CronDate {
    if @has_run(date) { result.has(date) }
  }

  claim if @can_be_met() { @allows(result) }
  claim if @can_be_met_by_one_field() { not result.uses_both_fields() }
  claim @has_runs() or result == Days {}

  by_day = @days_without(Values.range(0, 6))
  by_weekday = @days_without(@barred.of_week)
  is_shorter =
    by_weekday.of_month.is_empty() and by_weekday.of_week.count() < by_day.of_month.count()
  if @allows(by_day) and not is_shorter { by_day } else { by_weekday }
}

// Reaches the runs on these weekdays by their days of the month, and the rest by their weekdays.
fn Needs.days_without(self, weekdays: Values) -> Days {
  claim every weekday: Value {
    result.of_week.has(weekday)
      == (weekday < 7 and not weekdays.has(weekday) and not @runs[weekday].is_empty())
  }

  claim every day: Value {
    result.of_month.has(day)
      == any weekday in 0..7 { weekdays.has(weekday) and @runs[weekday].has(day) }
  }

  claim @has_runs() or result == Days {}

  var days = Days {}
  for weekday in 0..7 {
    if weekdays.has(weekday) {
      days.of_month = days.of_month.union(@runs[weekday])
    } else if not @runs[weekday].is_empty() {
      days.of_week = days.of_week.union(Values.only(weekday))
    }
  }

  days
}

pub fn Needs.allows(self, days: Days) -> Bool {
  claim result == every value: Value {
    not (days.of_month.has(value) and @barred.of_month.has(value))
      and not (days.of_week.has(value) and @barred.of_week.has(value))
  }

  days.of_month.intersection(@barred.of_month).first() is none
    and days.of_week.intersection(@barred.of_week).first() is none
}
