// Schedules that are tested in several files.

import cronlines { Schedule, Time, at, days, weekdays }

pub fn twice_a_month_and_mondays() -> Schedule {
  at([Time(6)]).during(days([1, 15])).plus(at([Time(7)]).during(weekdays([:monday])))
}

pub fn friday_the_13th() -> Schedule {
  at([Time(9)]).during(weekdays([:friday])).during(days([13]))
}

pub fn the_1st_and_mondays() -> Schedule {
  at([Time(9)]).during(days([1]).plus(weekdays([:monday])))
}
