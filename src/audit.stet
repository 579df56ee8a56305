// The last check of an answer, which takes nothing on trust from splitting and merging.

import ./calendar { CronDate }
import ./line { Line }
import ./times { Times }
import ./timetable { Timetable }

// Says whether one line fires at each wanted minute, and none at any other.
pub fn is_exact(lines: [Line], wanted: Timetable) -> Bool {
  CronDate.all().all(date => is_exact_on(date, lines, wanted.on(date)))
}

fn is_exact_on(date: CronDate, lines: [Line], wanted: Times) -> Bool {
  var fired = Times {}
  for line in lines {
    if not line.matches_date(date) { continue }
    times = line.times()
    if fired.intersection(times) != Times {} { return false }
    fired = fired.union(times)
  }

  fired == wanted
}
