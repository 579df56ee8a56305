// The last check of an answer, which takes nothing on trust from splitting and merging. It's proved
// to pass, and still runs so that a build that skipped the proofs can't return wrong lines.

import ./calendar { CronDate, Time }
import ./firing { firings }
import ./line { Line }
import ./times { Times }
import ./timetable { Timetable }

// Says whether one line fires at each wanted minute, and none at any other.
pub fn is_exact(lines: [Line], wanted: Timetable) -> Bool {
  claim result
    == every date: CronDate, at: Time { firings(lines, date, at) == Int(wanted.on(date).has(at)) }

  CronDate.all().all(date => is_exact_on(date, lines, wanted.on(date)))
}

fn is_exact_on(date: CronDate, lines: [Line], wanted: Times) -> Bool {
  claim result == every at: Time { firings(lines, date, at) == Int(wanted.has(at)) }

  var fired = Times {}
  for index, line in lines {
    invariant every at: Time { firings(lines[..index], date, at) == Int(fired.has(at)) }

    if not line.matches_date(date) { continue }
    times = line.times()
    if fired.intersection(times).first() is some(at) {
      prove firings(lines, date, at) >= 2
      return false
    }

    fired = fired.union(times)
  }

  fired.difference(wanted).first() is none and wanted.difference(fired).first() is none
}
