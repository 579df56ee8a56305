// A schedule this long once ran out of stack. slow/long_chain.sh runs it.

import cronlines { Time, at, weekdays }

fn main() {
  var schedule = at([Time(0)])
  for _ in 0..200_000 { schedule = schedule.during(weekdays([:monday])) }

  lines = schedule.cron_lines().map(line => "{line}")
  if lines != ["0 0 * * 1"] { panic("the long chain gave {lines}") }
}
