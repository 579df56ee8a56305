// Writes the values of one cron field with ranges and steps.

import ./values { Value, Values }

// Crons disagree on whether a day field that begins with `*/` is restricted, which decides how it
// combines with the other day field. So those two fields never use that form.
pub table Field | low: Value | high: Value | allows_star_step: Bool {
  minute        | 0          | 59          | true
  hour          | 0          | 23          | true
  day           | 1          | 31          | false
  month         | 1          | 12          | true
  weekday       | 0          | 6           | false
}

pub fn Field.all_values(self) -> Values { Values.range(@low, @high) }

// Says whether the field can list these values. It has no way to list none.
pub fn Field.can_list(self, values: Values) -> Bool {
  not values.is_empty() and values.difference(@all_values()).is_empty()
}

// Returns the field's text, which is `*` exactly when it lists every value.
pub fn Field.write(self, values: Values) -> Text {
  require @can_list(values)

  if values == @all_values() { return "*" }
  if @star_step(values) is some(step) { return "*/{step}" }

  plain = write_runs(values, max_step: 1)
  stepped = write_runs(values, max_step: @high)
  if stepped.size < plain.size { stepped } else { plain }
}

// Returns the n for which `*/n` lists these values. It has to divide the field evenly, since a
// reader would take `*/45` to mean every 45 minutes.
fn Field.star_step(self, values: Values) -> Int? {
  if not @allows_star_step or values.count() < 2 { return none }
  size = @high - @low + 1
  step = size / values.count()
  if size % step != 0 { return none }
  if run_from(@low, step, @all_values()).values == values { step } else { none }
}

// Values that are evenly spaced.
type Run { first: Value, last: Value, step: Int, values: Values }

// Returns the run that starts at `first`, and goes on for as long as its values are available.
fn run_from(first: Value, step: Int, available: Values) -> Run {
  require 1 <= step <= 64

  var run = Run { first, last: first, step, values: Values.only(first) }
  while available.has(run.last + step) {
    decreases 63 - run.last

    run.last += step
    run.values = run.values.union(Values.only(run.last))
  }

  run
}

fn Run.text(self) -> Text {
  if @first == @last { return "{@first}" }
  if @step == 1 { "{@first}-{@last}" } else { "{@first}-{@last}/{@step}" }
}

// Lists the values as runs, each the longest that starts at the lowest value that's left.
fn write_runs(values: Values, max_step: Value) -> Text {
  var parts = List<Text>(), left = values
  for first in values.list() {
    if not left.has(first) { continue }

    var best = run_from(first, 1, Values {})
    for step in 1..=max_step {
      run = run_from(first, step, left)

      // Two values are no longer as a list.
      if run.values.count() > max(2, best.values.count()) { best = run }
    }

    parts.push(best.text())
    left = left.difference(best.values)
  }

  parts.join(",")
}
