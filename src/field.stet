// Writes the values of one cron field with ranges and steps.

part proofs/field

import ./crontab
import ./values { Value, Values }

// Crons disagree on whether a day field that begins with `*/` is restricted, which decides how it
// combines with the other day field. So those two fields never use that form.
pub table Field | low: Value | high: Value | allows_star_step: Bool {
  minute        | 0          | 59          | true
  hour          | 0          | 23          | true
  day           | 1          | 31          | false
  month         | 1          | 12          | true
  weekday       | 0          | 6           | false
}

pub fn Field.all_values(self) -> Values { Values.range(@low, @high) }

// Says whether the field can list these values. It has no way to list none.
pub fn Field.can_list(self, values: Values) -> Bool {
  not values.is_empty() and values.difference(@all_values()).is_empty()
}

pub proof fn Field.can_list_one_more(self, values: Values, value: Value) {
  require values.is_empty() or @can_list(values), @low <= value <= @high

  claim @can_list(values.union(Values.only(value)))
}

// Returns the field's text, which is `*` exactly when it lists every value.
pub fn Field.write(self, values: Values) -> Text {
  require @can_list(values)

  claim (result == "*") == (values == @all_values())
  claim not result.has(' ')
  claim crontab.is_field(result, @low, @high)
  claim @allows_star_step or crontab.is_day_field(result, @low, @high)
  claim every value in @low..=@high { crontab.lists(result, @low, value) == values.has(value) }

  if values == @all_values() { return "*" }
  if @star_step(values) is some(step) {
    proof number_reads_back(step)
    return "*/{step}"
  }

  // Some value is left out, so every cron takes a day field that's written below as restricted.
  spec missing = values.unshared(@all_values())
  prove @low <= missing <= @high and not values.has(missing)
  plain = @write_runs(values, max_step: 1)
  stepped = @write_runs(values, max_step: @high)
  if stepped.size < plain.size { stepped } else { plain }
}

// Returns the n for which `*/n` lists these values. It has to divide the field evenly, since a
// reader would take `*/45` to mean every 45 minutes.
fn Field.star_step(self, values: Values) -> Int? {
  proved require @can_list(values)

  claim if result is some(step) {
    @allows_star_step
      and 1 <= step <= 64
      and (@high - @low + 1) % step == 0
      and every value in @low..=@high { values.has(value) == ((value - @low) % step == 0) }
  }

  if not @allows_star_step or values.count() < 2 { return none }
  size = @high - @low + 1
  step = size / values.count()
  if size % step != 0 { return none }
  if run_from(@low, step, @all_values()).values == values { step } else { none }
}

// Values that are evenly spaced.
type Run { first: Value, last: Value, step: Int, values: Values }

spec fn Run.is_even(self) -> Bool {
  @first <= @last and 1 <= @step <= 64 and (@last - @first) % @step == 0 and every value: Value {
    @values.has(value) == (@first <= value <= @last and (value - @first) % @step == 0)
  }
}

// Returns the run that starts at `first`, and goes on for as long as its values are available.
fn run_from(first: Value, step: Int, available: Values) -> Run {
  require 1 <= step <= 64

  claim result.is_even() and result.first == first and result.step == step
  claim every value: Value {
    if result.values.has(value) { value == first or available.has(value) }
  }

  claim not available.has(result.last + step)

  var run = Run { first, last: first, step, values: Values.only(first) }
  while available.has(run.last + step) {
    decreases 63 - run.last

    run.last += step
    run.values = run.values.union(Values.only(run.last))
  }

  run
}

fn Run.text(self) -> Text {
  proved require @is_even()

  claim is_word(result) and crontab.is_item(result, @first, @last)
  claim every value: Value { crontab.item_lists(result, value) == @values.has(value) }

  proof items_read_back(@first, @last, @step)
  if @first == @last { return "{@first}" }
  if @step == 1 { "{@first}-{@last}" } else { "{@first}-{@last}/{@step}" }
}

// Lists the values as runs, each the longest that starts at the lowest value that's left.
fn Field.write_runs(self, values: Values, max_step: Value) -> Text {
  proved require @can_list(values)

  claim not result.has(' ') and not result.has('*')
  claim crontab.is_list(result, @low, @high)
  claim every value: Value { crontab.lists(result, @low, value) == values.has(value) }

  prove every value: Value {
    if values.has(value) { @low <= value <= @high }
  }

  var parts = List<Text>(), left = values
  listed = values.list()
  for index, first in listed {
    invariant every done in listed[..index] { not left.has(done) }
    invariant every value: Value {
      if left.has(value) { values.has(value) }
    }

    invariant every part in parts { is_word(part) and crontab.is_item(part, @low, @high) }
    invariant every value: Value {
      (any part in parts { crontab.item_lists(part, value) })
        == (values.has(value) and not left.has(value))
    }

    if not left.has(first) { continue }

    var best = run_from(first, 1, Values {})
    for step in 1..max_step + 1 {
      invariant best.is_even() and best.first == first
      invariant every value: Value {
        if best.values.has(value) { left.has(value) }
      }

      run = run_from(first, step, left)

      // Two values are no longer as a list.
      if run.values.count() > max(2, best.values.count()) { best = run }
    }

    prove best.values.has(best.last) and best.last <= @high
    parts.push(best.text())
    left = left.difference(best.values)
  }

  prove every value: Value {
    if values.has(value) { listed.has(value) and not left.has(value) }
  }

  proof list_reads_back(parts)
  parts.join(",")
}
