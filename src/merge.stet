// Merges products that share no minute into fewer that have the same minutes.

import ./field { Field }
import ./product { Days, Product, every_day }
import ./values { Values }

// The two day fields count as one.
type Axis = minutes | hours | days | months

table Cut    | axis: Axis {
  by_minute  | :minutes
  by_hour    | :hours
  by_weekday | :days
  by_day     | :days
  by_month   | :months
}

// Returns as few products as it can find, in order of their hours and minutes.
//
// One merge can get in the way of two better ones. So this keeps cutting the products up along one
// field and merging the others first, for as long as that leaves fewer.
pub fn fewest(products: [Product]) -> List<Product> {
  var best = regroup(products)
  loop {
    decreases best.size

    next = regroup(best)
    if next.size >= best.size { return best.sorted_by(reading_order) }
    best = next
  }
}

// Tries each cut with each order of merging, and returns the first with the fewest products.
fn regroup(products: [Product]) -> List<Product> {
  var best = settle(products, Axis.all)
  for cut in Cut.all {
    cut_up = products.flat_map(product => pieces(product, cut))
    for order in orders_ending_with(cut.axis) {
      candidate = settle(cut_up, order)
      if candidate.size < best.size { best = candidate }
    }
  }

  best
}

fn orders_ending_with(last: Axis) -> List<List<Axis>> {
  [a, b, c] = Axis.all.filter(axis => axis != last) else panic("there are four axes")
  [
    [a, b, c, last],
    [a, c, b, last],
    [b, a, c, last],
    [b, c, a, last],
    [c, a, b, last],
    [c, b, a, last],
  ]
}

// Cuts a product into one for each value of a field. One that uses both day fields can't be cut by
// either, since its pieces would fire together on a date that matches both.
fn pieces(product: Product, cut: Cut) -> List<Product> {
  Product { minutes, hours, days, months } = product
  match cut {
    :by_minute => minutes.singles().map(minute => Product { ..product, minutes: minute })
    :by_hour => hours.singles().map(hour => Product { ..product, hours: hour })
    :by_month => months.singles().filter_map(month => product.with_dates(days, month))
    :by_day if days.of_week.is_empty() =>
      days.of_month.singles().filter_map(day => product.with_dates(Days { of_month: day }, months))
    :by_weekday if days.of_month.is_empty() or days == every_day => {
      weekdays = if days == every_day { Field.weekday.all_values() } else { days.of_week }
      weekdays.singles().map(weekday => Product { ..product, days: Days { of_week: weekday } })
    }
    :by_day | :by_weekday => [product]
  }
}

fn reading_order(product: Product) -> List<List<values.Value>> {
  [product.hours, product.minutes, product.months, product.days.of_month, product.days.of_week].map(
    field => field.list()
  )
}

// Merges along each axis in turn, until no two products can be merged.
fn settle(take products: List<Product>, order: [Axis]) -> List<Product> {
  var merged = products
  loop {
    decreases merged.size

    var next = copy merged
    for axis in order { next = merge_along(next, axis) }
    next = merge_dates(next)
    if next.size >= merged.size { return merged }
    merged = next
  }
}

// Merges the products that differ only on one axis.
fn merge_along(products: [Product], axis: Axis) -> List<Product> {
  var by_rest = Map<Product, Product>()
  for product in products {
    edit merged = by_rest.get_or_insert(blank_out(product, axis), product)
    if merged != product { merged = merged.union(product) }
  }

  by_rest.values()
}

fn blank_out(product: Product, axis: Axis) -> Product {
  match axis {
    :minutes => Product { ..product, minutes: Values {} }
    :hours => Product { ..product, hours: Values {} }
    :days => Product { ..product, days: Days {} }
    :months => Product { ..product, months: Values {} }
  }
}

// Merges the products that are only kept apart by days that some months don't have.
fn merge_dates(products: [Product]) -> List<Product> {
  var by_times = Map<(Values, Values), List<Product>>()
  for product in products {
    join_or_add(edit by_times.get_or_insert((product.hours, product.minutes), []), product)
  }

  by_times.values().flat_map(group => group)
}

fn join_or_add(edit group: List<Product>, product: Product) {
  for edit other in group {
    if other.join_dates(product) is some(joined) {
      other = joined
      return
    }
  }

  group.push(product)
}
