// Merges products that share no minute into fewer that have the same minutes.

part proofs/merge

import ./calendar { CronDate, Time }
import ./field { Field }
import ./product { Days, Product, every_day, holders, tidy_products_unite }
import ./values { Value, Values }

// The two day fields count as one.
type Axis = minutes | hours | days | months

table Cut    | axis: Axis {
  by_minute  | :minutes
  by_hour    | :hours
  by_weekday | :days
  by_day     | :days
  by_month   | :months
}

pub spec fn are_tidy(products: [Product]) -> Bool {
  every product in products { product.is_tidy() }
}

pub spec fn are_apart(products: [Product]) -> Bool {
  every date: CronDate, at: Time { holders(products, date, at) <= 1 }
}

// Says whether these products are tidy, and have each minute as often as the original ones.
pub spec fn can_replace(products: [Product], original: [Product]) -> Bool {
  are_tidy(products) and every date: CronDate, at: Time {
    holders(products, date, at) == holders(original, date, at)
  }
}

// Returns as few products as it can find, in order of their hours and minutes.
//
// One merge can get in the way of two better ones. So this keeps cutting the products up along one
// field and merging the others first, for as long as that leaves fewer.
pub fn fewest(products: [Product]) -> List<Product> {
  proved require are_tidy(products), are_apart(products)

  claim can_replace(result, products)

  var best = regroup(products)
  loop {
    decreases best.size

    next = regroup(best)
    if next.size >= best.size { return best.sorted_by(reading_order) }
    best = next
  }
}

// Tries each cut with each order of merging, and returns the first with the fewest products.
fn regroup(products: [Product]) -> List<Product> {
  proved require are_tidy(products), are_apart(products)

  claim can_replace(result, products)

  var best = settle(products, Axis.all)
  for cut in Cut.all {
    cut_up = all_pieces(products, cut)
    for order in orders_ending_with(cut.axis) {
      candidate = settle(cut_up, order)
      if candidate.size < best.size { best = candidate }
    }
  }

  best
}

fn orders_ending_with(last: Axis) -> List<List<Axis>> {
  [a, b, c] = Axis.all.filter(axis => axis != last) else panic("there are four axes")
  [
    [a, b, c, last],
    [a, c, b, last],
    [b, a, c, last],
    [b, c, a, last],
    [c, a, b, last],
    [c, b, a, last],
  ]
}

fn all_pieces(products: [Product], cut: Cut) -> List<Product> {
  proved require are_tidy(products)

  claim can_replace(result, products)

  var all = List<Product>()
  for product in products { all.append(pieces(product, cut)) }

  all
}

// Cuts a product into one for each value of a field.
fn pieces(product: Product, cut: Cut) -> List<Product> {
  proved require product.is_tidy()

  claim are_tidy(result)
  claim every date: CronDate, at: Time { holders(result, date, at) == Int(product.has(date, at)) }

  field = values_to_cut(product, cut) else return [product]
  values = field.list()
  var found = List<Product>()
  for index, value in values {
    invariant every date: CronDate, at: Time {
      holders(found, date, at)
        == if product.has(date, at) { values[..index].count_of(cut.value_at(date, at)) } else { 0 }
    }

    if piece(product, cut, value) is some(each) { found.push(each) }
  }

  found
}

// A product that uses both day fields can't be cut by either, since its pieces would fire together
// on a date that matches both.
fn values_to_cut(product: Product, cut: Cut) -> Values? {
  days = product.days
  match cut {
    :by_minute => product.minutes
    :by_hour => product.hours
    :by_month => product.months
    :by_day if days.of_week.is_empty() => days.of_month
    :by_weekday if days == every_day => Field.weekday.all_values()
    :by_weekday if days.of_month.is_empty() => days.of_week
    :by_day | :by_weekday => none
  }
}

// Returns the part of a product that has one value in a field, or none if it never comes round.
fn piece(product: Product, cut: Cut, value: Value) -> Product? {
  proved require product.is_tidy(),
    values_to_cut(product, cut) is some(values) and values.has(value)

  claim if result is some(found) { found.is_tidy() }
  claim every date: CronDate, at: Time {
    (result is some(found) and found.has(date, at))
      == (product.has(date, at) and cut.value_at(date, at) == value)
  }

  only = Values.only(value)
  match cut {
    :by_minute => Product { ..product, minutes: only }
    :by_hour => Product { ..product, hours: only }
    :by_month => product.with_dates(product.days, only)
    :by_day => product.with_dates(Days { of_month: only }, product.months)
    :by_weekday => Product { ..product, days: Days { of_week: only } }
  }
}

fn reading_order(product: Product) -> List<List<values.Value>> {
  [product.hours, product.minutes, product.months, product.days.of_month, product.days.of_week].map(
    field => field.list()
  )
}

// Merges along each axis in turn, until no two products can be merged.
fn settle(take products: List<Product>, order: [Axis]) -> List<Product> {
  proved require are_tidy(products), are_apart(products)

  claim can_replace(result, old products)

  var merged = products
  loop {
    decreases merged.size

    var next = copy merged
    for axis in order { next = merge_along(next, axis) }

    next = merge_dates(next)
    if next.size >= merged.size { return merged }
    merged = next
  }
}

// Merges the products that differ only on one axis.
fn merge_along(products: [Product], axis: Axis) -> List<Product> {
  proved require are_tidy(products), are_apart(products)

  claim can_replace(result, products)

  var by_rest = Map<Product, Product>()
  for index, product in products {
    invariant every rest, merged in by_rest { merged.is_tidy() and blank_out(merged, axis) == rest }
    invariant every date: CronDate, at: Time {
      holders(by_rest.values(), date, at) == holders(products[..index], date, at)
    }

    // The products share no minute, so a union has as many as its two halves did.
    spec before = by_rest.get(blank_out(product, axis))
    prove every date: CronDate, at: Time {
      if product.has(date, at) and before is some(other) { not other.has(date, at) }
    }

    edit merged = by_rest.get_or_insert(blank_out(product, axis), product)
    proof union_along(merged, product, axis)
    if merged != product { merged = merged.union(product) }
  }

  by_rest.values()
}

fn blank_out(product: Product, axis: Axis) -> Product {
  match axis {
    :minutes => Product { ..product, minutes: Values {} }
    :hours => Product { ..product, hours: Values {} }
    :days => Product { ..product, days: Days {} }
    :months => Product { ..product, months: Values {} }
  }
}

// Merges the products that are only kept apart by days that some months don't have.
fn merge_dates(products: [Product]) -> List<Product> {
  proved require are_tidy(products), are_apart(products)

  claim can_replace(result, products)

  var by_times = Map<(Values, Values), List<Product>>()
  for index, product in products {
    invariant every times, group in by_times { is_group(group, times.0, times.1) }
    invariant every date: CronDate, at: Time {
      by_times.values().sum(group => holders(group, date, at))
        == holders(products[..index], date, at)
    }

    prove every date: CronDate, at: Time {
      if product.has(date, at) {
        every _, group in by_times { holders(group, date, at) == 0 }
      }
    } by {
      earlier_ones_lack(products, index, date, at)
    }

    join_or_add(edit by_times.get_or_insert((product.hours, product.minutes), []), product)
  }

  groups = by_times.values()
  prove every date: CronDate, at: Time {
    holders(groups.flat_map(group => group), date, at) == holders(products, date, at)
  } by {
    groups_add_up(groups, date, at)
  }

  groups.flat_map(group => group)
}

fn join_or_add(edit group: List<Product>, product: Product) {
  proved require product.is_tidy(), is_group(group, product.hours, product.minutes)
  proved require every date: CronDate, at: Time {
    if product.has(date, at) { holders(group, date, at) == 0 }
  }

  claim is_group(group, product.hours, product.minutes)
  claim every date: CronDate, at: Time {
    holders(group, date, at) == holders(old group, date, at) + Int(product.has(date, at))
  }

  for edit other in group {
    if other.join_dates(product) is some(joined) {
      other = joined
      return
    }
  }

  group.push(product)
}
