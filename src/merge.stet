// Merges products that share no minute into fewer that have the same minutes.

import ./product { Days, Product }
import ./values { Values }

// The two day fields count as one.
type Axis = minutes | hours | days | months

// Returns as few products as it can find, in order of their first times.
pub fn fewest(take products: List<Product>) -> List<Product> {
  settle(products, Axis.all).sorted_by(reading_order)
}

fn reading_order(product: Product) -> List<List<values.Value>> {
  [product.hours, product.minutes, product.months, product.days.of_month, product.days.of_week].map(
    field => field.list()
  )
}

// Merges along each axis in turn, until no two products can be merged.
fn settle(take products: List<Product>, order: [Axis]) -> List<Product> {
  var merged = products
  loop {
    decreases merged.size

    var next = copy merged
    for axis in order { next = merge_along(next, axis) }
    next = merge_dates(next)
    if next.size >= merged.size { return merged }
    merged = next
  }
}

// Merges the products that differ only on one axis.
fn merge_along(products: [Product], axis: Axis) -> List<Product> {
  var by_rest = Map<Product, Product>()
  for product in products {
    edit merged = by_rest.get_or_insert(blank_out(product, axis), product)
    if merged != product { merged = merged.union(product) }
  }

  by_rest.values()
}

fn blank_out(product: Product, axis: Axis) -> Product {
  match axis {
    :minutes => Product { ..product, minutes: Values {} }
    :hours => Product { ..product, hours: Values {} }
    :days => Product { ..product, days: Days {} }
    :months => Product { ..product, months: Values {} }
  }
}

// Merges the products that are only kept apart by days that some months don't have.
fn merge_dates(products: [Product]) -> List<Product> {
  var by_times = Map<(Values, Values), List<Product>>()
  for product in products {
    join_or_add(edit by_times.get_or_insert((product.hours, product.minutes), []), product)
  }

  by_times.values().flat_map(group => group)
}

fn join_or_add(edit group: List<Product>, product: Product) {
  for edit other in group {
    if other.join_dates(product) is some(joined) {
      other = joined
      return
    }
  }

  group.push(product)
}
