// Why merging neither loses a minute nor gains one.

part of merge

spec fn is_group(group: [Product], hours: Values, minutes: Values) -> Bool {
  every product in group {
    product.is_tidy() and product.hours == hours and product.minutes == minutes
  }
}

proof fn earlier_ones_lack(products: [Product], index: Int, date: CronDate, at: Time) {
  require 0 <= index < products.size, holders(products, date, at) <= 1

  claim if products[index].has(date, at) { holders(products[..index], date, at) == 0 }
}

proof fn union_along(a: Product, b: Product, axis: Axis) {
  require a.is_tidy(), b.is_tidy(), blank_out(a, axis) == blank_out(b, axis)

  claim a.union(b).is_tidy() and blank_out(a.union(b), axis) == blank_out(a, axis)
  claim every date: CronDate, at: Time {
    a.union(b).has(date, at) == (a.has(date, at) or b.has(date, at))
  }

  tidy_products_unite(a, b)
}

proof fn groups_add_up(groups: [List<Product>], date: CronDate, at: Time) {
  claim holders(groups.flat_map(group => group), date, at)
    == groups.sum(group => holders(group, date, at))
}

// Returns the value that a minute has in the field that's cut.
spec fn Cut.value_at(self, date: CronDate, at: Time) -> Value {
  match self {
    :by_minute => at.minute
    :by_hour => at.hour
    :by_weekday => date.weekday
    :by_day => date.day
    :by_month => date.month
  }
}
