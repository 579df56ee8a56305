// Why products stay tidy, and keep their minutes, when they're put together.

part of product

pub proof fn Days.within_makes_tidy(self, length: DayOfMonth) {
  require @has_real_weekdays()

  claim @within(length) == Days {} or @within(length).is_tidy(length)
}

proof fn days_unite(a: Days, b: Days, date: CronDate) {
  claim a.union(b).has(date) == (a.has(date) or b.has(date))
}

// Says whether the product would be tidy if its days were spelled the usual way.
spec fn Product.is_usable(self) -> Bool {
  Field.minute.can_list(@minutes)
    and Field.hour.can_list(@hours)
    and Field.month.can_list(@months)
    and @days.has_real_weekdays()
    and @days.within(longest_of(@months)) != Days {}
}

proof fn more_days_stay_tidy(a: Days, b: Days, length: DayOfMonth, longer: DayOfMonth) {
  require a.within(length) != Days {},
    a.has_real_weekdays(),
    b.has_real_weekdays(),
    length <= longer

  claim a.union(b).within(longer).is_tidy(longer)

  prove a.union(b).within(longer) != Days {} by bits

  a.union(b).within_makes_tidy(longer)
}

proof fn union_is_tidy(a: Product, b: Product) {
  require a.is_usable(), b.is_usable()

  claim a.union(b).is_tidy()

  more_days_stay_tidy(a.days, b.days, longest_of(a.months), longest_of(a.months.union(b.months)))
}

pub proof fn tidy_products_unite(a: Product, b: Product) {
  require a.is_tidy(), b.is_tidy()

  spec joined = a.union(b)
  claim joined.is_tidy()
  claim if a.days == b.days { joined.days == a.days }
  claim every date: CronDate {
    if joined.months.has(date.month) {
      joined.days.has(date) == (a.days.has(date) or b.days.has(date))
    }
  }

  union_is_tidy(a, b)
}

// In its longest month, a product with both day fields leaves out some day and some weekday.
proof fn a_tidy_product_leaves_a_gap(product: Product, line: Line) {
  require product.is_tidy()

  spec has_both = product.days.uses_both_fields()
    and line.days == product.days.of_month
    and line.weekdays == product.days.of_week
    and (line.months == product.months or line.months == Field.month.all_values())

  claim if has_both { has_a_star_or_a_gap(line) }

  if has_both {
    length = longest_of(product.months)
    listed = line.days.unshared(Values {})
    day = line.days.unshared(Values.range(1, length))
    weekday = line.weekdays.unshared(Field.weekday.all_values())
    prove 1 <= listed <= length and line.days.has(listed)
    prove 1 <= day <= length and not line.days.has(day)
    prove 0 <= weekday <= 6 and not line.weekdays.has(weekday)
    prove every month: MonthNumber {
      if product.months.has(month) and longest(month) == length { has_a_star_or_a_gap(line) }
    } by {
      prove is_gap(line, CronDate { month, day, weekday }, listed)
    }
  }
}
