// A product of field values, which is what one cron line can fire at.

part proofs/product

import ./calendar { CronDate, DayOfMonth, MonthNumber, Time, longest }
import ./field { Field }
import ./firing { firings, is_gap, has_a_star_or_a_gap }
import ./line { Line }
import ./values { Values }

// The two day fields taken together. A date is included if either set has it, so that the union of
// two of these is another.
pub data Days { of_month: Values = Values {}, of_week: Values = Values {} }

const all_months: [MonthNumber; 12] = [1, 2, 3, 4, 5, 6, 7, 8, 9, 10, 11, 12]
pub const every_day = Days { of_month: Field.day.all_values() }

pub spec fn Days.has(self, date: CronDate) -> Bool {
  @of_month.has(date.day) or @of_week.has(date.weekday)
}

pub fn Days.uses_both_fields(self) -> Bool { not @of_month.is_empty() and not @of_week.is_empty() }

// Says whether there are some days, spelled as `within` does it for a month of this length.
pub spec fn Days.is_tidy(self, length: DayOfMonth) -> Bool {
  self != Days {} and self == @within(length) and @has_real_weekdays()
}

pub spec fn Days.has_real_weekdays(self) -> Bool { @of_week.bits < 1 << 7 }

// Leaves out the days that a month of this length doesn't have. What's left is spelled in just one
// way, so that equal sets compare as equal.
pub fn Days.within(self, length: DayOfMonth) -> Days {
  claim every date: CronDate {
    if date.day <= length { result.has(date) == @has(date) }
  }

  existing = Values.range(1, length)
  of_month = @of_month.intersection(existing)
  if of_month == existing or @of_week == Field.weekday.all_values() { return every_day }
  Days { of_month, of_week: @of_week }
}

pub fn Days.union(self, other: Days) -> Days {
  Days { of_month: @of_month.union(other.of_month), of_week: @of_week.union(other.of_week) }
}

// Its days are kept within its longest month, and each of its months has at least one of them. So
// two products with the same dates have the same fields.
pub data Product { minutes: Values, hours: Values, days: Days, months: Values }

pub spec fn Product.has(self, date: CronDate, at: Time) -> Bool {
  @has_time(at) and @months.has(date.month) and @days.has(date)
}

pub spec fn Product.has_time(self, at: Time) -> Bool {
  @hours.has(at.hour) and @minutes.has(at.minute)
}

// Says whether the product can be made into a line.
pub spec fn Product.is_tidy(self) -> Bool {
  Field.minute.can_list(@minutes)
    and Field.hour.can_list(@hours)
    and Field.month.can_list(@months)
    and @days.is_tidy(longest_of(@months))
}

// Returns how many of the products have that minute.
pub spec fn holders(products: [Product], date: CronDate, at: Time) -> Int {
  products.count(product => product.has(date, at))
}

// Returns the product of the fields' unions. That has just the minutes of the two if they differ
// in only one field.
pub fn Product.union(self, other: Product) -> Product {
  months = @months.union(other.months)
  Product {
    minutes: @minutes.union(other.minutes),
    hours: @hours.union(other.hours),
    days: @days.union(other.days).within(longest_of(months)),
    months,
  }
}

// Returns the product with other dates, or none if they never come round.
pub fn Product.with_dates(self, days: Days, months: Values) -> Product? {
  claim if @is_tidy() and days.has_real_weekdays() and result is some(product) { product.is_tidy() }
  claim every date: CronDate, at: Time {
    (result is some(product) and product.has(date, at))
      == (@has_time(at) and months.has(date.month) and days.has(date))
  }

  var kept = Values {}
  for month in 1..13 {
    invariant kept.is_empty() or Field.month.can_list(kept)
    invariant every each: MonthNumber {
      kept.has(each)
        == (each < month and months.has(each) and days.within(longest(each)) != Days {})
    }

    proof Field.month.can_list_one_more(kept, month)
    if months.has(month) and days.within(longest(month)) != Days {} {
      kept = kept.union(Values.only(month))
    }
  }

  if kept.is_empty() { return none }
  prove if days.has_real_weekdays() { days.within(longest_of(kept)).is_tidy(longest_of(kept)) } by {
    days.within_makes_tidy(longest_of(kept))
  }

  Product { ..self, days: days.within(longest_of(kept)), months: kept }
}

// Returns one product with just the dates of two that have the same times, if there is one. They
// may differ in both days and months, since the 31st does no harm in April.
pub fn Product.join_dates(self, other: Product) -> Product? {
  proved require @is_tidy(), other.is_tidy(), @hours == other.hours, @minutes == other.minutes

  claim if result is some(joined) {
    joined.is_tidy() and joined.hours == @hours and joined.minutes == @minutes
  }

  claim if result is some(joined) {
    every date: CronDate, at: Time {
      joined.has(date, at) == (@has(date, at) or other.has(date, at))
    }
  }

  joined = @spelled_out().union(other.spelled_out())
  is_exact = all_months.all(
    month => joined.days_in(month)
      == @days_in(month).union(other.days_in(month)).within(longest(month))
  )

  proof union_is_tidy(@spelled_out(), other.spelled_out())
  prove every date: CronDate {
    if is_exact {
      joined.days_in(date.month).has(date)
        == (@days_in(date.month).has(date) or other.days_in(date.month).has(date))
    }
  } by {
    prove all_months[date.month - 1] == date.month
    days_unite(@days_in(date.month), other.days_in(date.month), date)
  }

  if is_exact { joined } else { none }
}

// In April, every day is days 1 to 30, and joining it to May shouldn't bring in the 31st.
fn Product.spelled_out(self) -> Product {
  claim if @is_tidy() { result.is_usable() }
  claim result.hours == @hours and result.minutes == @minutes

  of_month = @days.of_month.intersection(Values.range(1, longest_of(@months)))
  Product { ..self, days: Days { ..@days, of_month } }
}

fn Product.days_in(self, month: MonthNumber) -> Days {
  claim every date: CronDate {
    if date.month == month { result.has(date) == (@months.has(month) and @days.has(date)) }
  }

  if @months.has(month) { @days.within(longest(month)) } else { Days {} }
}

fn longest_of(months: Values) -> DayOfMonth {
  claim every month: MonthNumber {
    if months.has(month) { longest(month) <= result }
  }

  claim result == 1 or any month: MonthNumber { months.has(month) and longest(month) == result }
  claim never panics
  claim terminates

  var most: DayOfMonth = 1
  for month in 1..=12 {
    if months.has(month) { most = max(most, longest(month)) }
  }

  most
}

// In a line, a day field that isn't used has to be `*`.
pub fn Product.line(self) -> Line {
  proved require @is_tidy()

  claim every date: CronDate, at: Time {
    (result.matches_date(date) and result.matches_time(at)) == @has(date, at)
  }

  claim has_a_star_or_a_gap(result)
  claim never panics
  claim terminates

  // The 31st of every month that has one is just the 31st.
  in_every_month = all_months.all(month => @days_in(month) == @days.within(longest(month)))

  prove every date: CronDate {
    if in_every_month and @days.has(date) { @months.has(date.month) }
  } by {
    prove all_months[date.month - 1] == date.month
  }

  line = Line {
    minutes: @minutes,
    hours: @hours,
    days: if @days.of_month.is_empty() { Field.day.all_values() } else { @days.of_month },
    months: if in_every_month { Field.month.all_values() } else { @months },
    weekdays: if @days.of_week.is_empty() { Field.weekday.all_values() } else { @days.of_week },
  }

  proof a_tidy_product_leaves_a_gap(self, line)
  line
}

pub fn lines_of(products: [Product]) -> List<Line> {
  proved require every product in products { product.is_tidy() }

  claim every date: CronDate, at: Time { firings(result, date, at) == holders(products, date, at) }
  claim every line in result { has_a_star_or_a_gap(line) }

  products.map(product => product.line())
}
