// A set of calendar dates. Unlike a Set it can be part of a key, as a rule's steps have to be.

import time { Date }

pub type DateSet { pub readonly dates: List<Date> }
  claim @dates.is_sorted()

pub fn DateSet.of(listed: [Date]) -> DateSet {
  claim every date: Date { result.dates.has(date) == listed.has(date) }

  DateSet { dates: Set.of(listed).keys().sorted() }
}

pub fn DateSet.has(self, date: Date) -> Bool {
  claim result == @dates.has(date)

  @dates.get(@dates.partition_point(each => each < date)) == date
}
