// A set of the values that one cron field lists, each from 0 to 63.

pub type Value = Int where 0 <= it <= 63

pub data Values { bits: u64 = 0 }

pub fn Values.only(value: Value) -> Values {
  claim every each: Value { result.has(each) == (each == value) }

  Values { bits: u64(1) << value }
}

pub fn Values.of(values: [Value]) -> Values {
  claim every each: Value { result.has(each) == values.has(each) }

  var set = Values {}
  for value in values { set = set.union(Values.only(value)) }

  set
}

// Returns the values from `first` to `last`, including both.
pub fn Values.range(first: Value, last: Value) -> Values {
  claim every each: Value { result.has(each) == (first <= each <= last) }

  Values { bits: (u64.max_value() <<% first) & (u64.max_value() >> (63 - last)) }
}

pub fn Values.has(self, value: Int) -> Bool { 0 <= value <= 63 and (@bits >> value) & 1 == 1 }

pub fn Values.is_empty(self) -> Bool { @bits == 0 }

// Returns a value that's in just one of two sets that aren't equal.
pub spec fn Values.unshared(self, other: Values) -> Int {
  claim if self != other { 0 <= result <= 63 and @has(result) != other.has(result) }

  (@bits ^ other.bits).trailing_zeros()
}

pub fn Values.count(self) -> Int { @bits.count_ones() }

pub fn Values.first(self) -> Value? {
  claim if result is some(first) { @has(first) }
  claim every each: Value {
    if @has(each) { result is some(first) and first <= each }
  }

  Value.of(@bits.trailing_zeros())
}

pub fn Values.union(self, other: Values) -> Values {
  claim every each: Value { result.has(each) == (@has(each) or other.has(each)) }
  claim if self == other { result == self }

  Values { bits: @bits | other.bits }
}

pub fn Values.intersection(self, other: Values) -> Values {
  claim every each: Value { result.has(each) == (@has(each) and other.has(each)) }

  Values { bits: @bits & other.bits }
}

pub fn Values.difference(self, other: Values) -> Values {
  claim every each: Value { result.has(each) == (@has(each) and not other.has(each)) }

  Values { bits: @bits & ~other.bits }
}

// Returns the values in rising order.
pub fn Values.list(self) -> List<Value> {
  claim every each: Value { result.count_of(each) == Int(@has(each)) }

  var values = List<Value>()
  for value in 0..64 {
    invariant every each: Value { values.count_of(each) == Int(each < value and @has(each)) }

    if @has(value) { values.push(value) }
  }

  values
}
