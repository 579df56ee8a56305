// Reads a field as crontab(5) describes it.
fn read_field(field: Field, text: Str) -> List<Int> {
  var listed = List<Int>()
  for part in text.split(',') {
    (range, step) = part.cut('/')
    (from, to) = range.cut('-')
    first = if from == "*" { Int(field.low) } else { number(from) }
    last = if from == "*" { Int(field.high) } else { number(to else from) }
    for value in first..=last {
      if (value - first) % number(step else "1") == 0 { listed.push(value) }
    }
  }

  listed.sorted()
}

fn number(text: Str) -> Int { text.to_int() else panic("not a number") }

fn expect_reads_back(field: Field, bits: u64) {
  values = Values { bits }.intersection(field.all_values())
  if values.is_empty() { return }

  text = field.write(values)
  expect read_field(field, text) == values.list().map(value => Int(value))
  if field is :day | :weekday { expect text.has('*') == (values == field.all_values()) }
}

test "a field is written with ranges and steps" {
  expect Field.minute.write(Values.range(0, 59)) == "*"
  expect Field.minute.write(Values.of([7])) == "7"
  expect Field.minute.write(Values.of([0, 15, 30, 45])) == "*/15"
  expect Field.minute.write(Values.of([5, 20, 35, 50])) == "5-50/15"
  expect Field.minute.write(Values.of([0, 1, 10, 20, 30, 40, 50])) == "0-50/10,1"
  expect Field.hour.write(Values.of([9, 10, 11, 13, 14, 15, 16])) == "9-11,13-16"
  expect Field.month.write(Values.of([1, 4, 7, 10])) == "*/3"
  expect Field.weekday.write(Values.of([0, 6])) == "0,6"
}

test "a step is left out where a list is as short" {
  expect Field.weekday.write(Values.of([1, 3, 5])) == "1,3,5"
}

test "a step that doesn't divide its field has no star" {
  expect Field.minute.write(Values.of([0, 45])) == "0,45"
  expect Field.hour.write(Values.of([0, 5, 10, 15, 20])) == "0-20/5"
}

test "a restricted day field has no star" {
  expect Field.day.write(Values { bits: 0xaaaa_aaaa }) == "1-31/2"
  expect Field.weekday.write(Values.of([0, 2, 4, 6])) == "0-6/2"
}

test "every set of months or weekdays reads back" {
  for bits in u64(0)..4096 { expect_reads_back(:month, bits << 1) }
  for bits in u64(0)..128 { expect_reads_back(:weekday, bits) }
}

test "every evenly spaced set reads back" {
  field = each(Field.all)
  for first in field.low..=field.high {
    for step in 1..=60 {
      expect_reads_back(field, run_from(first, step, field.all_values()).values.bits)
    }
  }
}

test "any set reads back" (field: Field, bits: u64, listed: List<Value>) {
  expect_reads_back(field, bits)
  expect_reads_back(field, Values.of(listed).bits)
  expect_reads_back(field, ~Values.of(listed).bits)
}
