// How cron reads a line's text, as crontab(5) describes it. This is only for claims, and it shares
// nothing with the code that writes the text.

import time { Date }
import ./calendar { Time }

// Says whether the text is five fields that every cron with ranges and steps reads the same way.
pub spec fn is_portable(line: [u8]) -> Bool {
  fields = line.parts(' ')
  fields.size == 5
    and is_field(fields[0], 0, 59)
    and is_field(fields[1], 0, 23)
    and is_day_field(fields[2], 1, 31)
    and is_field(fields[3], 1, 12)
    and is_day_field(fields[4], 0, 6)
}

// Says whether cron runs a line with this text at that minute.
pub spec fn runs_at(line: [u8], date: Date, at: Time) -> Bool {
  fields = line.parts(' ')
  if fields.size != 5 { return false }

  is_day = lists(fields[2], 1, date.day)
  is_weekday = lists(fields[4], 0, time.weekday_of(date) % 7)
  lists(fields[0], 0, at.minute)
    and lists(fields[1], 0, at.hour)
    and lists(fields[3], 1, date.month)
    and if fields[2] == "*" or fields[4] == "*" {
      is_day and is_weekday
    } else {
      is_day or is_weekday
    }
}

// Says whether the text has `*` in at least one of its day fields.
pub spec fn has_a_star_day_field(line: [u8]) -> Bool {
  fields = line.parts(' ')
  fields.size == 5 and (fields[2] == "*" or fields[4] == "*")
}

// A field is `*`, or `*/n` with an n that divides it evenly, or a list of items.
pub spec fn is_field(field: [u8], low: Int, high: Int) -> Bool {
  field == "*"
    or (star_step(field) is some(step) and (high - low + 1) % step == 0)
    or is_list(field, low, high)
}

// Crons disagree on whether a day field is restricted if it's `*/n`, or if it lists every value.
pub spec fn is_day_field(field: [u8], low: Int, high: Int) -> Bool {
  field == "*"
    or (is_list(field, low, high) and any value in low..=high { not lists(field, low, value) })
}

pub spec fn is_list(field: [u8], low: Int, high: Int) -> Bool {
  every part in field.parts(',') { is_item(part, low, high) }
}

pub spec fn is_item(text: [u8], low: Int, high: Int) -> Bool {
  read_item(text) is some(item) and low <= item.first <= item.last <= high
}

// Says whether a field whose lowest value is `low` includes one of its values.
pub spec fn lists(field: [u8], low: Int, value: Int) -> Bool {
  if field == "*" { return true }
  if star_step(field) is some(step) { return (value - low) % step == 0 }
  any part in field.parts(',') { item_lists(part, value) }
}

pub spec fn item_lists(text: [u8], value: Int) -> Bool {
  read_item(text) is some(item)
    and item.first <= value <= item.last
    and (value - item.first) % item.step == 0
}

pub spec fn star_step(field: [u8]) -> Int? {
  claim if result is some(step) { step > 0 }

  if field.size < 2 or field[0] != '*' or field[1] != '/' { return none }
  if read_number(field[2..]) is some(step) and step > 0 { step } else { none }
}

pub spec data Item { first: Int, last: Int, step: Int }

// An item is `a`, `a-b` or `a-b/n`. Crons disagree about `a/n`.
pub spec fn read_item(text: [u8]) -> Item? {
  claim if result is some(item) { item.step > 0 }

  (from, rest) = text.cut('-')
  first = try read_number(from)
  after_dash = rest else return Item { first, last: first, step: 1 }
  (to, after_slash) = after_dash.cut('/')
  last = try read_number(to)
  step = if after_slash is some(digits) { try read_number(digits) } else { 1 }
  if step > 0 { Item { first, last, step } } else { none }
}

pub spec fn read_number(text: [u8]) -> Int? { text.parse_digits(10) }
