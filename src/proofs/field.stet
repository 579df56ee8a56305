// Why cron reads each thing that a field is written with as it was meant.

part of field

spec fn is_word(text: [u8]) -> Bool {
  not text.has(' ') and not text.has(',') and not text.has('*')
}

proof fn number_reads_back(number: Int) {
  require 0 <= number <= 64

  claim crontab.read_number(signed_decimal(number)) == number
  claim every byte in signed_decimal(number) { '0' <= byte <= '9' }
}

proof fn items_read_back(first: Int, last: Int, step: Int) {
  require 0 <= first <= 64, 0 <= last <= 64, 1 <= step <= 64

  spec single = signed_decimal(first)
  spec range = single + "-" + signed_decimal(last)
  spec stepped = range + "/" + signed_decimal(step)
  claim crontab.read_item(single) == crontab.Item { first, last: first, step: 1 }
  claim crontab.read_item(range) == crontab.Item { first, last, step: 1 }
  claim crontab.read_item(stepped) == crontab.Item { first, last, step }
  claim is_word(single) and is_word(range) and is_word(stepped)

  number_reads_back(first)
  number_reads_back(step)
  cut_join(single, '-', signed_decimal(last))
  cut_join(signed_decimal(last), '/', signed_decimal(step))
}

proof fn list_reads_back(items: [[u8]]) {
  require items.size > 0, every item in items { is_word(item) }

  claim items.join(",").parts(',') == items
  claim not items.join(",").has(' ') and not items.join(",").has('*')

  if items.size > 1 { list_reads_back(items[..items.size - 1]) }
}
