test "every month, day and weekday has a real date" {
  expect Set.of(CronDate.all()).size == 366 * 7
  for date in CronDate.all() { expect CronDate.of(date.example()) == date }
}
