import system { FakeStdout }

test "the demo prints a crontab" {
  var stdout = FakeStdout.new()
  code = with Console = edit stdout { main() }
  expect code == 0
  printed = stdout.out.utf8_lossy()
  lines = printed.lines()
  expect lines[..5].join("\n") == """
    0 */3 * * * sync-mail
    30 1-22/3 * * * sync-mail
    30,45 8 * * 1-5 poll-orders
    */15 9-11,13-16 * * 1-5 poll-orders
    0 6 1 * 1 send-report
    """

  expect lines.size == 7
  expect lines[5].starts_with("# warn-staff was refused: cron accepts either day field")
  expect lines[6].starts_with("# run-payroll was refused: an interval of 14 days")
}
