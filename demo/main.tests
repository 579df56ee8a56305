import system { FakeStdout }

test "the demo prints a crontab" {
  var stdout = FakeStdout.new()
  code = with Console = edit stdout { main() }
  expect code == 0
  printed = stdout.out.utf8_lossy()
  lines = printed.lines()
  expect lines[..5].join("\n") == """
    0 */3 * * * sync-mail
    30 1-22/3 * * * sync-mail
    30,45 8 * * 1-5 poll-orders
    */15 9-11,13-16 * * 1-5 poll-orders
    0 6 1 * 1 send-report
    """

  expect lines.size == 10
  expect lines[5].starts_with("# warn-staff was refused: cron accepts either day field")
  expect lines[6].starts_with("# run-payroll was refused: an interval of 14 days")
  expect lines[7]
    == "# Before 2027-01-01 these lines last go wrong with a missed run at 2026-12-25 06:00, and "
      + "after 2027-03-31 they first go wrong with a missed run at 2027-04-02 06:00."
  expect lines[8] == "0 6 8,22 1 * run-payroll" and lines[9] == "0 6 5,19 2,3 * run-payroll"
}
