// Prints a crontab for a few jobs, with the reason in place of any that cron can't express.

import cronlines { Schedule, Time, at, between, days, every, weekdays, workdays }
import time { Date }

fn print_job(command: Str, schedule: Schedule) {
  lines = schedule.cron_lines() catch reason {
    Console.print("# {command} was refused: {reason}")
    return
  }

  for line in lines { Console.print("{line} {command}") }
}

fn main() {
  print_job("sync-mail", every(90m))

  office_hours = between(Time(8, 30), Time(17)).during(weekdays(workdays))
  lunch = between(Time(12), Time(13))
  print_job("poll-orders", every(15m).during(office_hours).except(lunch))

  mornings = at([Time(6)])
  print_job("send-report", mornings.during(weekdays([:monday]).plus(days([1]))))
  print_job("warn-staff", mornings.during(weekdays([:friday])).during(days([13])))

  pay_weeks = cronlines.every_other_week(starting: Date { year: 2027, month: 1, day: 4 })
  payroll = mornings.during(weekdays([:friday])).during(pay_weeks)
  print_job("run-payroll", payroll)

  quarter = payroll.cron_lines_for(
    Date { year: 2027, month: 1, day: 1 },
    Date { year: 2027, month: 3, day: 31 },
  )
  Console.print("# {quarter.comment()}")
  for line in quarter.lines { Console.print("{line} run-payroll") }
}
