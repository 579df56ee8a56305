// This file is only here for its proofs, and the package's users can't import it.

import time { Date }
import ./cronlines { Line, Refusal, Schedule, Time }
import ./src/cycle { minute_number }
import ./src/meaning

spec fn is_wrong_at(lines: [Line], schedule: Schedule, date: Date, now: Time) -> Bool {
  (any line in lines { line.fires_at(date, now) }) != schedule.wants(date, now)
}

// A schedule is only refused if no lines at all could do: any that you write get some minute wrong.
pub proof fn no_lines_fit_a_refused_schedule(schedule: Schedule, lines: [Line]) {
  claim if schedule.cron_lines() fails _ {
    any date: Date, now: Time { is_wrong_at(lines, schedule, date, now) }
  }

  if schedule.cron_lines() fails reason { a_true_reason_rules_out(lines, schedule, reason) }
}

proof fn a_true_reason_rules_out(lines: [Line], schedule: Schedule, reason: Refusal) {
  require schedule.is_refused_for(reason)

  claim any date: Date, now: Time { is_wrong_at(lines, schedule, date, now) }

  match reason {
    :needs_both_day_fields(clash) => {
      // A line matches the first date by one of its day fields, and so matches one of the others.
      prove is_wrong_at(lines, schedule, clash.fires_on, clash.at)
        or is_wrong_at(lines, schedule, clash.skips_same_day, clash.at)
        or is_wrong_at(lines, schedule, clash.skips_same_weekday, clash.at)
    }
    :interval_drifts(_, clash) | :depends_on_leap_year(clash) => {
      // A line matches both dates or neither.
      prove is_wrong_at(lines, schedule, clash.fires_on, clash.at)
        or is_wrong_at(lines, schedule, clash.skips, clash.at)
    }
  }
}

pub proof fn every_starts_from_midnight_on_a_monday(interval: Duration, date: Date, now: Time) {
  spec start = minute_number(Date { year: 2024, month: 1, day: 1 }, Time { hour: 0, minute: 0 })
  claim if cronlines.every(interval) returns schedule {
    schedule.wants(date, now) == ((minute_number(date, now) - start) % (interval / 1m) == 0)
  }
}

pub proof fn workdays_leave_out_the_weekend(date: Date, now: Time) {
  claim cronlines.weekdays(cronlines.workdays).wants(date, now)
    == (meaning.weekday_of(date) is not :saturday | :sunday)
}
