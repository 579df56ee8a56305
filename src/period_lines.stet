// The lines for a period, and the nearest minutes outside it at which they're wrong.

part proofs/period_lines

import time { Date }
import ./calendar { CronDate, Time }
import ./day_fields { DayFieldRefusal, DayFields }
import ./firing { firings, is_wrong_at, run_count }
import ./fit
import ./line { Line }
import ./meaning { is_earlier }
import ./period { Period, PeriodRefusal }
import ./product
import ./reach { has_run_in }
import ./refusal { DayClash }
import ./rule { Rule }
import ./sampling { samples_of }
import ./search { Side, TimesByDate, is_as_expected, nearest_surprise }
import ./times { Times }
import ./years { YearKinds }

// The lines are exact from `first` through `last`, and on out to the two wrong minutes. One of
// those is none if they're exact back to the year 0, or on through 9999.
pub data PeriodLines {
  first: Date,
  last: Date,
  lines: List<Line>,
  wrong_before: WrongMinute?,
  wrong_after: WrongMinute?,
}

// A minute at which some lines and their schedule disagree.
pub data WrongMinute { date: Date, at: Time, mistake: Mistake }

pub table Mistake | phrase: Str {
  extra_run       | "an extra run"
  missed_run      | "a missed run"
}

pub WrongMinute is Shown {
  fn text(self) -> Text { "{@mistake.phrase} at {@date} {@at}" }
}

// Says whether the answer keeps all its promises about when the lines fire.
pub spec fn keeps_to(answer: PeriodLines, rule: Rule) -> Bool {
  if answer.wrong_before is some(wrong)
      and not (wrong.date < answer.first and wrong.is_real(rule, answer.lines)) {
    return false
  }

  if answer.wrong_after is some(wrong)
      and not (wrong.date > answer.last and wrong.is_real(rule, answer.lines)) {
    return false
  }

  every date: Date, at: Time {
    run_count(answer.lines, date, at) <= 1
      and (answer.is_expired(date, at)
        or run_count(answer.lines, date, at) == Int(rule.wants(date, at)))
  }
}

// Says whether a minute is one of the two wrong ones, or beyond it.
spec fn PeriodLines.is_expired(self, date: Date, at: Time) -> Bool {
  (@wrong_before is some(before) and not is_earlier(before.date, before.at, date, at))
    or (@wrong_after is some(after) and not is_earlier(date, at, after.date, after.at))
}

internal spec fn WrongMinute.is_real(self, rule: Rule, lines: [Line]) -> Bool {
  match @mistake {
    :extra_run => run_count(lines, @date, @at) > 0 and not rule.wants(@date, @at)
    :missed_run => run_count(lines, @date, @at) == 0 and rule.wants(@date, @at)
  }
}

// Says whether the lines only fire at a time in a month if the rule does so in their period.
pub spec fn is_tame(answer: PeriodLines, rule: Rule) -> Bool {
  every date: Date, at: Time {
    if run_count(answer.lines, date, at) > 0 {
      any wanted: Date {
        answer.first <= wanted <= answer.last
          and wanted.month == date.month
          and rule.wants(wanted, at)
      }
    }
  }
}

// Returns both wrong minutes as one sentence on one line, to go after a `#` in a crontab.
pub fn PeriodLines.comment(self) -> Text {
  before = @wrong_before.map(wrong => "last go wrong with {wrong}") else "never go wrong"
  after = @wrong_after.map(wrong => "first go wrong with {wrong}") else "never go wrong"
  "Before {@first} these lines {before}, and after {@last} they {after}."
}

// Returns lines that are made for just this period.
pub fn fitted_lines(rule: Rule, first: Date, last: Date, fields: DayFields) -> PeriodLines
    fails PeriodRefusal {
  proved require first <= last

  claim if succeeds {
    result.first == first
      and result.last == last
      and keeps_to(result, rule)
      and is_tame(result, rule)
      and fields.allows(result.lines)
  }

  claim if succeeds { not Period { first, last }.has_clash(rule, fields) }
  claim if fails refusal {
    refusal.first == first
      and refusal.latest_last < last
      and period.gives_latest_last(refusal, rule, fields)
  }

  samples = samples_of(Period { first, last }, rule, fields)
  lines = product.lines_of(fit.fewest_products(samples, fields))
  prove every date: Date, at: Time {
    run_count(lines, date, at) == firings(lines, CronDate.of(date), at)
  }

  prove every month: Int, at: Time {
    if has_run_in(samples, month, at) {
      any wanted: Date {
        first <= wanted <= last and wanted.month == month and rule.wants(wanted, at)
      }
    }
  }

  prove every line in lines {
    if fields is :one_day_field { not line.restricts_both_day_fields() }
  } by {
    day_fields.lines_with_no_gap_have_one_field(lines, line)
  }

  wrong_before = nearest_wrong_minute(rule, lines, :before, first)
  wrong_after = nearest_wrong_minute(rule, lines, :after, last)
  PeriodLines { first, last, lines, wrong_before, wrong_after }
}

// Returns the lines that are fitted with no option, if there are some and each has one day field.
pub fn usual_lines_with_one_field(rule: Rule, first: Date, last: Date) -> PeriodLines? {
  proved require first <= last

  claim if result is not none { not Period { first, last }.has_clash(rule, :one_day_field) }

  usual = fitted_lines(rule, first, last, :both_day_fields) catch _ { return none }
  if not DayFields.one_day_field.allows(usual.lines) { return none }

  proof true_lines_rule_out_a_clash(usual, rule, :one_day_field)
  usual
}

// Returns the nearest minute on one side of a date at which the lines and the rule disagree.
fn nearest_wrong_minute(rule: Rule, lines: [Line], side: Side, from: Date) -> WrongMinute? {
  claim if result is some(wrong) { side.has(wrong.date, from) and wrong.is_real(rule, lines) }
  claim every date: Date, at: Time {
    if side.has(date, from) and (run_count(lines, date, at) > 0) != rule.wants(date, at) {
      result is some(wrong) and match side {
        :before => not is_earlier(wrong.date, wrong.at, date, at)
        :after => not is_earlier(date, at, wrong.date, wrong.at)
      }
    }
  }

  claim never panics

  fired = times_by_date(lines)
  prove every other: Date {
    is_as_expected(rule, fired, other)
      == every now: Time { (run_count(lines, other, now) > 0) == rule.wants(other, now) }
  } by {
    prove every now: Time {
      run_count(lines, other, now) == firings(lines, CronDate.of(other), now)
    }
  }

  date = try nearest_surprise(rule, YearKinds.of(rule), fired, side, from)
  wanted = rule.times_on(date)
  wrong = wanted.unshared(fired[CronDate.of(date)])
  at = (if side is :before { wrong.last() } else { wrong.first() })
    else panic("the date has a wrong minute")

  WrongMinute { date, at, mistake: if wanted.has(at) { :missed_run } else { :extra_run } }
}

fn times_by_date(lines: [Line]) -> TimesByDate {
  claim every date: CronDate {
    result.get(date) is some(times)
      and every at: Time { times.has(at) == (firings(lines, date, at) > 0) }
  }

  Map.of(CronDate.all(), date => (date, times_of(lines, date)))
}

fn times_of(lines: [Line], date: CronDate) -> Times {
  claim every at: Time { result.has(at) == (firings(lines, date, at) > 0) }

  var times = Times {}
  for line in lines {
    if line.matches_date(date) { times = times.union(line.times()) }
  }

  times
}
