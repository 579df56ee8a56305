# cronlines
This package writes cron lines for you. You say when a job should run, such as every 90 minutes, and it gives you a small set of lines that fire at exactly those times. No two of them fire at the same minute.

If cron can't express your schedule, the package tells you why, and never gives you something that's only close. Such a schedule, like one with holidays, can still get [lines for a period](#lines-for-a-period), such as this year.

## Getting lines
Add the package to your project with `stet add PATH/TO/cronlines local/cronlines`. Then build a schedule, and call its `cron_lines`.

```stet
import local/cronlines { Time, at, days, every, weekdays }

fn main() {
  for line in every(90m).cron_lines() { Console.print("{line} sync-mail") }

  unlucky = at([Time(9)]).during(weekdays([:friday])).during(days([13]))
  _ = unlucky.cron_lines() catch reason { Console.print("refused: {reason}") }
}
```
```
0 */3 * * * sync-mail
30 1-22/3 * * * sync-mail
refused: cron accepts either day field when both are restricted, but this schedule needs both to match: it fires at 09:00 on Friday 2034-01-13, but not on Sunday 2030-01-13 or Friday 2027-01-01
```

The call returns a list of `Line`. Each prints as five fields, which use only numbers, `*`, lists, ranges and steps. The program in demo/main.stet prints a longer crontab.

## Lines for a period
Cron has no field for the year, so no lines can skip this year's holidays and stay right for ever. Instead, call `schedule.cron_lines_for(first, last)`. It gives lines that are exact from the first date through the last, and tells you when they go wrong.

```stet
import local/cronlines { Time, at, dates, weekdays, workdays }
import time { Date }

fn main() {
  holidays = dates([Date { year: 2027, month: 12, day: 24 }])
  schedule = at([Time(9)]).during(weekdays(workdays)).except(holidays)

  first = Date { year: 2027, month: 1, day: 1 }
  last = Date { year: 2027, month: 12, day: 31 }
  answer = schedule.cron_lines_for(first, last)
  Console.print("# {answer.comment()}")
  for line in answer.lines { Console.print("{line} open-shop") }
}
```
```
# Before 2027-01-01 these lines last go wrong with an extra run at 2026-12-27 09:00, and after 2027-12-31 they first go wrong with an extra run at 2028-12-02 09:00.
0 9 * 1-11 1-5 open-shop
0 9 1-3,6-10,13-17,20-23,27-31 12 * open-shop
```

| In a `PeriodLines` | What it is |
|-|-|
| `lines` | The lines, for the period from `first` through `last`. |
| `wrong_before` | The last minute before the period at which they're wrong. Install them after it. |
| `wrong_after` | The first such minute after the period. Replace them before it. |
| `comment()` | Both, as one sentence on one line. |

Each wrong minute is a `WrongMinute`, with a `date`, a time `at`, and a `mistake` that's `:extra_run` or `:missed_run`. It's none if the lines are right back to the year 0, or on through 9999.

A schedule that has lines for all time gets those, whatever the period. Otherwise lines that you forget stay tame: they only fire at a time of day in a month if the schedule does so in that month within the period. So a period with no runs gets no lines.

A year or less always works. If no lines at all are exact over a longer period, the call fails with a `PeriodRefusal`. That prints as a sentence, and its `latest_last` is the latest last date that works with the same first date.

## Schedules
A schedule is a set of minutes on the clock that cron runs by. Windows and days include every minute in them, so narrow a time or an interval with them: `every(15m).during(weekdays(workdays))`.

| Call | Its minutes |
|-|-|
| `at([Time(9), Time(17, 30)])` | Those times, every day. For numbers from outside, `Time.of(hour, minute)` returns none if there's no such time. |
| `every(90m)` | One in each interval, with no break at midnight. It's lined up with midnight on Monday 2024-01-01, unless you pass a time as `through` or a date as `on`. |
| `every_between(25m, Time(9), Time(17))` | One in each interval of a window, starting again each day. |
| `between(Time(22), Time(6))` | A window in each day. Like every window, it leaves out its end. |
| `weekly_between(:friday, Time(18), :monday, Time(6))` | A window in each week. |
| `repeating(length, interval, from, on)` | A window at any interval, such as 4 days in every 8. |
| `every_other_week(starting)` | The seven days from a date, and alternate weeks. |
| `weekdays([:monday])`, `days([1, 15])`, `days_from_end([1])`, `months([:may])`, `yearly(:december, 25)` | Those whole days. |
| `dates([good_friday, boxing_day])` | Those whole days, each in just its own year. Order and repeats don't matter. |
| `dates_through(first, last)` | The whole days of a run, including both ends. |
| `a.plus(b)`, `a.during(b)`, `a.except(b)` | Those in either, in both, or only in the first. |

Two things may surprise you:
- **`every_other_week` also fires before its date.** The date only lines the weeks up, and the same goes for `every` and `repeating`, since cron can't wait for a date. To stop the earlier runs, narrow the schedule with `.during(dates_through(first, last))`, and ask for [lines for a period](#lines-for-a-period). They're then left out within that period.
- **A night window on workdays runs early on Monday, and stops at midnight on Friday.** A minute belongs to its own calendar day, so hourly from 22:00 to 06:00 on workdays is `0 0-5,22,23 * * 1-5`. For Friday night through to Saturday morning, use `weekly_between`.

An interval or a length that isn't a positive whole number of minutes fails with `InvalidDuration`. A run or a period whose last date is before its first fails with `ReversedDates`. Dates are `time.Date`s.

To ask about one minute, call `fires_at(date, time)` on a schedule or a line.

## Before you install the lines
- **A run may be skipped or repeated when the clock changes,** as it does for daylight saving. Times are those of cron's clock, and the lines aren't rewritten for that.
- **When the clock goes forward, two lines may start the job at once.** By the `zone` package, two of the lines for `every(45m)` do so at 03:00 in New York on 2027-03-14. Running cron in UTC avoids both problems.
- **A line with both day fields needs a cron that accepts either,** as crontab(5) says. `0 9 1 * 1` means the 1st and also Mondays. Lines for a period often use both, since that saves lines. If your scheduler rejects such a line or reads it differently, ask for [one day field on a line](#one-day-field-on-a-line).

## Refusals
`cron_lines` fails with a `Refusal`, which prints as a sentence and holds the dates that show the problem.

| Reason | Examples |
|-|-|
| `:interval_drifts` | Every other week, every 5 hours, or any interval that doesn't divide a week |
| `:needs_both_day_fields` | Friday the 13th, the first Monday of the month, or workdays except December 25 |
| `:depends_on_leap_year` | The last day of February |
| `:no_year_field` | 2027-03-15, or every day except this year's change freeze |

Only the minutes matter, and not how they were built. So `every(7h)` is expressed with weekdays, and `every(5h).plus(every(1h))` is `0 * * * *`. Dates that change nothing, such as a holiday on a Saturday, cause no refusal. If several parts could be at fault, the refusal [blames one of them](#which-part-is-blamed).

## One day field on a line
Some schedulers reject a line that restricts both the day of the month and the day of the week, or read it differently. With `:one_day_field`, every line has `*` in at least one of the two.

| For | Call |
|-|-|
| All time | `schedule.cron_lines_with(:one_day_field)` |
| A period | `schedule.cron_lines_for(first, last, :one_day_field)` |

The option is a `DayFields`, whose other case, `:both_day_fields`, is the same as giving none.

```stet
import local/cronlines { Time, at, days, weekdays }
import time { Date }

fn main() {
  first = Date { year: 2027, month: 1, day: 1 }
  last = Date { year: 2027, month: 3, day: 31 }
  schedule = at([Time(9)]).during(days([1]).plus(weekdays([:monday])))  // Usually `0 9 1 * 1`.
  answer = schedule.cron_lines_for(first, last, :one_day_field)
  Console.print("# {answer.comment()}")
  for line in answer.lines { Console.print("{line} send-report") }
}
```
```
# Before 2027-01-01 these lines last go wrong with a missed run at 2026-12-28 09:00, and after 2027-03-31 they first go wrong with a missed run at 2027-04-01 09:00.
0 9 1,4-25/7 1 * send-report
0 9 * 2,3 1 send-report
```

If none of your usual lines restricts both fields, you get those same lines. Otherwise a period may get some more, and the wrong minutes are those of the lines that you're given. A year or less still always works.

The option can get a schedule refused for all time, or for a longer period. You're never given a line for days of the month and another for weekdays at the same time in the same month, since your job would start twice in a year when they meet. So the schedule above has no lines for all time, and from 2027-01-01 its `latest_last` is 2028-01-02. A `PeriodRefusal` has the option in its `fields`, and its sentence then begins "no cron lines with one day field are exact for the whole period without ever starting the job twice".

Where the day fields are the problem, `cron_lines_with(:one_day_field)` fails with a `DayFieldRefusal`, which also takes the place of `:needs_both_day_fields`. It prints as a sentence and holds the dates that show the problem. The other three reasons are still a `Refusal`.

## What's proved
These hold for every schedule, and every date from the year 0 to 9999.
- **Each call gives the minutes that the table of schedules says,** and `Schedule.fires_at` agrees. That covers the defaults of `every`, and that `workdays` is Monday to Friday.
- **Bad input is an error, and good input isn't.** A duration has to be a positive whole number of minutes, a run or a period can't end before it starts, and `Time.of` needs a real time.
- **No call panics or loops forever,** however many parts the schedule has.
- **Lines for all time are right.** One printed line runs at each of the schedule's minutes, and none at any other.
- **Lines for a period are right throughout it, and out to the two wrong minutes.** Those are outside the period, and the lines make the mistakes that they name. No two lines run at the same minute, in the period or out of it.
- **A period gets the lines for all time if there are any.** Otherwise its lines are [tame](#lines-for-a-period).
- **Every line's text is portable,** and `Line.fires_at` agrees with it. It's five fields of `*`, numbers in range, lists, ranges and steps. `*/n` is only used where n divides the field, and never in a day field. A day field that isn't `*` leaves some value out.
- **If any portable lines could do, you get lines,** for all time or for a period. A year or less is never refused. From the same first date, the periods that are refused are just those that end after `latest_last`.
- **A refusal's dates are true.** The schedule fires on and skips the dates that it gives.
- **What a refusal blames is in your schedule, and tells those dates apart.** It's an interval that doesn't divide a week, a count from the end of February, or a list or run of dates. That it's the real cause isn't proved.
- **With `:one_day_field`, every line has `*` in a day field,** and if your usual lines already do, you get those. The promises above still hold, but lines only "could do" if each has such a `*` and no two ever run at the same minute, even outside your period.

`cron_lines` also checks its lines against the schedule on every call, and that check is proved to pass.

The proofs stop in these places:
- "Runs" and "portable" mean what src/crontab.stet says, which is our reading of crontab(5). Tests compare the lines with the independent cron reader in Stet's `zone` package, but no real cron daemon has run them.
- They suppose that every day has 1,440 minutes, so they don't cover a change of the clock.
- They suppose that memory and time don't run out.
- An hour, a minute or a day of the month has a ranged type, so passing one that's out of range is a panic in your own code.

## What's only tested
Tests check these on chosen and drawn schedules, but they aren't proved.
- **No two lines differ in just one field,** and the lines come in the order that NOTES.md gives.
- **There are few lines.** Whatever one line can say gets one. The smallest cases are compared with the fewest lines possible, and get at most one more. With `:one_day_field`, a year of 09:00 on workdays gets at most a line for each month with a holiday, and one more. Larger schedules are only held to the counts that they get today, and a period can get 7 lines where 5 would do.
- **Holidays outside a calendar year add no lines to it,** if your rota is made only of times of day, weekdays and months. The exception is a list that itself leaves lines for all time, such as every February 29 from the year 0 to 9999.
- **A refusal's sentence says what its fields do,** and so does a period's comment.
- **[The rule for blame](#which-part-is-blamed) finds the real cause** where crews share out the work or one has a day off, where an interval is joined with its own multiple, and where dates that change nothing fall on a drift. It has the limit given there, and a schedule may have other causes too.

## Speed
An ordinary schedule takes a few milliseconds, for all time or for a year. There's no limit on the number of parts, and 1,000 usually take about a tenth of a second. These cases are slow:

- **The time doesn't always grow in step with the parts.** A schedule that was reused in each of 8,000 changes took 19 seconds for a year, against 0.4 for 1,000.
- **Drifting intervals that ended long ago make a period slow.** Thirty past runs, each with its own interval and in its own year, took about 50 seconds for 2027.
- **Hiding several drifting intervals can take seconds.** `every(5h).plus(every(1h))` hides one. With several, each day of the 10,000 years may be checked against each part.
- **Dates in many separate parts are slower than one list.** A thousand parts in different years take about 5 seconds, so put your holidays in one call of `dates`.

## Which part is blamed
Several intervals, dates or counts from a month's end may make one year differ from another. **The one that's blamed is the one that changes most nearly when the schedule does.**

Take the time, month, day and weekday at which the problem first shows, and follow those through the years. A part's score is how often both it and the schedule switch between firing and not, as a share of how often either does. A part isn't scored if it's inside something that hides its switches. So two crews on alternate weeks aren't blamed for the one day that neither works.

A tie goes to the part that has most of the schedule's switches over the whole day, and then to the one with fewest in all. After that, dates and counts from a month's end come before intervals, since they're easier to see in the refusal, and a shorter interval comes before a longer one.

**The rule's limit** is that it only sees what changes together, and only on those dates. So it can blame a part that changes nothing, if that keeps step with the real cause there, or matches several causes better than any one of them does. `every(48h).during(every(14 * 24h))` blames the 2 days, since on Mondays those can't be told from the 14.
