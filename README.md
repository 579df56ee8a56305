# cronlines
Converts a typed recurring schedule into a small set of cron lines that fire at exactly those times, with no two at the same minute. A schedule that cron can't express is refused with the reason, and never approximated.

Add it to your project with `stet add PATH/TO/cronlines local/cronlines`.

```stet
import local/cronlines { Time, at, days, every, weekdays }

fn main() {
  for line in every(90m).cron_lines() { Console.print("{line} sync-mail") }

  unlucky = at([Time(9)]).during(weekdays([:friday])).during(days([13]))
  _ = unlucky.cron_lines() catch reason { Console.print("refused: {reason}") }
}
```
```
0 */3 * * * sync-mail
30 1-22/3 * * * sync-mail
refused: cron accepts either day field when both are restricted, but this schedule needs both to match: it fires at 09:00 on Friday 2034-01-13, but not on Sunday 2030-01-13 or Friday 2027-01-01
```
demo/main.stet prints a longer crontab.

## Schedules
A schedule is a set of minutes on the clock that cron runs by. Windows and days include every minute in them, so narrow a time or an interval with them: `every(15m).during(weekdays(workdays))`.

| Call | Its minutes |
|-|-|
| `at([Time(9), Time(17, 30)])` | Those times, every day. For numbers from outside, `Time.of(hour, minute)` returns none if there's no such time. |
| `every(90m)` | One in each interval, with no break at midnight. It's lined up with midnight on Monday 2024-01-01, unless you pass a time as `through` or a date as `on`. |
| `every_between(25m, Time(9), Time(17))` | One in each interval of a window, starting again each day. |
| `between(Time(22), Time(6))` | A window in each day. Like every window, it leaves out its end. |
| `weekly_between(:friday, Time(18), :monday, Time(6))` | A window in each week. |
| `repeating(length, interval, from, on)` | A window at any interval, such as 4 days in every 8. |
| `every_other_week(starting)` | The seven days from a date, and alternate weeks. |
| `weekdays([:monday])`, `days([1, 15])`, `days_from_end([1])`, `months([:may])`, `yearly(:december, 25)` | Those whole days. |
| `a.plus(b)`, `a.during(b)`, `a.except(b)` | Those in either, in both, or only in the first. |

An interval or a length that isn't a positive whole number of minutes fails with `InvalidDuration`.

`schedule.cron_lines()` returns a list of `Line`, each of which prints as five fields. They use only numbers, `*`, lists, ranges and steps. Both a schedule and a line have `fires_at(date, time)`.

## Refusals
`cron_lines` fails with a `Refusal`, which prints as a sentence and holds the dates that show the problem.

| Reason | Examples |
|-|-|
| `:interval_drifts` | Every other week, every 5 hours, or any interval that doesn't divide a week |
| `:needs_both_day_fields` | Friday the 13th, the first Monday of the month, or workdays except December 25 |
| `:depends_on_leap_year` | The last day of February |

Only the minutes matter, and not how they were built. So `every(7h)` is expressed with weekdays, and `every(5h).plus(every(1h))` is `0 * * * *`.

## What's proved
These hold for every date from the year 0 to 9999.
- If you get lines, one of them fires at each of the schedule's minutes, and none at any other. That they match the schedule on each month, day and weekday is checked on every call, which would panic and not return a wrong answer. That the match then holds in every year is proved.
- If a schedule is refused, it fires on and skips the dates that the refusal gives, and no set of these lines could express it.
- A schedule from `every` has just the minutes that are a whole number of intervals from its time and date. `plus`, `during` and `except` give the minutes that the table above says, and `Schedule.fires_at` answers by the same definition.

The proofs are about a `Line`'s fields. These are only tested, against a plain model and the independent cron reader in `zone`:
- A line's text has those fields, and cron reads it as `Line.fires_at` does.
- The other calls in the table give the minutes that they say, `every` has those defaults, and only invalid durations are rejected.
- `cron_lines` doesn't panic, and a refusal names the right cause.
- No two lines differ in just one field. The number of lines isn't always the smallest possible.

## Speed
An ordinary schedule takes a few milliseconds, and one with different random times on every date about half a second. The time grows with the number of parts: 1,000 take a tenth of a second, and 10,000 a few seconds. The slow case is a schedule that hides several drifting intervals, as the `every(5h)` example hides one. Each day of the 10,000 years may then be checked, which takes seconds.
