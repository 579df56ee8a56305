# cronlines
Converts a typed recurring schedule into a small set of cron lines that fire at exactly those times, with no two at the same minute. A schedule that cron can't express is refused with the reason, and never approximated.

Add it to your project with `stet add PATH/TO/cronlines local/cronlines`.

```stet
import local/cronlines { Time, at, days, every, weekdays }

fn main() {
  for line in every(90m).cron_lines() { Console.print("{line} sync-mail") }

  unlucky = at([Time(9)]).during(weekdays([:friday])).during(days([13]))
  _ = unlucky.cron_lines() catch reason { Console.print("refused: {reason}") }
}
```
```
0 */3 * * * sync-mail
30 1-22/3 * * * sync-mail
refused: cron accepts either day field when both are restricted, but this schedule needs both to match: it fires at 09:00 on Friday 2034-01-13, but not on Sunday 2030-01-13 or Friday 2027-01-01
```
demo/main.stet prints a longer crontab.

## Schedules
A schedule is a set of minutes on the clock that cron runs by. Windows and days include every minute in them, so narrow a time or an interval with them: `every(15m).during(weekdays(workdays))`.

| Call | Its minutes |
|-|-|
| `at([Time(9), Time(17, 30)])` | Those times, every day. For numbers from outside, `Time.of(hour, minute)` returns none if there's no such time. |
| `every(90m)` | One in each interval, with no break at midnight. It's lined up with midnight on Monday 2024-01-01, unless you pass a time as `through` or a date as `on`. |
| `every_between(25m, Time(9), Time(17))` | One in each interval of a window, starting again each day. |
| `between(Time(22), Time(6))` | A window in each day. Like every window, it leaves out its end. |
| `weekly_between(:friday, Time(18), :monday, Time(6))` | A window in each week. |
| `repeating(length, interval, from, on)` | A window at any interval, such as 4 days in every 8. |
| `every_other_week(starting)` | The seven days from a date, and alternate weeks. |
| `weekdays([:monday])`, `days([1, 15])`, `days_from_end([1])`, `months([:may])`, `yearly(:december, 25)` | Those whole days. |
| `a.plus(b)`, `a.during(b)`, `a.except(b)` | Those in either, in both, or only in the first. |

An interval or a length that isn't a positive whole number of minutes fails with `InvalidDuration`.

`schedule.cron_lines()` returns a list of `Line`, each of which prints as five fields. They use only numbers, `*`, lists, ranges and steps. Both a schedule and a line have `fires_at(date, time)`.

## Refusals
`cron_lines` fails with a `Refusal`, which prints as a sentence and holds the dates that show the problem.

| Reason | Examples |
|-|-|
| `:interval_drifts` | Every other week, every 5 hours, or any interval that doesn't divide a week |
| `:needs_both_day_fields` | Friday the 13th, the first Monday of the month, or workdays except December 25 |
| `:depends_on_leap_year` | The last day of February |

Only the minutes matter, and not how they were built. So `every(7h)` is expressed with weekdays, and `every(5h).plus(every(1h))` is `0 * * * *`.

## What's proved
These hold for every schedule, and every date from the year 0 to 9999.
- **Each call gives the minutes that the table says,** and so do the defaults of `every` and the list `workdays`. `Schedule.fires_at` answers by the same definition. A duration is rejected just when it isn't a positive whole number of minutes, and `Time.of` accepts just the real times.
- **The text that you paste is right.** One printed line runs at each of the schedule's minutes, and none at any other. `Line.fires_at` agrees with the text.
- **The text is portable.** It's five fields of `*`, numbers in range, lists, ranges and steps. `*/n` is only used where n divides the field, and never in a day field. A day field that isn't `*` leaves some value out.
- **If cron can express a schedule, you get its lines.** No call panics or loops forever, however many parts the schedule has, and it's only refused if no list of `Line`s could express it.
- **A refusal is true.** The schedule fires on and skips the dates that it gives. An interval that it names is one that the schedule was built with, doesn't divide a week, and tells those dates apart. If it blames leap years, the dates are in a leap and a common February, and one of the schedule's counts from the month's end tells them apart.

`cron_lines` also checks its lines against the schedule on every call, and that check is proved to pass.

The proofs stop in these places:
- "Runs" and "portable" mean what src/crontab.stet says, which is our reading of crontab(5). Tests compare the lines with the independent cron reader in `zone`, but no real cron daemon has run them.
- They suppose that memory and time don't run out.
- An hour, a minute or a day of the month has a ranged type, so passing one that's out of range is a panic in your own code.

These are only tested:
- **No two lines differ in just one field,** and the lines come in the order that NOTES.md gives.
- **There are few lines.** Whatever one line can say gets one. Where only three fields vary, with twelve combinations or fewer, the cases that are searched get at most one more than the fewest possible. That doesn't carry over to larger ones, which can get several more. Forty larger schedules may not get more lines than they do today.
- A refusal's sentence says what its fields do.
- Where several parts tell a refusal's dates apart, it doesn't name one that's inside something that treats the two alike. Nor does it name one that only shares the minutes out, as alternate weeks do between two crews, though that's only tested where no two parts have the same drifting interval. A schedule may have other faults than the one that's named.

## Speed
An ordinary schedule takes a few milliseconds, and one with different random times on every date about half a second. There's no limit on the number of parts, and the time grows in step with it: 1,000 take a tenth of a second, and 200,000 up to three minutes and 200 MB. A schedule that you use several times in another only counts once. The slow case is a schedule that hides several drifting intervals, as the `every(5h)` example hides one. Each day of the 10,000 years may then be checked against each part, which takes about 3 seconds for four parts, and half a minute for 900.
