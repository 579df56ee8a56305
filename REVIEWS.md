# Reviews

## 2027-01-08, of commit 6451c64
Two bugs were found. Neither makes a job run at a wrong minute.

### 1. A refusal blames alternate weeks for what a calendar date does
Two crews take alternate weeks, and one of them has a day off. Here `date` parses a date.
```stet
ours = every_other_week(date("2027-01-04"))
theirs = every_other_week(date("2027-01-11"))
day_off = dates([date("2027-03-26")])
at([Time(9)]).during(ours.plus(theirs.except(day_off))).cron_lines()
```
**The right answer** is `:no_year_field`. By `fires_at`, the schedule fires at 09:00 on every date from the year 0 to 9999 but that one, so nothing drifts. Without the day off it's `0 9 * * *`, and the same minutes built as `ours.plus(theirs).except(day_off)` do get `:no_year_field`. Rule 4 in NOTES.md says that the reason is true. README.md says that a refusal doesn't name a part that only shares the minutes out, "as alternate weeks do between two crews".

**The program** fails with `:interval_drifts`, with or without `:one_day_field`:
> an interval of 14 days doesn't divide a week evenly, so it drifts through the calendar: the schedule fires at 09:00 on Friday 2032-03-26 but not on Friday 2027-03-26, and cron can't tell those dates apart

The dates are right, but the user is sent to change the wrong part. Of the 183 days that this crew could take off in 2027, 152 get that reason. So does `dates_through` from 2027-12-20 to 2028-01-03.

### 2. A period gets 14 lines where 3 would do
A job runs on workdays, on summer Saturdays, and on Sundays in the last month of each quarter. Its one holiday is already past.
```stet
week = every_between(1h, Time(6), Time(16)).during(weekdays(workdays))
saturdays = every_between(30m, Time(12), Time(20)).during(weekdays([:saturday]))
  .during(months([:april, :may, :june, :july, :august, :september]))
sundays = every_between(10m, Time(7), Time(18)).during(weekdays([:sunday]))
  .during(months([:march, :june, :september, :december]))
rota = week.plus(saturdays).plus(sundays)
rota.except(dates([date("2026-12-25")])).cron_lines_for(date("2027-01-01"), date("2027-12-31"))
```
**The right answer** is about three lines. `rota` itself gets `0 6-15 * * 1-5`, `*/10 7-17 * 3-12/3 0` and `*/30 12-19 * 4-9 6`, which are exact and tame here too. SPEC.md asks for a small set. The owner accepts 7 lines for 5, and README.md "several more", but this is nearly five times as many.

**The program** gives 14, including `0 12-15 5-26/7,6-27/7 4-9 1-6`, though the rota has no days of the month. With `:one_day_field`, which allows less, it gives 10. Of 3,000 drawn rotas of this kind, with two to four parts, the past holiday added lines to 607, and five or more to 168. The worst case among those built from eight known lines got 25.

### For the owner to decide
- **`:one_day_field` refuses periods that exact lines could serve.** This is the open question in NOTES.md. 09:00 on Mondays and January 1, for 2027 and 2028, is refused with a latest last date of 2028-01-02. `0 9 * * 1` and `0 9 1 1 *` are exact there, and don't meet until 2029. If the rule stands, the sentence still misleads: it says "no cron lines are exact for the whole period", with no word of the option or of starting twice.
- **Tame lines for a short period stop the job when it ends.** 09:00 on workdays except 2026-12-25, for the first quarter of 2027, is `0 9 * 1-3 1-5`, though `0 9 * * 1-5` would never go wrong again. Rule 8 asks for that, and the comment gives the first missed run.
- **Drifting intervals that ended long ago stay slow.** Take 09:00 daily, plus 30 past runs of three days, each with its own interval from 11 to 40 minutes. Its one line for 2027 took about 20 seconds, and with 300 runs, 87. README.md names this slow case, but only gives its times for all time: half a minute for 900 parts.
- **The time doesn't always grow in step with the parts,** as README.md says it does. Building a schedule by `s = s.except(day).plus(s.during(day).during(mornings))` and asking for a year's lines took 0.4 seconds for 1,000 changes, and 17 for 8,000.

### What was tried, and was right
The library was added to a separate program with `stet add`, and called from there.
- About 15,000 drawn schedules, each for all time and for a period, with and without `:one_day_field`. They used every kind of part, months' ends, February 29, the years 0, 2100 and 9999, and periods from a day to 30 years.
- A separate model and cron reader checked their text, their minutes (for 28 years, if for all time), double starts, merging, order, tameness, wrong minutes within 30 years, latest last dates, and the dates in each refusal's sentence.
- Schedules built from one to eight known lines. For all time, none of 2,500 got more than one line extra.
- Blame where crews with different intervals share out drifting work, 10,000 parts, 120,000 holidays, and README.md's three examples.

No real cron was run, so clock changes weren't tried.

## 2027-01-08, a second review, of commit e333d81
The code is as it was for the first review, whose two bugs are still open. Two more were found. Both are in the reason that a refusal gives, and unlike the first review's, neither needs a calendar date to be listed. Neither makes a job run at a wrong minute.

### 1. A refusal blames the crews when their turns have different intervals
One crew takes alternate weeks, and two others take every fourth week. Nobody has a day off. Here `date` parses a date.
```stet
a = every_other_week(date("2027-01-04"))
b = repeating(7 * 24h, 28 * 24h, Time(0), date("2027-01-11"))
c = repeating(7 * 24h, 28 * 24h, Time(0), date("2027-01-25"))
work = at([Time(23)]).during(days_from_end([1]))
work.during(a).plus(work.during(b)).plus(work.during(c)).cron_lines()
```
**The right answer** is `:depends_on_leap_year`. The crews cover every minute between them, so the schedule has just the minutes of `work`, and `work.during(a.plus(b).plus(c))` does get that reason. Rule 4 in NOTES.md says that the reason is true, and README.md that it doesn't name a part that only shares the minutes out.

**The program** fails with `:interval_drifts`, with or without `:one_day_field`:
> an interval of 14 days doesn't divide a week evenly, so it drifts through the calendar: the schedule fires at 23:00 on Wednesday 2029-02-28 but not on Wednesday 2024-02-28, and cron can't tell those dates apart

Those dates only differ because 2024 is a leap year. With `every(5h)` as the work, it blames "an interval of 28 days". Four kinds of work were tried with each of the 28 days on which the turns could start, and a crew was blamed all 112 times.

### 2. A refusal blames an exclusion that changes nothing
```stet
every(1h).except(every(5h)).except(every(10h)).cron_lines()
```
**The right answer** blames the interval of 5 hours. That has already taken out every minute of `every(10h)`, so without the last call the schedule has the same minutes, and is refused with the same two dates. README.md says that a refusal shouldn't name a part that changes nothing, and `every(5h).plus(every(10h))` is tested to blame the 5 hours.

**The program** says "an interval of 10 hours doesn't divide a week evenly", with or without `:one_day_field`. So does `every(1h).except(every(5h).plus(every(10h)))`.

### For the owner to decide
- **When the clock goes forward, two lines can start the job in the same minute.** `every(45m)` gets `0,45 */3 * * *`, `30 1-22/3 * * *` and `15 2-23/3 * * *`. Stet's `zone` package, which follows Vixie cron, runs a skipped time at the jump. So in New York on 2027-03-14, the first and third lines are both due at 03:00. NOTES.md leaves clock changes out of the rules, but README.md only warns that a run may be "skipped or repeated", and not that two may start at once.
- **`every_other_week(starting: …)` also fires before that date.** 09:00 on Fridays in alternate weeks starting 2027-03-01, for the first quarter of 2027, runs four times in January and February. NOTES.md and the function's comment say so. But the parameter is called `starting`, and README.md says only "the seven days from a date, and alternate weeks".
- **A night shift on workdays stops at midnight on Friday.** `every_between(1h, Time(22), Time(6)).during(weekdays(workdays))` is `0 0-5,22,23 * * 1-5`, which runs early on Monday and not early on Saturday. That's the rule in NOTES.md, but README.md doesn't give it.
- **The first review's extra lines don't need a past holiday.** Of 1,500 weekly rotas with one to eight holidays inside the year, 62 got at least five more lines than a plain answer, and 71 did with `:one_day_field`. The plain answer gives each part a line for each month with a holiday, and one for the other months. The worst got 23 for 12, which may or may not be small enough.

### What was tried, and was right
The library was added to separate programs with `stet add`, and called from there.
- **The ticket's promise to existing callers.** One caller, with no use of the option, was built against this commit and against 6d97f0b, from before the ticket. For 4,000 drawn schedules, for all time and for a period, the two printed the same lines, comments and refusals.
- **The time for every interval from 1 to 1,500 minutes,** for all time, and for a year with and without the option. The slowest took 0.4 seconds.
- **The number of lines.** 1,300 seasonal rotas of up to 30 parts got at most a line for each part, for all time. 1,500 sums of jobs at different minutes got no more lines for a year than the jobs did apart.
- **Edges.** Intervals that are zero, negative or the longest possible, a window that's longer than its interval, empty lists, counts of 29 to 31 from a month's end, and periods of the calendar's first day, its last day and all of it.
- **Sizes.** Ten years with their own times on each date, and a holiday in each of 9,999 years, each took under two seconds.

No real cron was run. README.md's "What's proved" wasn't checked again.
