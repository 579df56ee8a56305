# Reviews

## 2027-01-08, of commit 6451c64
Two bugs were found. Neither makes a job run at a wrong minute.

### 1. A refusal blames alternate weeks for what a calendar date does
Two crews take alternate weeks, and one of them has a day off. Here `date` parses a date.
```stet
ours = every_other_week(date("2027-01-04"))
theirs = every_other_week(date("2027-01-11"))
day_off = dates([date("2027-03-26")])
at([Time(9)]).during(ours.plus(theirs.except(day_off))).cron_lines()
```
**The right answer** is `:no_year_field`. By `fires_at`, the schedule fires at 09:00 on every date from the year 0 to 9999 but that one, so nothing drifts. Without the day off it's `0 9 * * *`, and the same minutes built as `ours.plus(theirs).except(day_off)` do get `:no_year_field`. Rule 4 in NOTES.md says that the reason is true. README.md says that a refusal doesn't name a part that only shares the minutes out, "as alternate weeks do between two crews".

**The program** fails with `:interval_drifts`, with or without `:one_day_field`:
> an interval of 14 days doesn't divide a week evenly, so it drifts through the calendar: the schedule fires at 09:00 on Friday 2032-03-26 but not on Friday 2027-03-26, and cron can't tell those dates apart

The dates are right, but the user is sent to change the wrong part. Of the 183 days that this crew could take off in 2027, 152 get that reason. So does `dates_through` from 2027-12-20 to 2028-01-03.

### 2. A period gets 14 lines where 3 would do
A job runs on workdays, on summer Saturdays, and on Sundays in the last month of each quarter. Its one holiday is already past.
```stet
week = every_between(1h, Time(6), Time(16)).during(weekdays(workdays))
saturdays = every_between(30m, Time(12), Time(20)).during(weekdays([:saturday]))
  .during(months([:april, :may, :june, :july, :august, :september]))
sundays = every_between(10m, Time(7), Time(18)).during(weekdays([:sunday]))
  .during(months([:march, :june, :september, :december]))
rota = week.plus(saturdays).plus(sundays)
rota.except(dates([date("2026-12-25")])).cron_lines_for(date("2027-01-01"), date("2027-12-31"))
```
**The right answer** is about three lines. `rota` itself gets `0 6-15 * * 1-5`, `*/10 7-17 * 3-12/3 0` and `*/30 12-19 * 4-9 6`, which are exact and tame here too. SPEC.md asks for a small set. The owner accepts 7 lines for 5, and README.md "several more", but this is nearly five times as many.

**The program** gives 14, including `0 12-15 5-26/7,6-27/7 4-9 1-6`, though the rota has no days of the month. With `:one_day_field`, which allows less, it gives 10. Of 3,000 drawn rotas of this kind, with two to four parts, the past holiday added lines to 607, and five or more to 168. The worst case among those built from eight known lines got 25.

### For the owner to decide
- **`:one_day_field` refuses periods that exact lines could serve.** This is the open question in NOTES.md. 09:00 on Mondays and January 1, for 2027 and 2028, is refused with a latest last date of 2028-01-02. `0 9 * * 1` and `0 9 1 1 *` are exact there, and don't meet until 2029. If the rule stands, the sentence still misleads: it says "no cron lines are exact for the whole period", with no word of the option or of starting twice.
- **Tame lines for a short period stop the job when it ends.** 09:00 on workdays except 2026-12-25, for the first quarter of 2027, is `0 9 * 1-3 1-5`, though `0 9 * * 1-5` would never go wrong again. Rule 8 asks for that, and the comment gives the first missed run.
- **Drifting intervals that ended long ago stay slow.** Take 09:00 daily, plus 30 past runs of three days, each with its own interval from 11 to 40 minutes. Its one line for 2027 took about 20 seconds, and with 300 runs, 87. README.md names this slow case, but only gives its times for all time: half a minute for 900 parts.
- **The time doesn't always grow in step with the parts,** as README.md says it does. Building a schedule by `s = s.except(day).plus(s.during(day).during(mornings))` and asking for a year's lines took 0.4 seconds for 1,000 changes, and 17 for 8,000.

### What was tried, and was right
The library was added to a separate program with `stet add`, and called from there.
- About 15,000 drawn schedules, each for all time and for a period, with and without `:one_day_field`. They used every kind of part, months' ends, February 29, the years 0, 2100 and 9999, and periods from a day to 30 years.
- A separate model and cron reader checked their text, their minutes (for 28 years, if for all time), double starts, merging, order, tameness, wrong minutes within 30 years, latest last dates, and the dates in each refusal's sentence.
- Schedules built from one to eight known lines. For all time, none of 2,500 got more than one line extra.
- Blame where crews with different intervals share out drifting work, 10,000 parts, 120,000 holidays, and README.md's three examples.

No real cron was run, so clock changes weren't tried.
