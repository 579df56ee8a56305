# Notes

## Open questions about the spec
- **Which cron?** Crons disagree on whether a day field such as `*/2` counts as restricted, and Vixie cron's answer allows a trick that gives Friday the 13th. The lines use only what they agree on, so there's no `L`, no `#` and no such trick, and a schedule that needs one is refused. A line that restricts both day fields relies on crontab(5)'s rule that either may match, which some schedulers, such as dcron and Quartz, don't follow.
- **Which clock?** The spec names no time zone. Times are readings of the clock that cron runs by, and every day has 1,440 minutes. What happens when that clock changes for daylight saving is up to the cron, so rules 1 and 2 may not hold in that hour. Vixie cron makes up for a change only on lines whose minute and hour don't start with `*`, so two lines of one schedule may be treated differently, as `every(90m)`'s are. Should every line be written to get the same treatment?
- **Is a schedule that never fires a mistake?** February 30 gives an empty list and not a refusal, since no lines fire at exactly those times.
- **How small is "small"?** Compatible lines are merged, but there's no promise that the result is the smallest possible. Two values in each of four fields can get 7 lines where 5 would do. Is that close enough?

## Rules that must always hold
1. My job runs at every minute that I asked for, and at no other.
2. My job never starts twice in the same minute.
3. If cron can't express my schedule, I get a refusal and never something close to it.
4. If cron can express my schedule, I get its lines, however many parts it has, and the reason that I'm given for a refusal is true.
5. A line means the same in any cron that follows crontab(5), and has ranges and steps.
6. I'm never given two lines that differ in only one field, where one line would do.

## Other rules
- A window whose end is the same as its start is the whole day, or for `weekly_between`, the whole week.
- A minute belongs to its own calendar day. So 22:00 to 06:00 during Fridays is the start and the end of Friday, and Friday night needs `weekly_between`.
- The date that lines up an interval or a repeating window isn't a start date. The schedule also fires before it, since cron can't wait for a date.
- A day that a month doesn't have is skipped, and not moved to the month's end.
- Lines come in order of their hours, and then their minutes, whatever their dates. Each field is compared as a rising list, so 9 comes before 9,17 and that before 10. Sunday is written as 0.
- `*/n` is only written where n divides the field evenly, and never in a day field.
