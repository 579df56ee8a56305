# Notes

## Rules that must always hold
These are about the readings of cron's clock, on which every day has 1,440 minutes.

1. My job runs at every minute that I asked for, and at no other. With lines for a period, that holds throughout the period and out to the two minutes that I'm given, and the lines really are wrong at those two.
2. My job never starts twice in the same minute, even outside the period that its lines are for, and even with one day field. Lines that would start it twice don't count in rules 4 and 7.
3. If cron can't express my schedule, I get a refusal and never something close to it.
4. If cron can express my schedule, I get its lines, however many parts it has, and a refusal is true: its dates show what it says, and what it blames is in my schedule and tells them apart. README.md gives the rule for which such part it blames.
5. A line means the same in any cron that follows crontab(5), where either day field may match if both are restricted. It has ranges and steps, but no `L` or `#`, and `*/n` only where n divides a field that isn't a day field.
6. I'm never given two lines that differ in only one field, where one line would do. Beyond that, small is enough: 7 lines where 5 would do is fine.
7. If any lines could do for my period, I get lines. If none could, I'm told the latest last date that would get some.
8. If my schedule has lines for all time, I get those for any period. Otherwise lines that I forget stay tame: they fire at a time of day in a month only if the schedule does so in that month within the period.
9. With the option for one day field, no line that I'm given restricts both. Wherever these rules speak of cron, or of what lines could do, they then mean a scheduler that takes only such lines.
10. If none of the lines that I'd get without that option restricts both day fields, I get the same lines with it.
11. If my rota is made only of times of day, weekdays and months, holidays outside a calendar year add no lines to that year. Rule 8 comes first, which only matters if the holidays repeat through all 10,000 years, as a list of every February 29 does.

## Other rules
- A schedule that never fires has no lines. February 30 gives an empty list and not a refusal.
- A window whose end is the same as its start is the whole day, or for `weekly_between`, the whole week.
- A day that a month doesn't have is skipped, and not moved to the month's end.
- Lines come in order of their hours, and then their minutes, whatever their dates. Each field is compared as a rising list, so 9 comes before 9,17 and that before 10. Sunday is written as 0.
- Lines for a period are chosen to be few, and not to stay right for as long as possible outside it.
- Where either day field would do for a period, the one that lists fewer values is used, and days of the month win a tie. So a single run is written as its date. But if the period gets fewer lines by using weekdays wherever they would do, it gets those.
