# Notes

## Open questions
None.

## Rules that must always hold
1. Day 0 has the start date, and each other day in the reported range gets the date that I'd reach by counting a day at a time from there. Without a start date, day 0 is the first day that year 1 has. Leap years go by the year's number, wherever the start date falls.
2. Converting that date back gives me the day that I started with.
3. A day outside the reported range is refused, and never gets a wrong date. A day inside it is never refused. The range has at least 500 million days on each side of day 0, whatever the start date.
4. A date that the calendar doesn't have is refused, and never taken for a nearby day. That includes a second day of a one-day feast, and a leap day that stands alone in a year that skips it. It goes for a start date too, which is refused at setup.
5. Rules that are otherwise valid are accepted exactly when their months make at most 12 stretches. Others are refused at setup, and never approximated.
6. Converting uses no division, searching or month tables. Neither its work nor a converter's size grows with the months in a stretch.
7. In batches of any size from 64 up, a billion scattered days take under 10 seconds on one core with AVX-512, for 12 stretches and up to five leap cycles. With only AVX2, none of those sizes takes over twice as long for each scattered day as batches of 10,000 do. Batches of under 64 days have no promised time. Setup takes under 2 seconds for 65,535 months.
8. A start year can be any from -1,000,000,000 to 1,000,000,000. One beyond those is refused at setup, with a reason of its own, whose message has the year and the limits.
9. A calendar converts as fast with a start date as without one.
10. Rules or a date that I save in a record of mine, as JSON or as bytes, come back the same when I read them. What was saved before there were start dates still opens.
11. A batch of any size gives each day the date that it gets singly.
12. A module of mine that says `must not panic` can date a day, date a batch and convert a date back, and still be released. Setup stays outside it.

## Other rules
- A date before `first_date` or after `last_date` is refused as out of range, even if the calendar has no such date either.
- A refused batch reports the first of its days that's out of range.
- A `leap_month` that doesn't exist is refused even if there are no leap cycles.
- A month that's refused for its length is told that it needs 1 to 65,535 days, even if it's a leap month that could have 0.
- Months are only refused as uneven if nothing else is wrong with the rules.
- A start date is only refused if the months' lengths, the leap month and the cycles are all valid. If its year is beyond the limits, that's the reason given, even if the calendar has no such date either.
- Giving the first day that year 1 has as the start date is the same as giving none, down to the range.
- A first leap cycle of 1 makes every year a leap year, so `[1, 5]` gives a calendar that drops a day every 5th year.
- A date prints as year-month-day, with at least two digits for the month and the day.
- Single conversions have no promised time. They're as quick as they can be without slowing the calendars that have one stretch. With several stretches, 17 to 30 s for a billion is all right.
