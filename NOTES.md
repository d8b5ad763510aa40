# Notes

## Open questions
None.

## Rules that must always hold
1. **Dates.** Day 0 has the start date, or else is the first day that year 1 has. Each other day in the reported range gets the date that I'd reach by counting a day at a time from there, singly or in a batch of any size, and that date converts back to the same day. Leap years go by the year's number, wherever the start date falls.
2. **The range.** A day outside the reported range is refused, and never gets a wrong date. A day inside it is never refused. The range has at least 500 million days on each side of day 0, whatever the start date.
3. **Dates that don't exist.** A date that the calendar doesn't have is refused, and never taken for a nearby day. That includes a second day of a one-day feast, and a leap day that stands alone in a year that skips it.
4. **Start dates.** A start date can be any date that the calendar has, in a year from -1,000,000,000 to 1,000,000,000. Any other is refused at setup. A year beyond the limits has a reason of its own, whose message has the year and the limits.
5. **Stretches.** Rules that are otherwise valid are accepted exactly when their months make at most 12 stretches. Others are refused at setup, and never approximated.
6. **Work.** Converting uses no division, searching or month tables. Neither its work nor a converter's size grows with the months in a stretch.
7. **Time.** A calendar converts as fast with a start date as without one, and setup takes under 2 seconds for 65,535 months. In batches of any size from 64 up, a billion scattered days take under 10 seconds on one core with AVX-512, for 12 stretches and up to five leap cycles. With only AVX2, none of those sizes takes over twice as long for each scattered day as batches of 10,000 do. Smaller batches and single conversions have no promised time. Single ones are as quick as they can be without slowing the calendars that have one stretch, and with several stretches, 17 to 30 s for a billion is all right.
8. **Saving.** Rules or a date that I save in a record of mine, as JSON or as bytes, come back the same when I read them. Old saves, which have no start date, still open.
9. **Strict callers.** A module of mine that says `must not panic` can date a day, date a batch and convert a date back, and still be released. Setup stays outside it.

## Other rules
- Rules with several faults are refused for the first of these: the number of months, the leap month, each month's length in turn, a year that's too long, each leap cycle in turn, the start year, the start date, and uneven months.
- A month that's refused for its length is told that it needs 1 to 65,535 days, even if it's a leap month that could have 0.
- A date prints as year-month-day, with at least two digits for the month and the day.
