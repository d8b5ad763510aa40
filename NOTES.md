# Notes

## Open questions
- SPEC.md doesn't say how wide the range has to be. Day counts are 32 bits here, so that they can be converted in vector registers, and that reaches at most 5.8 million years of 365 days each way. Is that enough history? Geological time would need 64 bits, and would be several times slower.
- Does rule 6's time have to hold for single calls too? `to_dates` takes 1 to 6 s. For a calendar with no shortcut, such as one with six leap cycles or a 14-day year, a billion calls of `to_date` take 10 to 60 s, and of `to_day` 15 to 140 s. A longer shortcut could cover more of those, but would probably slow the common ones.
- Should the range be as wide as it can be? It's what the stages can reach, even for a calendar with a shortcut, which is exact for 2^32 days. Earth's months with a leap day every 3rd year get 1.5 billion days each way, and could have 2.1 billion. Widening it would change `first_day` and `last_day` for such calendars.

## Rules that must always hold
1. Every day in the reported range gets the date that I'd reach by counting a day at a time.
2. Converting that date back gives me the day that I started with.
3. A day outside the reported range is refused, and never gets a wrong date. A day inside it is never refused.
4. A date that the calendar doesn't have is refused, and never taken for a nearby day.
5. Rules that the functions can't express are refused at setup, and never approximated.
6. Converting uses no division, searching or month tables, and a billion days take a few seconds at most.

## Other rules
- A date before `first_date` or after `last_date` is refused as out of range, even if the calendar has no such date either.
- A refused batch reports the first of its days that's out of range.
- A `leap_month` that doesn't exist is refused even if there are no leap cycles.
- A first leap cycle of 1 makes every year a leap year, so `[1, 5]` gives a calendar that drops a day every 5th year.
- A date prints as year-month-day, with at least two digits for the month and the day.
