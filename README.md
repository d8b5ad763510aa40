# almanac
Turns an invented calendar's month and leap rules into a converter between day counts and dates. Converting takes only multiplies, adds and shifts, with no division, searching or month tables. One core dates a billion days in about a second.

## Using it
Add it to your project with `stet add PATH/TO/almanac worlds/almanac`.

```stet
import worlds/almanac { Calendar, Date, Rules }

fn main() {
  // Eight months. The third gets a leap day every 5th year, but not every 60th.
  rules = Rules { months: [45, 46, 40, 46, 45, 46, 45, 46], leap_cycles: [5, 60], leap_month: 3 }
  calendar = Calendar(rules)

  date = calendar.to_date(432_109)
  Console.print("day {date.day()} of month {date.month()}, {date.year()}")  // day 13 of month 1, 1204
  Console.print("{calendar.to_day(Date(5, 3, 41))}")  // 1567

  var dates = List<Date>()
  calendar.to_dates([-4_000_000, 0], edit dates)
  Console.print("{dates[0]} and {dates[1]}")  // -11136-06-04 and 1-01-01
}
```

| Call | What it does | It fails with |
|-|-|-|
| `Calendar(rules)` | Derives the converter, usually in about 0.01 ms | `RulesError` |
| `first_day`, `last_day`, `first_date`, `last_date`, `has_day(day)` | Give the range over which it's exact | |
| `to_date(day)` | Gives a day's date | `DayOutOfRange` |
| `to_dates(days, edit dates)` | Does the same for a slice of i32s, in vector registers. Use it for bulk work, and reuse the list. From 65,536 days up, it shares the work among idle cores | `DayOutOfRange` |
| `to_day(date)` | Gives a date's day | `DateError`, if the date doesn't exist or is out of range |

Day 0 is the first day of year 1, and the year before that is 0. Months and days count from 1, and dates compare in order with `<`. The range depends on the rules. It's at least 500 million days on each side of day 0, and often nearly all that an i32 holds.

`worlds/almanac/samples` has five sets of rules, including the Gregorian ones. demo/main.stet is a longer example: `stet build demo/main.stet -o tmp/demo && tmp/demo`.

## Rules
- `months` has each month's days in a common year.
- `leap_cycles` has numbers of years, each a larger multiple of the one before, that take turns to add a leap day and take it away. `[4, 100, 400]` is every 4th year, but not every 100th, yet every 400th. There can be any number of them, or none.
- `leap_month` is the month that ends with the leap day. By default it's the last.

**The months have to be even enough for an affine function.** Read a leap year's months starting just after the leap month, so that it comes last. They can have two lengths, a day apart and spread as evenly as steps along a straight line. Only that last month may be shorter, by any amount. With no leap cycles, any month may come last.

| Months | Leap day | |
|-|-|-|
| Earth's | in February | accepted |
| Earth's | in December | refused, since February is short too |
| 36, 36, 36, 5 | in the last | accepted |
| 30, 30, 30, 32 | none | refused, since one is two days longer |
| 31, 31, 31, 31, 30, 30, 30, 30 | none | refused, since the long ones are bunched |

The arithmetic has 32 bits, so a calendar has to repeat within 2^30 days. It can have up to 65,535 months of up to 65,535 days. Setting up that many takes a fraction of a second.

## How it works
It follows Neri and Schneider's "Euclidean affine functions and their application to calendar algorithms".
1. Years are counted from just after the leap month, so a leap day is the last day of its year and of its cycle.
2. A function `(a * n + b) / d` then gives the part that day n is in, and its inverse gives that part's first day. The Gregorian centuries are `(4n + 3) / 146097`, and the years in them `(4n + 3) / 1461`. stage.stet derives one for each two leap cycles, and affine.stet fits one to the months.
3. shifted.stet turns each function into `(m * n + c) >> k`, and finds how far that's exact. The outermost one sets the calendar's range. If one would drift too soon, whole cycles are peeled off ahead of it. The months get a 64-bit multiplier (precise.stet), which is exact for any year.
4. Most calendars then get a shortcut, which has a fixed number of steps and no loop. It finds a day's place in each part from the fraction that the shift would drop (fraction.stet), and the year by rounding (shortcut.stet). way_back.stet goes from a date to its day. The other calendars go stage by stage (staged.stet).
5. The shortcut takes a batch 32 days at a time (batch.stet). A block that's in the same month as the last takes one addition for each day, and one in the same run of years skips the outer steps.

A calendar has a shortcut if it has at most five leap cycles, at least 16 days in a year and at most 32,767 months, and 32-bit multipliers are fine enough for it. They may not be if a year has over 65,535 days or hundreds of months, or if one cycle holds a great many of the one before. The answers are the same either way.

## Speed
These are seconds for a billion random days, on one core of a shared Intel Xeon with AVX-512, where times drift by half with the machine's load. To time your machine, run `stet build bench/main.stet -o tmp/bench && STET_CORES=1 tmp/bench`.

| Sample | Leap cycles | `to_dates` | `to_date` | `to_day` |
|-|-:|-:|-:|-:|
| ember | 0 | 1.1 | 1.6 | 1.3 |
| gregorian | 3 | 1.0 | 1.6 | 1.4 |
| long_winter | 5 | 1.3 | 1.6 | 1.4 |

- Batches in time order are faster still. Tiny ones are slower: a day takes about 15 ns in a batch of one, and 4 ns in a batch of ten.
- `to_date` and `to_day` are this fast where the compiler can vectorize the loop that calls them, as it can one that stores, sums or hashes the answers for a list. In any other loop they take about five times as long, and so does `to_day` if many of the dates are leap days.
- With no shortcut, `to_dates` takes 2 to 4 s, `to_date` 10 to 25 s and `to_day` 15 to 50 s. That's for up to about six leap cycles, and it grows with each one: with 29, they take about 6, 60 and 140 s.

bench/history.stet is a world-history generator's whole run: 10,000 calendars set up, 5 billion days dated in batches, a billion singly, and a billion dates converted back. Apart from drawing its days, it takes 10 to 13 s. It uses 15 MB, of which 12 MB is its own days and dates.

## What's proved, and what's tested
**Proved for every calendar that's accepted,** whether it converts by the shortcut or by stages:
- Day 0 is 1-01-01, and each day's date in the range is the one after the day before's. So later days have later dates, and no two share one.
- Every day in the range comes back from its date.
- `to_date` and `to_dates` refuse a day exactly when it's outside `first_day` to `last_day`. That range has at least 500 million days on each side of day 0, and `first_date` and `last_date` are the dates of its ends.
- `to_day` refuses a date outside those two as out of range. Between them, it gives the day of each date that the rules have, and refuses any other as no such date.
- `to_dates` gives each day the date that `to_date` does. A refused batch changes nothing, and reports its first day that's out of range.
- None of those three calls can panic.

**Proved of setup, for any rules at all:**
- It ends, and can't panic. That leaves out running out of stack in one recursion, which is Euclid's algorithm on 32-bit numbers.
- It only accepts rules whose months fit in a date, whose leap month exists, whose cycles nest, and whose months some affine function gives.
- It accepts all such rules, so long as the calendar would repeat within 2^30 days even if every year had a leap day.
- The reason that it gives for a refusal is true of the rules. For a cycle that's too long, that's only proved with a leap day in every year.

**Where the proofs stop.** They take counting to mean the four short spec functions from `Rules.is_leap` to `Rules.is_day_after`, in rules.stet. Which months an affine function gives is defined by `can_be_expressed`, in months.stet. Those and the claims in almanac.stet are what a reviewer has to read first. The proofs assume the claims of Stet's own library, and that work shared among cores has a plain loop's result. They say nothing about time or memory.

The lemmas are in proofs/. There, years.stet and layout.stet describe a calendar with plain division, and show that it matches counting. The files that are named after a module show that its code follows that description.

**Only tested:**
- That counting, as it's defined there, is what people mean by it. The tests compare with real Gregorian dates, and with a plain version that counts a day at a time (test/plain). checks/billion_days.stet checks a billion days of the samples in a built program, and slow/every_day.stet checks all 20 billion days in their ranges.
- Which rules are accepted beyond the limit above, and how dates and errors print.
- That converting has no division, and is vectorized for AVX2 and AVX-512, as is a caller's loop over `to_date` or `to_day`. test/machine_code.sh reads the machine code for that, on x86-64 only. It leaves out how `to_dates` shares a large batch among cores, for which Stet's own code divides a few times in each batch.
- That the samples have a shortcut, and that its fast paths are taken.
- That `to_dates` would take under 10 s for a billion days, for the samples and for two calendars with so many months that a search would show (checks/batch_speed.stet).
- That setup takes under 2 s for drawn calendars of 65,535 months (checks/largest_setup.stet).

test/optimized.sh runs the programs in checks/ on optimized code. No test times `to_date` or `to_day`, or would notice a month table.

**Checked at run time:** `to_day` converts its answer back for a leap day, or for a calendar with no shortcut, which is how it tells whether the date exists. Setup checks that the two ends of the range convert back, though that's proved too.
