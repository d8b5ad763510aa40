# almanac
Turns an invented calendar's month and leap rules into a converter between day counts and dates. Converting takes only multiplies, adds, shifts and comparisons, with no division, searching or month tables. In large batches, one core dates a billion days in one to four seconds.

## Using it
Add it to your project with `stet add PATH/TO/almanac worlds/almanac`.

```stet
import worlds/almanac { Calendar, Date, Rules }

fn main() {
  // Eight months. The third gets a leap day every 5th year, but not every 60th.
  rules = Rules { months: [45, 46, 40, 46, 45, 46, 45, 46], leap_cycles: [5, 60], leap_month: 3 }
  calendar = Calendar(rules)

  date = calendar.to_date(432_109)
  Console.print("day {date.day()} of month {date.month()}, {date.year()}")  // day 13 of month 1, 1204
  Console.print("{calendar.to_day(Date(5, 3, 41))}")  // 1567

  var dates = List<Date>()
  calendar.to_dates([-4_000_000, 0], edit dates)
  Console.print("{dates[0]} and {dates[1]}")  // -11136-06-04 and 1-01-01
}
```

| Call | What it does | It fails with |
|-|-|-|
| `Calendar(rules)` | Derives the converter, usually in about 0.01 ms | `RulesError` |
| `first_day`, `last_day`, `first_date`, `last_date`, `has_day(day)` | Give the range over which it's exact | |
| `to_date(day)` | Gives a day's date | `DayOutOfRange` |
| `to_dates(days, edit dates)` | Does the same for a slice of i32s, in vector registers. Use it for bulk work, and reuse the list. From 65,536 days up, it shares the work among idle cores | `DayOutOfRange` |
| `to_day(date)` | Gives a date's day | `DateError`, if the date doesn't exist or is out of range |

A module that says `must not panic` can make any of those calls but `Calendar(rules)`. Set the calendar up in another module, and pass it in.

Day 0 has the rules' start date. Without one, it's the first day that year 1 has. The year before year 1 is 0. Months and days count from 1, and dates compare in order with `<`. The range depends on the rules, and is around day 0, so it may leave out year 1 if the start date is far from that. It's at least 500 million days on each side of day 0, and often nearly all that an i32 holds.

`worlds/almanac/samples` has six sets of rules, including the Gregorian ones, and `highfeast`, which has feast days and a leap day that stands alone. demo/main.stet is a longer example: `stet build demo/main.stet -o tmp/demo && tmp/demo`.

### One count of days, in several calendars
Give each calendar the date that it has for day 0, and they can share their day counts.

```stet
import worlds/almanac { Calendar, Date, Rules }
import worlds/almanac/samples

fn main() {
  coast = Calendar(Rules { ..samples.gregorian, start_date: Date(1970, 1, 1) })
  hills = Calendar(Rules { ..samples.highfeast, start_date: Date(1203, 5, 17) })

  Console.print("{coast.to_date(11_016)}")  // 2000-02-29
  Console.print("{hills.to_date(11_016)}")  // 1233-07-15
  Console.print("{hills.to_day(Date(1233, 7, 15))}")  // 11016
}
```

### Saving rules and dates
A record of yours that holds `Rules` or a `Date` can be saved as JSON and as bytes.

```stet
import json { Json }
import worlds/almanac { Date, Rules }

data World is Json { name: Text, rules: Rules }

fn main() {
  rules = Rules { months: [7, 13, 13], start_date: Date(-500, 3, 13) }
  saved = json.encode(World { name: "ember", rules })
  Console.print(saved)  // It ends with "start_date":{"year":-500,"month":3,"day":13}}}
  Console.print("{json.decode<World>(saved).rules == rules}")  // true
}
```

JSON leaves out `start_date` if there's none. Reading fails if a date lacks a part, if its year isn't an i32, or if its month or day isn't from 0 to 65,535. Whether the calendar has that date is for setup or `to_day` to say.

## Rules
- `months` has each month's days in a common year. A feast is listed, and numbered, as a month of its own.
- `leap_cycles` has numbers of years, each a larger multiple of the one before, that take turns to add a leap day and take it away. `[4, 100, 400]` is every 4th year, but not every 100th, yet every 400th. There can be any number of them, or none.
- `leap_month` is the month that ends with the leap day. By default it's the last.
- `start_date` is the date of day 0, and is optional. It can be any date that the calendar has, in a year from -1,000,000,000 to 1,000,000,000. A year beyond those is refused as `:start_year_out_of_range(year)`, and a date that doesn't exist as `:no_such_start_date(date)`. Leap years still go by the year's number.

**A leap day can stand alone.** If there are leap cycles and other months, the leap month may have 0 days, so that it exists only in leap years. Other years skip its number, and the later months keep theirs. So with months of 0, 30 and 30 days and a leap day in month 1 every 4th year, year 1 starts on 1-02-01, and there's no such date as 1-01-01.

**The months have to make at most 12 stretches.** A stretch is one or more consecutive months that are even enough for one affine function. They have one length, or two that are a day apart and spread as evenly as steps along a straight line. Only a stretch's last month may be shorter, by any amount, so a feast usually ends one. Read a leap year's months starting just after the leap month, so that it comes last. With no leap cycles, any month may come last. Setup finds the cuts itself, and up to 12 months are never too uneven.

| Months | Leap day | Stretches |
|-|-|-|
| Earth's | in February | 1 |
| Earth's | in December | 3: January and February, March to November, and December's 32 days |
| 36, 36, 36, 5 | in the last | 1 |
| Six of 31, five of 30 and one of 29 | in the last | 2, since the long ones are bunched |
| 30, 1, 30, 30, 30, 1, 29 | in the last | 3: one up to each feast, and the last month |
| 10, 12, 14 and so on up to 34 | in the last | 13, so they're refused |
| The same | none | 12, since 34 and then 10 make one |

Months that need more are refused as `:uneven_months(month)`. That's the month that would begin the 13th stretch, by its place in your list, if each stretch in turn is made as long as it can be. They're counted from just after the leap month, or from month 1 if there are no leap cycles.

The arithmetic has 32 bits, so a calendar has to repeat within 2^30 days. It can have up to 65,535 months of up to 65,535 days. Setting up that many takes about 0.1 s at most. A date's year is an i32, so if common years have one day, the range stops before the years could run out.

## How it works
It follows Neri and Schneider's "Euclidean affine functions and their application to calendar algorithms".
1. Years are counted from just after the leap month, so a leap day is the last day of its year and of its cycle. Days and years count from the start of a cycle long before day 0, which origin.stet chooses. A start date only changes that origin and how far it is from day 0, so converting does the same work with one as without.
2. A function `(a * n + b) / d` then gives the part that day n is in, and its inverse gives that part's first day. The Gregorian centuries are `(4n + 3) / 146097`, and the years in them `(4n + 3) / 1461`. stage.stet derives one for each two leap cycles, and affine.stet fits one to each stretch of months. cuts.stet makes each stretch as long as it can be, which gives the fewest.
3. shifted.stet turns each function into `(m * n + c) >> k`, and finds how far that's exact. The outermost one sets the calendar's range. If one would drift too soon, whole cycles are peeled off ahead of it. The months get a 64-bit multiplier (precise.stet), which is exact for any year. A day finds its stretch by one comparison for each cut (stretches.stet), so neither the work nor a converter's size grows with the months in a stretch.
4. Most calendars of one stretch then get a shortcut, which has a fixed number of steps and no loop. It finds a day's place in each part from the fraction that the shift would drop (fraction.stet), and the year by rounding (shortcut.stet). way_back.stet goes from a date to its day. The other calendars go stage by stage (staged.stet).
5. The shortcut takes a batch 32 days at a time (batch.stet). A block that's in the same month as the last takes one addition for each day, and one in the same run of years skips the outer steps.

A calendar has a shortcut if it has one stretch, at most five leap cycles, at least 16 days in a year and at most 32,767 months, and 32-bit multipliers are fine enough for it. They may not be if a year has over 65,535 days or hundreds of months, or if one cycle holds a great many of the one before. The answers are the same either way.

## Speed
These are seconds for a billion random days, on one core of a shared Intel Xeon with AVX-512, where times drift by half with the machine's load. To time your machine, run `stet build bench/main.stet -o tmp/bench && STET_CORES=1 tmp/bench`.

| Calendar | Stretches | Leap cycles | `to_dates` | `to_date` | `to_day` |
|-|-:|-:|-:|-:|-:|
| ember | 1 | 0 | 1.1 | 1.6 | 1.3 |
| gregorian | 1 | 3 | 1.0 | 1.6 | 1.4 |
| long_winter | 1 | 5 | 1.3 | 1.6 | 1.4 |
| Persian months | 2 | 2 | 2.4 | 17 | 18 |
| highfeast | 11 | 2 | 2.4 | 20 | 25 |
| 10, 12, 14 and so on up to 32 | 12 | 5 | 3.7 | 31 | 29 |

**Use batches of at least 64 days for bulk work.** For scattered days, on one core, these hold for every size from 64 up:
- With AVX-512, a billion days take under 10 s, for up to 12 stretches and five leap cycles.
- With only AVX2, a day takes at most twice as long as it does in batches of 10,000.

Batches of under 64 days have no promised time, and nor have single conversions.

The table's batches have a million days. Times differ in these ways:
- A small batch that isn't a multiple of 64 days can take up to about 1.7 times as long for each day.
- With a shortcut, batches in time order are faster still. Tiny ones are slower: a day takes about 15 ns in a batch of one, and 4 ns in a batch of ten.
- With a shortcut, `to_date` and `to_day` are this fast where the compiler can vectorize the loop that calls them, as it can one that stores, sums or hashes the answers for a list. In any other loop they take about five times as long, and so does `to_day` if many of the dates are leap days.
- With several stretches, single calls aren't vectorized, since putting stretches in a caller's loop made it over twice as slow for the calendars with a shortcut. Twelve stretches take about as long with 5,000 months in each, and with only AVX2 their batches take about 6 s.
- With one stretch and no shortcut, `to_dates` takes 1 to 4 s, `to_date` 8 to 20 s and `to_day` 10 to 20 s. That's for up to about six leap cycles, and it grows with each one: with 29, they take about 5, 50 and 70 s.

bench/history.stet is a world-history generator's whole run: 10,000 calendars set up, 5 billion days dated in batches, a billion singly, and a billion dates converted back. Apart from drawing its days, it takes about 22 s, or 9 s if it's kept to calendars with a shortcut. It uses 15 MB, of which 12 MB is its own days and dates.

## What's proved, and what's tested
**Proved for every calendar that's accepted,** whether it converts by the shortcut or by stages:
- Day 0 has the start date. Without one, it's the first day that year 1 has.
- Every other day in the range gets the date that you'd reach by counting a day at a time from there. Later days have later dates, and no two share one.
- Converting a day's date back gives the day that you started with.
- `to_date` and `to_dates` refuse a day exactly when it's outside `first_day` to `last_day`. That range has at least 500 million days on each side of day 0, and `first_date` and `last_date` are the dates of its ends.
- `to_day` refuses a date before `first_date` or after `last_date` as out of range. Within the range, it gives the day of each date that exists, and refuses any other as no such date.
- `to_dates` gives each day the date that `to_date` does. A refused batch changes nothing, and reports its first day that's out of range.
- `to_date`, `to_dates` and `to_day` can't panic.

**Proved of setup, for any rules at all:**
- It ends, and can't panic. The proof assumes that there's enough stack for its one recursion, which is Euclid's algorithm on 32-bit numbers.
- It accepts rules exactly when they're valid, as "Rules" above describes: the months are within their limits and make at most 12 stretches, the leap month exists, the cycles nest, and any start date exists and has a year within the limits.
- The reason that it gives for a refusal is true of the rules. For uneven months, no way of cutting them makes 12 stretches or fewer, and the month that's named begins the 13th.

Those last two share a gap. A calendar also has to repeat within 2^30 days, and that exact limit is only tested. What's proved is a little less: a calendar is never refused as too long if it would repeat in time even with a leap day in every year.

**Proved of saving:** any rules and any date read back as they were saved, from JSON and from bytes. The claims are about a record that holds one beside a name (test/caller/saving.stet).

**Where the proofs stop.** They take counting to mean the six short spec functions from `Rules.is_leap` to `Rules.is_day_zero`, in rules.stet. A stretch is months that some affine function gives, as `is_stretch` says in cuts.stet. The limit of 12 is `has_few_stretches`, and the month that a refusal names is `first_month_too_many`, both in months.stet. The rest of what makes rules valid, or a refusal's reason true, is in rules.stet, from `Rules.fewest_days` to `Rules.has_fault`. Those and the claims in almanac.stet are what a reviewer has to read first. The proofs assume the claims of Stet's own library, and that work shared among cores has a plain loop's result. They say nothing about time or memory.

The lemmas are in proofs/. There, years.stet and layout.stet describe a calendar with plain division and sums of months, and show that it matches counting. The files that are named after a module show that its code follows that description.

**Only tested:**
- That counting, as it's defined there, is what people mean by it. The tests compare with real Gregorian dates, and with a plain version that counts a day at a time (test/plain). checks/billion_days.stet checks over two billion days of the samples in a built program, with no start date and with one at the limits, and slow/every_day.stet checks all 49 billion days in those ranges.
- That a stretch, as it's defined there, is months that are evenly spread. The tests compare with a plain version that fits no line, and tries every way of cutting (test/plain/cutting.stet).
- What the JSON looks like, that bytes from before there were start dates still open, and that a date with a missing or oversized part isn't read.
- That an importer whose module says `must not panic` is released. test/strict_caller.sh releases one that calls every public function but setup.
- Which reason is given for rules with several faults, and how dates and errors print.
- That converting has no division, and is vectorized for AVX2 and AVX-512, as is a caller's loop over `to_date` or `to_day`. test/machine_code.sh reads the machine code for that, on x86-64 only. It leaves out how `to_dates` shares a large batch among cores, for which Stet's own code divides a few times in each batch.
- That the samples of one stretch have a shortcut, that a start date doesn't change which calendars do, that the fast paths are taken, and that a few calendars have the ranges that they had before there were stretches.
- That `to_dates` would take under 10 s for a billion days, for the samples with and without a start date, for 12 stretches with five leap cycles, and for three calendars with so many months that a search would show (checks/batch_speed.stet). Those batches have 10,000 days.
- That batches from 64 days up keep to both limits under "Speed". test/batch_sizes.sh times every size from 64 to 255 and four larger ones, for nine calendars, with AVX-512 and with only AVX2, where the machine has them.
- That setup takes under 2 s for drawn calendars of 65,535 months, in up to 15 drawn stretches (checks/largest_setup.stet).

test/optimized.sh runs the programs in checks/ on optimized code. No test times `to_date` or `to_day`, or would notice a month table.

**Checked at run time:** `to_day` converts its answer back for a date that a common year doesn't have, which is how it tells a leap day from no such date. Setup checks that the two ends of the range convert back, though that's proved too.
