# almanac
almanac is a Stet package for programs that invent their own calendars, such as a generator of world histories. You give it a calendar's months and leap rules. It then turns day counts into dates, and dates back into day counts. Converting uses no division, searching or month tables, so one core can date a billion days in a few seconds.

## Try it
Make a project, and add this folder to it.

```sh
stet new world tool empty
cd world
stet add PATH/TO/almanac worlds/almanac
```

Put this in src/main.stet, and run it with `stet run`. The comments show what it prints.

```stet
import worlds/almanac { Calendar, Date, Rules }

fn main() {
  // Eight months. The third gets a leap day every 5th year, but not every 60th.
  rules = Rules { months: [45, 46, 40, 46, 45, 46, 45, 46], leap_cycles: [5, 60], leap_month: 3 }
  calendar = Calendar(rules)

  Console.print("{calendar.to_date(432_109)}")  // 1204-01-13
  Console.print("{calendar.to_day(Date(5, 3, 41))}")  // 1567

  // A batch is the fast way to date many days.
  var dates = List<Date>()
  calendar.to_dates([-4_000_000, 0], edit dates)
  Console.print("{dates[0]} and {dates[1]}")  // -11136-06-04 and 1-01-01
}
```

demo/main.stet is a longer example. `worlds/almanac/samples` has six sets of rules to start from, including the Gregorian ones.

## What's proved, and what's only tested
These are proved, with the [limits](#limits-of-the-proofs) that are given at the end:
- Day 0 has the start date. Every other day in a calendar's range gets the date that you'd reach by counting a day at a time, whether you ask singly or in a batch. That date converts back to the same day, and later days have later dates.
- The range has at least 500 million days on each side of day 0. A day or a date is refused just when it's outside the range or doesn't exist.
- No conversion can panic. Setup always ends, and doesn't panic either.
- Setup accepts valid rules, and refuses others with a reason that's true. The exact limit on the length of a cycle is only tested.
- Any rules and any date read back as they were saved.

These are only tested:
- The promised times are met, and converting has no division.
- The dates agree with the real Gregorian calendar, and with a plain program that counts the days.
- Dates and errors print as they should, and rules with several faults are refused for the first, in the order that NOTES.md gives.
- Saved data keeps its form, old saves open, and a malformed date isn't read.
- A program that says `must not panic` can convert and still be released.

## The calls
| Call | What it does | It fails with |
|-|-|-|
| `Calendar(rules)` | Sets up a converter | `RulesError` |
| `to_date(day)` | Gives a day's date | `DayOutOfRange` |
| `to_dates(days, edit dates)` | Fills a list with the dates of a slice of i32s | `DayOutOfRange`, for the first day that's outside the range. The list is left as it was |
| `to_day(date)` | Gives a date's day | `DateError`. That's `:out_of_range` for any date outside the range, and otherwise `:no_such_date` |
| `first_day`, `last_day`, `first_date`, `last_date`, `has_day(day)` | Give the range | |

A date has `year()`, `month()` and `day()`, and dates compare in order with `<`. Months and days count from 1, and the year before year 1 is 0.

The range depends on the rules, and is often nearly all that an i32 holds. A year is an i32 too, so if years have one day, the range stops before they run out.

A module that says `must not panic` can make any of these calls but `Calendar(rules)`. Set the calendar up in another module, and pass it in.

## Describing a calendar
### Months
`months` lists each month's days in a common year. There can be from 1 to 65,535 months. Each has from 1 to 65,535 days, including any leap day. A feast is listed, and numbered, as a month of its own.

**The months have to make at most 12 stretches,** so up to 12 months are always fine. A stretch is a run of months that are even. They have one length, or two lengths that are a day apart and are spread as evenly as possible. The last month of a stretch may be shorter by any amount, so a feast usually ends one.

Setup finds the stretches for you. It reads a leap year's months from just after the leap month, so that the leap month comes last. If there are no leap cycles, any month may come last.

| Months | Leap day | Stretches |
|-|-|-|
| Earth's | in February | 1 |
| Earth's | in December | 3: January and February, March to November, and December's 32 days |
| Six of 31, five of 30 and one of 29 | in the last | 2, since the long ones are bunched |
| 30, 1, 30, 30, 30, 1, 29 | in the last | 3: one up to each feast, and the last month |
| 10, 12, 14 and so on up to 34 | in the last | 13, so they're refused |
| The same | none | 12, since 34 and then 10 make one |

Months that need more are refused as `:uneven_months(month)`. That month would begin the 13th stretch, if each stretch in turn were made as long as it can be. The stretches are counted from just after the leap month, or from month 1 if there are no leap cycles.

### Leap cycles
`leap_cycles` lists numbers of years, which take turns to add a leap day and to take it away. `[4, 100, 400]` means every 4th year, but not every 100th, yet every 400th. `[1, 5]` means every year but every 5th. Each number has to be positive, and a larger multiple of the one before. There can be any number of cycles, or none, but the calendar has to repeat within 2^30 days.

`leap_month` is the month that ends with the leap day, and is the last one by default. It has to exist, even if there are no leap cycles.

A leap day can stand alone. If there are leap cycles and other months, the leap month may have 0 days. Common years then skip its number, and the later months keep theirs. So with months of 0, 30 and 30 days, and a leap day in month 1 every 4th year, year 1 starts on 1-02-01.

### Start dates
`start_date` is the date of day 0. Leaving it out is the same as giving the first day that year 1 has. It can be any date that the calendar has, in a year from -1,000,000,000 to 1,000,000,000. Another year is refused as `:start_year_out_of_range(year)`, and a date that doesn't exist as `:no_such_start_date(date)`.

Leap years still go by the year's number. The range is around day 0, so a distant start date can leave year 1 outside it.

Start dates let several calendars share one count of days.

```stet
import worlds/almanac { Calendar, Date, Rules }
import worlds/almanac/samples

fn main() {
  coast = Calendar(Rules { ..samples.gregorian, start_date: Date(1970, 1, 1) })
  hills = Calendar(Rules { ..samples.highfeast, start_date: Date(1203, 5, 17) })
  Console.print("{coast.to_date(11_016)} is {hills.to_date(11_016)}")  // 2000-02-29 is 1233-07-15
}
```

## Saving rules and dates
A record of yours that holds `Rules` or a `Date` can be saved as JSON or as bytes.

```stet
import json { Json }
import worlds/almanac { Date, Rules }

data World is Json { name: Text, rules: Rules }

fn main() {
  rules = Rules { months: [7, 13, 13], start_date: Date(-500, 3, 13) }
  saved = json.encode(World { name: "ember", rules })
  Console.print(saved)  // It ends with "start_date":{"year":-500,"month":3,"day":13}}}
  Console.print("{json.decode<World>(saved).rules == rules}")  // true
}
```

JSON leaves out `start_date` if there's none, and reads `null` as none. Old saves, which have no start date, still open. Reading fails if a date lacks a part, if its year isn't an i32, or if its month or day isn't from 0 to 65,535. Whether the calendar has that date is for setup or `to_day` to say.

## Speed
For bulk work, call `to_dates` with at least 64 days, and reuse the list. These times are promised for scattered days on one core, in batches of any size from 64 up:
- With AVX-512, a billion days take under 10 seconds, for up to 12 stretches and five leap cycles.
- With only AVX2, a day takes at most twice as long as it does in batches of 10,000.

A start date makes no difference to the time. Setup takes under 2 seconds for 65,535 months, and usually takes about 0.01 ms. Smaller batches and single conversions have no promised time. A batch of 65,536 days or more is shared among idle cores.

The table gives typical seconds for a billion scattered days, on one core of a shared Intel Xeon with AVX-512. To time your machine, run `stet build bench/main.stet -o tmp/bench && STET_CORES=1 tmp/bench` in this folder.

| Calendar | Stretches | Leap cycles | `to_dates` | `to_date` | `to_day` |
|-|-:|-:|-:|-:|-:|
| gregorian | 1 | 3 | 1.0 | 1.6 | 1.4 |
| long_winter | 1 | 5 | 1.3 | 1.6 | 1.4 |
| Persian months | 2 | 2 | 2.4 | 17 | 18 |
| highfeast | 11 | 2 | 2.4 | 20 | 25 |
| 10, 12, 14 and so on up to 32 | 12 | 5 | 3.7 | 31 | 29 |

The first two rows are typical of calendars with one stretch, up to five leap cycles and years of an ordinary size. Their single calls are that fast in a simple loop, such as one that stores or sums the answers. In other loops they take about five times as long.

## Limits of the proofs
- **They rest on definitions.** The short files in definitions/ say what counting, a stretch and valid rules mean. A reviewer has to read those, and the claims in almanac.stet. That they mean what people do is only tested, against the plain versions in test/plain/. The tests compare over two billion days, and slow/every_day.stet compares every day in the samples' ranges.
- **The limit of 2^30 days is only partly proved.** A calendar is never refused as too long if it would repeat in time even with a leap day in every year. For longer ones, the exact limit is only tested.
- **One rule is checked on every call.** `to_day` tells a leap day from a date that doesn't exist by converting its answer back.
- **Saving is proved for two records,** which hold rules or a date beside a name (test/caller/saving.stet).
- **They make three assumptions.** The claims of Stet's own library hold, work that's shared among cores has a plain loop's result, and there's enough stack for setup to run Euclid's algorithm on 32-bit numbers.
- **They say nothing about time or memory.** The scripts in test/ time batches and setup for a selection of calendars. On x86-64, one also reads the machine code, to see that it uses vectors and doesn't divide. That leaves out the sharing of a large batch among cores, where Stet's own code divides a few times. No test times `to_date` or `to_day`, or would notice a month table.
