# Reviews

## 2027-01-07, at 1b933d8
I found no wrong date and no panic. There's one bug, which is about speed.

### Bug: batches of 100 to 200 days can miss the 10 seconds
- **Input:** `Rules { months: [10, 12, 14, 16, 18, 20, 22, 24, 26, 28, 30, 32], leap_cycles: [2, 10, 70, 630, 6930] }`. Date a billion random days from -500 to 500 million with `to_dates`, 100 at a time, reusing the list. It's a `stet build`, run with `STET_CORES=1` on a machine with AVX-512.
- **Right answer:** under 10 s. Rule 7 in NOTES.md promises that for batches, with 12 stretches and five leap cycles. README.md's only condition is "batches of at least 64 days".
- **What it did:** it took 14 s, and 18 s in batches of 127. The `highfeast` sample misses too. Sizes on each side are fine, so it isn't a slow machine. A start date makes no difference.

| Days in a batch | 64 | 100 | 127 | 128 | 191 | 10,000 |
|-|-:|-:|-:|-:|-:|-:|
| Seconds, for those rules | 4.5 | **14.1** | **18.0** | 3.8 | **12.2** | 3.6 |
| Seconds, for `highfeast` | 3.2 | 9.2 | **11.1** | 2.9 | 8.5 | 2.8 |

With only AVX2, shorter runs of those rules come to about 20 s in batches of 100, and still 11 s in batches of 365.

### For the owner to decide
1. **Should callers be able to save their rules?** They could until start dates came. A caller with `data World { name: Text, rules: Rules }` and `World is Json` builds at 7b83aee, and reads back what it wrote. Now it doesn't build, even if it gives no start date: "the part `rules.start_date` is a `date.Date`, which doesn't meet it". `World is Bytes` is the same. The ticket says that rules without a start date "are written as now", but nothing promises that they can be saved, so I haven't counted it as a bug.
2. **Is 17 to 30 s all right for a billion single calls?** That's what `to_date` and `to_day` take with several stretches, as in `highfeast` or the Persian months, against 2 s for the Gregorian ones. README.md and NOTES.md say so, but SPEC.md asks for "several seconds", and converting back has no batch to use instead.

### What I tried
- 40,000 drawn rules against a separate model in Python, half built for AVX-512 and half for AVX2. They had up to 12 stretches, thousands of months, leap days that stand alone, cycles on each side of 2^30 days, and start dates on leap days, at the ends of cycles and at both year limits. Every refusal was right, including those near 2^30 days, where acceptance isn't proved.
- For the 27,172 that were accepted: both ends of the range and the days beyond them, leap days, dates that don't exist, refused batches, and batches that were in order, reversed, repeated, scattered or large enough to share among cores.
- Extreme rules, such as years of one day or 2^30 days and numbers at an Int's limits, and the messages that they get. Also an empty batch, and 16 callers with large batches at once.
- Setup for 900 calendars of 65,535 months along gentle curves, which are awkward to cut. The slowest took 0.07 s. Five hundred converters of 60,000 months fit in 14 MB.
- Times with and without a start date, which are the same to within the machine's noise.
- Both of README.md's examples, in a new project by `stet add`. They print what it says.

## 2027-01-07, at b72b7e7
I looked where the review above didn't, and found no new bug. The code hasn't changed since then, so its bug and its two questions are still open.

### For the owner to decide
1. **Should a caller that says `must not panic` be able to use the package?** README.md says that `to_date`, `to_dates` and `to_day` can't panic, and that's proved. But if an importer's module says `must not panic` and calls `to_day` or `to_dates`, `stet release` refuses it: "`to_day` may panic". Only `to_date` passes. `Calendar(rules)` is reported too, by `stet prove`. The caller can write `claim never panics` on its own functions instead, which releases for all three conversions. I saw no panic, and nothing promises that the `must` line works, so I haven't counted it as a bug.

### What I tried
- The ticket's promise that rules without a start date keep their dates, ranges and speed, against a build of 7b83aee. For 60,000 drawn rules, the ranges, their dates, day 0 and the refusals were the same. For 5,000 more, the times were no slower.
- Other builds: `--dev`, `--min`, JavaScript and Wasm gave the same answers as AVX-512 and AVX2, for 3,000 drawn rules with start dates. This machine can't build for ARM.
- One batch of a billion days, which took 4.4 s at most on one core, and gave the right dates where I sampled it. With two bad days in it, it reported the first. Also large batches inside a parallel loop, in a canceled task and under a CPU limit. None returned a wrong or unfinished list.
- An importer's `stet release` and `stet prove deps`, and the package's own `stet release`, which all pass. Dates as keys of a Map or a Set, sorting across year 0, and a Calendar as a `const`.
- An importer's loops that push, map, catch, fill records or go from one calendar to another, and batches in time order with strays. Their times fit README.md.
- Large batches for 1,500 drawn sets of five leap cycles with 12 stretches, on AVX2 alone. They typically come to 5.7 s for a billion days, and the slowest to 8.5 s. With 29 or 30 cycles, the times are about what README.md gives.
- A search for slow setups, which bred 4,280 calendars of about 65,535 months from nearly golden slopes. The slowest took 0.1 s.
