// Calendars to try, or to start from.

pub module

import ./almanac { Rules }

// Earth's, extended backward.
pub const gregorian: Rules = Rules {
  months: [31, 28, 31, 30, 31, 30, 31, 31, 30, 31, 30, 31],
  leap_cycles: [4, 100, 400],
  leap_month: 2,
}

// A river kingdom has ten months of 36 days, and then five days of flood, or six in a leap year.
pub const floodplain: Rules = Rules {
  months: [36, 36, 36, 36, 36, 36, 36, 36, 36, 36, 5],
  leap_cycles: [4, 128],
}

// Sailors follow a moon of 25.4 days, and add a day to their seventh month every third year.
pub const tidewatch: Rules = Rules {
  months: [25, 26, 25, 25, 26, 25, 25, 25, 26, 25, 26, 25, 25, 26],
  leap_cycles: [3],
  leap_month: 7,
}

// Astronomers on a slow, cold world have corrected their calendar five times over.
pub const long_winter: Rules = Rules {
  months: [98, 99, 98, 60, 99, 98, 99],
  leap_cycles: [2, 10, 70, 630, 6930],
  leap_month: 4,
}

// A world close to its sun has three short seasons, and has never needed a leap day.
pub const ember: Rules = Rules { months: [7, 13, 13] }

// Hill farmers picked their months by hand, and keep four feasts between them: months 4, 8, 13 and
// 17. Month 9 is a leap day that stands alone, after the midsummer feast.
pub const highfeast: Rules = Rules {
  months: [30, 32, 28, 1, 31, 29, 32, 1, 0, 28, 30, 31, 2, 29, 32, 28, 1],
  leap_cycles: [4, 200],
  leap_month: 9,
}

pub const all: List<(Text, Rules)> = [
  ("gregorian", gregorian),
  ("floodplain", floodplain),
  ("tidewatch", tidewatch),
  ("long_winter", long_winter),
  ("ember", ember),
  ("highfeast", highfeast),
]
