#!/bin/sh
# Releases a program that converts in a module that says `must not panic`. It has to be a project of
# its own, since an importer's release doesn't use this package's proofs to rule out a guard.
set -eu

package=$PWD
work=$(mktemp -d)
trap 'rm -rf "$work"' EXIT
stet new "$work/caller" tool empty
cd "$work/caller"
stet add "$package" worlds/almanac

cat > src/strict.stet <<'END'
must not panic

import worlds/almanac { Calendar, Date }

pub fn singly(calendar: Calendar, day: Int) -> Text {
  date = calendar.to_date(day) catch refusal { return "{refusal}" }
  "{date}"
}

pub fn in_a_batch(calendar: Calendar, days: [i32]) -> Text {
  var dates = List<Date>()
  calendar.to_dates(days, edit dates) catch refusal { return "{refusal}" }
  "{dates}"
}

pub fn back(calendar: Calendar, date: Date) -> Text {
  day = calendar.to_day(date) catch refusal { return "{refusal}" }
  "{day}"
}

// The rest of what a caller can do once it has a calendar.
pub fn is_last_day(calendar: Calendar, day: Int, date: Date) -> Bool {
  same = Date.new(date.year(), date.month(), date.day())
  calendar.has_day(day) and same >= calendar.last_date
}
END

# A function that's added to the package has to be called there too. Only setup is let off.
stet doc "$package/almanac.stet" --quiet > documented
names=$(sed -En '/Calendar\.new\(/d; s/^pub fn ([A-Za-z]+\.)?([a-z0-9_]+).*/\2/p' documented)
test -n "$names"
for name in $names; do
  grep -q "\.$name(" src/strict.stet || { echo "the strict module doesn't call $name" >&2; exit 1; }
done

cat > src/main.stet <<'END'
import worlds/almanac { Calendar, Date, Rules }
import worlds/almanac/samples
import ./strict

fn main() {
  calendar = Calendar(Rules { ..samples.gregorian, start_date: Date(1970, 1, 1) })
  Console.print(strict.singly(calendar, 11_016))
  Console.print(strict.in_a_batch(calendar, [11_016]))
  Console.print(strict.back(calendar, Date(2000, 2, 29)))
  Console.print(strict.singly(calendar, 2_147_483_647))
  Console.print(strict.in_a_batch(calendar, [2_147_483_647]))
  Console.print(strict.back(calendar, Date(1900, 2, 29)))
  Console.print("{strict.is_last_day(calendar, calendar.last_day, calendar.last_date)}")
}
END

stet release
out/main > printed
diff - printed <<'END'
2000-02-29
[2000-02-29]
11016
day 2147483647 is outside the calendar's range, which is from -2147468786 to 2147483646
day 2147483647 is outside the calendar's range, which is from -2147468786 to 2147483646
the calendar has no date 1900-02-29
true
END
