// Finds a day's place in its part from the bits that a multiply and shift would drop.
//
// If (a * n + b) / d gives the part that day n is in, what it leaves over says how far through that
// part the day is. Multiplying that fraction by the parts' mean length, d / a, gives the day within
// the part. That takes fewer steps than finding the part's first day and subtracting it.
import ./affine { Affine }
import ./proofs/division { same_quotient }

part proofs/fraction

// The bits of a product that are below its 32-bit fraction.
type SpareBits = u8 where it <= 32

// Shifting a product this far leaves at most 32 bits.
type LengthShift = u8 where 32 <= it < 64

// Vector instructions multiply the low halves of 64-bit lanes, so numbers are passed around as u64s
// and this is where the top half is dropped. With the factors the other way around, the compiler
// does one lane by itself, and `to_day` takes a quarter longer.
pub inline fn low_times(n: u64, multiplier: u32) -> u64 {
  claim result == multiplier * (n % (1 << 32))

  u64(multiplier) * (n & 0xffff_ffff)
}

// A function's constants, each scaled up and then rounded up.
data Scaled { multiplier: u64, addend: u64, length: u32 }

// Returns none unless the constants fit, and are exact for each of the first `days` days.
fn scale(f: Affine, spare_bits: SpareBits, length_shift: LengthShift, days: Int) -> Scaled? {
  proved require f.is_modest() and 0 <= days <= 1 << 32
  claim never panics
  claim if result is some(scaled) { scaled.is_close(f, spare_bits, length_shift, days) }

  (a, b, d) = (i128(f.multiplier), i128(f.addend), i128(f.divisor))
  one = i128(1) << (32 + spare_bits)
  length_unit = i128(1) << (length_shift - 32)
  multiplier = (a * one + d - 1) / d
  length = (d * length_unit + a - 1) / a

  // The last term makes dropping the spare bits round up too.
  addend = (b * one + d - 1) / d + (i128(1) << spare_bits) - 1

  // A true fraction is a multiple of 1/d, and the answer only changes at those. So nothing is lost
  // while the errors add up to less than 1/d, which is 2^32 in these units.
  prove 0 <= multiplier * d - a * one < d and 0 <= length * a - d * length_unit < a
  fraction_error = ((multiplier * d - a * one) * (days - 1) + addend * d - b * one) >> spare_bits
  length_error = (length * a - d * length_unit) << (64 - length_shift)
  prove -(1 << 66) < fraction_error < 1 << 66 and 0 <= length_error < 1 << 64
  if fraction_error + length_error >= 1 << 32 { return none }

  proof below_multiple(
    (multiplier * d - a * one) * (days - 1) + addend * d - b * one,
    spare_bits,
    (1 << 32) - length_error,
  )

  Scaled {
    multiplier: try u64.of(multiplier),
    addend: try u64.of(addend),
    length: try u32.of(length),
  }
}

// The largest shift that leaves the mean length within 32 bits.
fn finest_length_shift(f: Affine) -> LengthShift {
  u8(64 - f.divisor.ceil_div(f.multiplier).bit_width())
}

// Splits any 32-bit count of days, with a multiplier in two halves.
pub type Wide { high: u32, low: u32, addend: u64, length: u32, length_shift: LengthShift }

pub spec fn Wide.agrees_with(self, f: Affine) -> Bool {
  every day in 0..1 << 32 { @splits(f, u64(day)) }
}

pub spec fn Wide.splits(self, f: Affine, day: u64) -> Bool { @rest(day) == f.rest(day) }

pub fn Wide.new(f: Affine) -> Wide? {
  require f.addend < f.multiplier
  proved require f.is_modest()
  claim never panics
  claim if result is some(wide) { wide.agrees_with(f) }

  length_shift = finest_length_shift(f)
  Scaled { multiplier, addend, length } = try scale(f, 32, length_shift, 1 << 32)
  wide = Wide {
    high: u32(multiplier >> 32),
    low: u32.wrap(multiplier),
    addend,
    length,
    length_shift,
  }

  prove every day in 0..1 << 32 { wide.splits(f, u64(day)) } by {
    wide_is_exact(wide, multiplier, f, u64(day))
  }

  wide
}

// The day within its part. The products wrap, since only their fractions matter.
pub inline fn Wide.rest(self, day: u64) -> u64 {
  fraction = low_times(day, @high) +% ((low_times(day, @low) +% @addend) >> 32)
  low_times(fraction, @length) >> @length_shift
}

// Splits the days that an outer step has left, with one multiply fewer.
pub type Narrow {
  multiplier: u32,
  length: u32,
  addend: u64,
  spare_bits: SpareBits,
  length_shift: LengthShift,
}

pub spec fn Narrow.agrees_with(self, f: Affine, days: Int) -> Bool {
  every day in 0..min(days, 1 << 32) { @splits(f, u64(day)) }
}

pub spec fn Narrow.splits(self, f: Affine, day: u64) -> Bool {
  @position(day) >> 32 == f.value(day) and @rest(@position(day)) == f.rest(day)
}

pub fn Narrow.new(f: Affine, days: Int) -> Narrow? {
  require f.addend < f.multiplier
  proved require f.is_modest() and 0 <= days <= 1 << 32
  claim never panics
  claim if result is some(narrow) { narrow.agrees_with(f, days) }

  shortest = f.divisor / f.multiplier
  if shortest < 2 { return none }
  spare_bits = u8((shortest - 1).bit_width() - 1)
  length_shift = finest_length_shift(f)
  Scaled { multiplier, addend, length } = try scale(f, spare_bits, length_shift, days)
  proof multiplier_is_narrow(f, spare_bits, multiplier)
  narrow = Narrow { multiplier: u32(multiplier), length, addend, spare_bits, length_shift }
  prove every day in 0..min(days, 1 << 32) { narrow.splits(f, u64(day)) } by {
    narrow_is_exact(narrow, f, days, u64(day))
  }

  narrow
}

// The day's part in the top half, and its fraction of that part in the bottom half.
pub inline fn Narrow.position(self, day: u64) -> u64 {
  (low_times(day, @multiplier) +% @addend) >> @spare_bits
}

pub inline fn Narrow.rest(self, position: u64) -> u64 {
  low_times(position, @length) >> @length_shift
}

// Splits a year, whose days are so few that the shifts can be fixed.
pub type Small { multiplier: u32, length: u32, addend: u64 }

const small_length_shift: LengthShift = 48

pub spec fn Small.agrees_with(self, f: Affine, days: Int, first_part: Int) -> Bool {
  every day in 0..min(days, 1 << 32) { @splits(f, u64(day), first_part) }
}

pub spec fn Small.splits(self, f: Affine, day: u64, first_part: Int) -> Bool {
  @position(day) >> 32 == (first_part + f.value(day)) % (1 << 32)
    and @rest(@position(day)) == f.rest(day)
}

// The parts are numbered from `first_part`.
pub fn Small.new(f: Affine, days: Int, first_part: u32) -> Small? {
  require f.addend < f.multiplier
  proved require f.is_modest() and 0 <= days <= 1 << 32 and first_part <= 1 << 16
  claim never panics
  claim if result is some(small) { small.agrees_with(f, days, first_part) }

  Scaled { multiplier, addend, length } = try scale(f, 0, small_length_shift, days)
  small = Small {
    multiplier: try u32.of(multiplier),
    length,
    addend: addend + (u64(first_part) << 32),
  }

  prove every day in 0..min(days, 1 << 32) { small.splits(f, u64(day), first_part) } by {
    small_is_exact(small, addend, f, days, first_part, u64(day))
  }

  small
}

pub inline fn Small.position(self, day: u64) -> u64 { low_times(day, @multiplier) +% @addend }

pub inline fn Small.rest(self, position: u64) -> u64 {
  low_times(position, @length) >> small_length_shift
}
