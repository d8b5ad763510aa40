// A date is one word, with the year in its top half and the month and day below it. Vector code
// can store words twice as fast as records of three fields, and the words sort in date order.
pub type Date { packed: Int }

pub Date is Equal
pub Date is Ordered

pub Date is Shown {
  fn text(self) -> Text { "{@year()}-{@month().zero_pad(2)}-{@day().zero_pad(2)}" }
}

// What JSON and bytes hold in a date's place. Callers' saved data depends on these fields.
pub data SavedDate { year: i32, month: u16, day: u16 }

pub Date is StandIn {
  fn stand_in(self) -> SavedDate { SavedDate { year: @year(), month: @month(), day: @day() } }
  fn from_stand_in(take saved: SavedDate) -> Date? { Date(saved.year, saved.month, saved.day) }
}

// Months and days are numbered from 1. Whether the date exists is up to each calendar.
pub inline fn Date.new(year: i32, month: u16, day: u16) -> Date {
  claim result.year() == year and result.month() == month and result.day() == day

  Date { packed: (Int(year) << 32) + Int((u32(month) << 16) | u32(day)) }
}

pub inline fn Date.year(self) -> i32 { i32(@packed >> 32) }
pub inline fn Date.month(self) -> u16 { u16.wrap(@packed >> 16) }
pub inline fn Date.day(self) -> u16 { u16.wrap(@packed) }

pub proof fn dates_compare_by_parts(a: Date, b: Date) {
  claim (a < b) == ((a.year(), a.month(), a.day()) < (b.year(), b.month(), b.day()))
  claim (a == b) == ((a.year(), a.month(), a.day()) == (b.year(), b.month(), b.day()))
}

// A date that hasn't been packed yet. Only the low bits of each part count. They're all the same
// width, since narrowing them would cost shuffles in a caller's vectorized loop.
internal data Parts { year: Int, month: Int, day: Int }

// Written this way, the compiler skips the packing if a caller goes on to read the parts.
internal inline fn Parts.date(self) -> Date {
  claim result.year() == i32.wrap(@year)
  claim result.month() == u16.wrap(@month) and result.day() == u16.wrap(@day)

  Date { packed: (@year <<% 32) | ((@month & 0xffff) << 16) | (@day & 0xffff) }
}

internal inline fn Date.parts(self) -> Parts {
  Parts { year: @year(), month: @month(), day: @day() }
}

// The year, month and day, in 32, 16 and 16 bits.
internal inline fn Date.bits(self) -> u64 { u64.wrap(@packed) }
internal inline fn Date.of_bits(bits: u64) -> Date { Date { packed: Int.wrap(bits) } }
