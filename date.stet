// A date is one word, with the year in its top half and the month and day below it. Vector code
// can store words twice as fast as records of three fields, and the words sort in date order.
pub type Date { packed: Int }

pub Date is Equal
pub Date is Ordered

pub Date is Shown {
  fn text(self) -> Text { "{@year()}-{@month().zero_pad(2)}-{@day().zero_pad(2)}" }
}

// Months and days are numbered from 1. Whether the date exists is up to each calendar.
pub inline fn Date.new(year: i32, month: u16, day: u16) -> Date {
  claim result.year() == year and result.month() == month and result.day() == day

  Date { packed: (Int(year) << 32) + Int((u32(month) << 16) | u32(day)) }
}

pub inline fn Date.year(self) -> i32 { i32(@packed >> 32) }
pub inline fn Date.month(self) -> u16 { u16.wrap(@packed >> 16) }
pub inline fn Date.day(self) -> u16 { u16.wrap(@packed) }
