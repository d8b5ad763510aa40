// What it means for an affine function to give some months, which makes them a stretch. A part is a
// month here, and parts and days count from 0.

part of affine

// Whether the parts have these lengths, except that the last may be longer.
pub spec fn Affine.has_parts(self, lengths: [Int]) -> Bool {
  @starts_at_zero()
    and @start(lengths.size) >= lengths.sum()
    and every part in 0..lengths.size { @start(part) == lengths[..part].sum() }
}

// Whether part 0 is whole, and starts on day 0.
pub spec fn Affine.starts_at_zero(self) -> Bool { @addend < @multiplier }

// The day on which a part starts.
pub spec fn Affine.start(self, part: Int) -> Int {
  (@divisor * part + @multiplier - 1 - @addend) / @multiplier
}
