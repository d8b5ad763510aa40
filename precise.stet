// Replaces an affine function's division with a shift, where 32 bits of multiplier may be too few.
import ./affine { Affine }
import ./proofs/division { same_quotient }

part proofs/precise

type Shift = Int where 32 <= it <= 62

// The function (multiplier * n + addend) >> shift. Its multiplier has 64 bits, in two halves, since
// vector instructions multiply 32 bits by 32.
pub type Precise { high: u32, low: u32, addend: u64, shift: Shift }

// Rounding up puts each input out by less than 2^-shift more than the one before. That changes no
// answer until it adds up to 1 / divisor.
pub fn Precise.new(f: Affine, shift: Shift) -> Precise {
  proved require f.is_modest() and f.addend < f.divisor
  proved require f.multiplier * (1 << shift) <= f.divisor * u64.max_value()
  claim never panics
  claim every n in 0..1 << 31 {
    if (n + 1) * f.divisor <= 1 << shift and f.value(n) < 1 << 32 { result.gives(f, u32(n)) }
  }

  multiplier = scaled_up(f.multiplier, f.divisor, shift)
  addend = scaled_up(f.addend, f.divisor, shift)
  precise = Precise { high: u32(multiplier >> 32), low: u32.wrap(multiplier), addend, shift }
  prove every n in 0..1 << 31 {
    if (n + 1) * f.divisor <= 1 << shift and f.value(n) < 1 << 32 { precise.gives(f, u32(n)) }
  } by {
    rounding_is_harmless(f, multiplier, addend, 1 << shift, n)
    halves_add_up(precise, multiplier, u32(n))
  }

  precise
}

// n / divisor, in units of 2^-shift and rounded up.
fn scaled_up(n: Int, divisor: Int, shift: Shift) -> u64 {
  proved require 0 <= n < 1 << 32 and divisor > 0 and n * (1 << shift) <= divisor * u64.max_value()
  claim never panics
  claim 0 <= result * divisor - n * (1 << shift) < divisor

  u64(((i128(n) << shift) + divisor - 1) / divisor)
}

// Nothing wraps for an input that it's exact for.
pub inline fn Precise.at(self, n: u32) -> u32 {
  carry = (u64(@low) * u64(n) +% @addend) >> 32
  u32.wrap((u64(@high) * u64(n) +% carry) >> (@shift - 32))
}

pub spec fn Precise.gives(self, f: Affine, n: u32) -> Bool { @at(n) == f.value(n) }

// A row fills an AVX-512 register, so one shuffle gives each lane the slot that it asks for.
pub const slots = 16

pub type Slot = Int where 0 <= it < slots
pub type Row = [u32; slots]

// Several functions that have the same shift. As a list of Precise, they'd be read a lane at a
// time, and a batch would take nearly twice as long.
pub type Bank { high: Row, low: Row, addend_high: Row, addend_low: Row }

pub fn Bank.new() -> Bank {
  zeros: Row = [0; slots]
  Bank { high: zeros, low: zeros, addend_high: zeros, addend_low: zeros }
}

pub fn Bank.set(edit self, slot: Slot, precise: Precise) {
  @high[slot] = precise.high
  @low[slot] = precise.low
  @addend_high[slot] = u32(precise.addend >> 32)
  @addend_low[slot] = u32.wrap(precise.addend)
}

pub inline fn Bank.get(self, slot: Slot, shift: Shift) -> Precise {
  addend = (u64(@addend_high[slot]) << 32) | u64(@addend_low[slot])
  Precise { high: @high[slot], low: @low[slot], addend, shift }
}
