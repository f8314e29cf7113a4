// Divides by a constant with a multiplication, as in Granlund and Montgomery's "Division by
// Invariant Integers using Multiplication".

pub type Shift = u8 where it < 63

pub type Factor = Int where it <= 0

// For a divisor d that's just over 2^shift or up to twice that, `factor` is 2^(64 + shift) / d,
// plus 1, less 2^64.
pub data Reciprocal { factor: Factor = 0, shift: Shift = 0 }

pub spec fn Reciprocal.is_of(self, divisor: Int) -> Bool {
  (1 << @shift) < divisor <= 2 * (1 << @shift)
    and 0 < (@factor + (1 << 64)) * divisor - (1 << 64) * (1 << @shift) <= divisor
}

// Returns none for a divisor below 2.
pub fn Reciprocal.of(divisor: Int) -> Reciprocal? {
  claim never panics
  claim if result is some(reciprocal) { reciprocal.is_of(divisor) } else { divisor < 2 }

  if divisor < 2 { return none }
  shift = (divisor - 1).bit_width() - 1
  (word, power) = (i128(u64.max_value()) + 1, 1 << shift)
  quotient = word * power / divisor
  factor = quotient + 1 - word
  Reciprocal { factor: Int(factor), shift: u8(shift) }
}

// Rounds toward 0.
pub inline fn Reciprocal.quotient(self, number: Int) -> Int {
  claim never panics
  claim every divisor: Int {
    if @is_of(divisor) { result == number / divisor }
  }

  high = Int((i128(number) * i128(@factor)) >> 64)
  floor = (number + high) >> @shift
  spec scale = (1 << 64) * (1 << @shift)
  spec product = number * (@factor + (1 << 64))
  prove floor * (1 << @shift) <= number + high < (floor + 1) * (1 << @shift)
  prove floor * scale <= product < (floor + 1) * scale
  prove every divisor: Int {
    if @is_of(divisor) {
      floor + (if floor < 0 { 1 } else { 0 }) == number / divisor
    }
  } by {
    rounds_alike(number, divisor, @factor + (1 << 64), scale, floor)
  }

  floor - (floor >> 63)
}

// `multiplier / scale` is so little over `1 / divisor` that the product passes no whole number.
proof fn rounds_alike(number: Int, divisor: Int, multiplier: Int, scale: Int, floor: Int) {
  require divisor > 0, 0 < scale < multiplier * divisor
  require -scale <= number * (multiplier * divisor - scale) < scale
  require floor * scale <= number * multiplier < (floor + 1) * scale
  claim floor + (if floor < 0 { 1 } else { 0 }) == number / divisor
}

test "a quotient is exact" (number: Int, divisor: Int) {
  reciprocal = Reciprocal.of(divisor) else return
  expect reciprocal.quotient(number) == number / divisor
}

test "a quotient is exact next to a multiple, for divisors around each power of two" {
  for power in 1..=63 {
    for offset in -2..=2 {
      divisor = Int.of((i128(1) << power) + offset) else continue
      reciprocal = Reciprocal.of(divisor) else continue
      for times in [Int.min_value() / divisor, -1, 0, 1, Int.max_value() / divisor] {
        for nudge in [-1, 0, 1, Int.min_value(), Int.max_value()] {
          number = (times * divisor).checked_add(nudge) else continue
          expect reciprocal.quotient(number) == number / divisor
        }
      }
    }
  }
}
