// Divides by a constant with a multiplication, as in Granlund and Montgomery's "Division by
// Invariant Integers using Multiplication".

pub type Shift = u8 where it < 63

// For a divisor d that's just over 2^shift or up to twice that, `factor` is 2^(64 + shift) / d,
// plus 1, less 2^64.
pub data Reciprocal { factor: Int = 0, shift: Shift = 0 }

// Returns none for a divisor below 2.
pub fn Reciprocal.of(divisor: Int) -> Reciprocal? {
  if divisor < 2 { return none }
  shift = (divisor - 1).bit_width() - 1
  factor = (i128(1) << (64 + shift)) / divisor + 1 - (i128(1) << 64)
  Reciprocal { factor: Int(factor), shift: u8(shift) }
}

// Rounds toward 0.
pub inline fn Reciprocal.quotient(self, number: Int) -> Int {
  high = Int((i128(number) * i128(@factor)) >> 64)
  floor = (number + high) >> @shift
  floor - (floor >> 63)
}

test "a quotient is exact" (number: Int, divisor: Int) {
  reciprocal = Reciprocal.of(divisor) else return
  expect reciprocal.quotient(number) == number / divisor
}

test "so is one that's next to a multiple, for divisors around each power of two" {
  for power in 1..=63 {
    for offset in -2..=2 {
      divisor = Int.of((i128(1) << power) + offset) else continue
      reciprocal = Reciprocal.of(divisor) else continue
      for times in [Int.min_value() / divisor, -1, 0, 1, Int.max_value() / divisor] {
        for nudge in [-1, 0, 1, Int.min_value(), Int.max_value()] {
          number = (times * divisor).checked_add(nudge) else continue
          expect reciprocal.quotient(number) == number / divisor
        }
      }
    }
  }
}
