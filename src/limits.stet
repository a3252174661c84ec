// A caller's limit on the size of a number, in the unit that it was given in.

import big
import ./problem { Problem }

type Count = Int where it >= 0

pub type Limit = bits(Count) | digits(Count)

const bits_per_digit = 3.321928094887362

// The base-2 logarithm of the least positive number that doesn't fit, as nearly as floats give it.
pub inline fn Limit.log2(self) -> F64 {
  match self {
    :bits(count) => F64(count)
    :digits(count) => F64(count) * bits_per_digit
  }
}

// Any positive number with no more bits than this fits, and a longer one may.
pub inline fn Limit.sure_bits(self) -> Int {
  match self {
    :bits(count) => count
    // 2^93 is just below 10^28.
    :digits(count) => Int(min(i128(count) * 93 / 28, Int.max_value()))
  }
}

// Zero has no bits, but is written with a digit.
pub inline fn Limit.allows_zero(self) -> Bool { self is not :digits(0) }

pub inline fn Limit.refusal(self) -> Problem {
  match self {
    :bits(count) => :too_large(count)
    :digits(count) => :too_many_digits(count)
  }
}

// A number from 0 up fits the limit.
pub spec fn Limit.allows(self, n: Int) -> Bool {
  match self {
    :bits(count) => big.bit_size(n) <= count
    :digits(count) => count >= 1 and n < big.power(10, count)
  }
}
