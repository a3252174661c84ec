// A caller's limit on the size of a number, in the unit that it was given in.

import big
import ../problem { Problem }

type Count = Int where it >= 0

pub type Limit = bits(Count) | digits(Count)

pub type Wanted = whole | fraction

const bits_per_digit = 3.321928094887362

// The base-2 logarithm of the least positive number that doesn't fit, as nearly as floats give it.
pub inline fn Limit.log2(self) -> F64 {
  match self {
    :bits(count) => F64(count)
    :digits(count) => F64(count) * bits_per_digit
  }
}

// Any positive number with no more bits than this fits, and a longer one may.
pub inline fn Limit.sure_bits(self) -> Int {
  claim result >= 0
  claim if self is :digits(count) { big.power(2, result) <= big.power(10, count) }

  match self {
    :bits(count) => count
    :digits(count) => {
      // 2^93 is just below 10^28.
      bits = Int(min(i128(count) * 93 / 28, Int.max_value()))
      proof bits_are_within_digits(bits, count)
      bits
    }
  }
}

// Fails if not even zero would fit. That takes no bits, but it's written with a digit, and as a
// fraction it has a denominator of 1.
pub inline fn Limit.check_room(self, wanted: Wanted) fails Problem {
  if self is :digits(0) or (self is :bits(0) and wanted == :fraction) { fail @refusal() }
}

pub inline fn Limit.refusal(self) -> Problem {
  match self {
    :bits(count) => :too_large(count)
    :digits(count) => :too_many_digits(count)
  }
}

// A number from 0 up fits the limit.
pub spec fn Limit.allows(self, n: Int) -> Bool {
  match self {
    :bits(count) => big.bit_size(n) <= count
    :digits(count) => count >= 1 and n < big.power(10, count)
  }
}

// The problem is a refusal for size, in this limit's unit and with its count.
pub spec fn Limit.is_reported_by(self, problem: Problem) -> Bool {
  match self {
    :bits(count) => problem == :too_large(count)
    :digits(count) => problem == :too_many_digits(count)
  }
}

proof fn bits_are_within_digits(bits: Int, digits: Int) {
  require 0 <= 28 * bits <= 93 * digits
  claim big.power(2, bits) <= big.power(10, digits)

  if digits >= 28 {
    rest = max(bits - 93, 0)
    bits_are_within_digits(rest, digits - 28)
    big.exponents_add(2, rest, 93)
    big.exponents_add(10, digits - 28, 28)
  } else {
    prove big.power(2, digits * 93 / 28) <= big.power(10, digits)
  }
}
