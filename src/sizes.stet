// Tells whether a number would have too many bits, without multiplying it out.
//
// A number has more than n bits exactly when its base-2 logarithm is n or more. Floats settle that
// unless it's very close, and bounds in whole numbers then settle it exactly.

import big { Nat }
import ./packed { Packed }
import ./runs { Run }

// How far a float here may be from the truth, as a share of the sizes of the terms that were added
// to make it. Each addition loses at most 2^-53 of that, so this allows for billions of them.
const tolerance = 1e-6

// A base-2 logarithm that's known to be within `error` of `estimate`.
pub data Logarithm { estimate: F64 = 0.0, error: F64 = 0.0 }

// For a logarithm that was added up from terms that aren't negative.
pub fn near(estimate: F64) -> Logarithm { Logarithm { estimate, error: estimate * tolerance } }

pub fn Logarithm.plus(self, other: Logarithm) -> Logarithm {
  Logarithm { estimate: @estimate + other.estimate, error: @error + other.error }
}

pub fn Logarithm.negated(self) -> Logarithm { Logarithm { ..self, estimate: -@estimate } }

pub fn Logarithm.surely_exceeds(self, max_bits: Int) -> Bool { @estimate - @error >= F64(max_bits) }
pub fn Logarithm.surely_fits(self, max_bits: Int) -> Bool { @estimate + @error < F64(max_bits) }

// Returns log2(2^a + 2^b), without working out either power.
pub fn log2_of_sum(a: F64, b: F64) -> F64 {
  (larger, smaller) = (max(a, b), min(a, b))
  if smaller == -F64.infinity() {
    larger
  } else {
    larger + (1.0 + (smaller - larger).exp2()).log2()
  }
}

// Uses Stirling's formula, and so looks at no prime.
pub fn of_runs(product: [Run]) -> Logarithm {
  var total = Logarithm {}
  for run in product {
    // This is ln(last!) - ln(after!), in a form that stays accurate when the two are close.
    (after, size) = (F64(run.after), F64(run.size()))
    natural = size * (F64(run.last).ln() - 1.0) + (after + 0.5) * (size / after).log1p()

    // What Stirling's formula leaves out of ln(n!) is between 0 and 1 / 12n.
    error = natural * tolerance + 1.0 / (12.0 * after)
    scale = F64(run.power) / F64(2).ln()
    total = total.plus(Logarithm { estimate: natural * scale, error: error * scale.abs() })
  }

  total
}

pub fn of_nat(n: Nat) -> Logarithm {
  require not n.is_zero()

  bits = F64(n.bit_length())
  Logarithm { estimate: bits - 0.5, error: 0.5 + bits * tolerance }
}

// Returns whether `number * factor` has at most `max_bits` bits.
pub fn fits(number: Packed, factor: Nat, max_bits: Int) -> Bool {
  require not factor.is_zero()

  total = near(number.log2).plus(of_nat(factor))
  if total.surely_fits(max_bits) { return true }
  if total.surely_exceeds(max_bits) { return false }

  // The first precision nearly always decides. At worst it grows until nothing is rounded.
  var precision = 128
  loop {
    if rounded_bits(number, factor, precision, :down) > max_bits { return false }
    if rounded_bits(number, factor, precision, :up) <= max_bits { return true }
    precision *= 2
  }
}

type Direction = down | up

// The number `digits * 2^shift`.
type Rounded { digits: Nat, shift: i128 = 0 }

// Returns the bit length of a bound on `number * factor`, which is multiplied out as in
// `Packed.expand`, but with only the leading `precision` bits of each product.
fn rounded_bits(number: Packed, factor: Nat, precision: Int, direction: Direction) -> i128 {
  var bound = Rounded { digits: Nat.from_u64(1) }
  for layer in reverse number.layers {
    bound = round(bound.digits.mul(bound.digits), 2 * bound.shift, precision, direction)
    for word in layer {
      bound = round(bound.digits.mul(Nat.from_u64(word)), bound.shift, precision, direction)
    }
  }

  leading = round(factor, 0, precision, direction)
  bound.shift + leading.shift + number.twos + bound.digits.mul(leading.digits).bit_length()
}

fn round(digits: Nat, shift: i128, precision: Int, direction: Direction) -> Rounded {
  excess = digits.bit_length() - precision
  if excess <= 0 { return Rounded { digits, shift } }
  kept = digits.shr(excess)
  Rounded {
    digits: if direction == :up { kept.add(Nat.from_u64(1)) } else { kept },
    shift: shift + excess,
  }
}
