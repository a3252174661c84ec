// Tells whether a number would have too many bits or digits, without multiplying it out.
//
// A number has more than n bits exactly when its base-2 logarithm is n or more, and likewise for
// digits in base 10. Floats settle that unless it's very close, and bounds in whole numbers then
// settle it exactly.

import big { Nat }
import ../formulas/runs { Run }
import ../problem { Problem }
import ../valuation
import ./limits { Limit }
import ./packed { Packed }

// How far a float here may be from the truth, as a share of the sizes of the terms that were added
// to make it. Each addition loses at most 2^-53 of that, so this allows for billions of them.
const tolerance = 1e-6

// Bounds of this many bits nearly always decide. At worst they grow until nothing is rounded.
const first_precision = 128

// A base-2 logarithm that's known to be within `error` of `estimate`.
pub data Logarithm { estimate: F64 = 0.0, error: F64 = 0.0 }

// For a logarithm that was added up from terms that aren't negative.
pub fn near(estimate: F64) -> Logarithm { Logarithm { estimate, error: estimate * tolerance } }

pub fn Logarithm.plus(self, other: Logarithm) -> Logarithm {
  Logarithm { estimate: @estimate + other.estimate, error: @error + other.error }
}

pub fn Logarithm.negated(self) -> Logarithm { Logarithm { ..self, estimate: -@estimate } }

pub fn Logarithm.surely_exceeds(self, limit: Limit) -> Bool { @estimate - @error >= limit.log2() }
pub fn Logarithm.surely_fits(self, limit: Limit) -> Bool { @estimate + @error < limit.log2() }

// Returns log2(2^a + 2^b), without working out either power.
pub fn log2_of_sum(a: F64, b: F64) -> F64 {
  (larger, smaller) = (max(a, b), min(a, b))
  if smaller == -F64.infinity() {
    larger
  } else {
    larger + (1.0 + (smaller - larger).exp2()).log2()
  }
}

// Uses Stirling's formula, and so looks at no prime.
pub fn of_runs(product: [Run]) -> Logarithm {
  var total = Logarithm {}
  for run in product {
    // This is ln(last!) - ln(after!), in a form that stays accurate when the two are close.
    (after, size) = (F64(run.after), F64(run.size()))
    natural = size * (F64(run.last).ln() - 1.0) + (after + 0.5) * (size / after).log1p()

    // What Stirling's formula leaves out of ln(n!) is between 0 and 1 / 12n.
    error = natural * tolerance + 1.0 / (12.0 * after)
    scale = F64(run.power) / F64(2).ln()
    total = total.plus(Logarithm { estimate: natural * scale, error: error * scale.abs() })
  }

  total
}

pub fn of_nat(n: Nat) -> Logarithm {
  require not n.is_zero()

  bits = F64(n.bit_length())
  Logarithm { estimate: bits - 0.5, error: 0.5 + bits * tolerance }
}

// Returns whether `number * factor` is within the limit.
pub fn product_fits(number: Packed, factor: Nat, limit: Limit) -> Bool {
  require not factor.is_zero()

  total = near(number.log2).plus(of_nat(factor))
  if total.surely_fits(limit) { return true }
  if total.surely_exceeds(limit) { return false }
  fits_exactly(number, factor, limit)
}

pub fn fits_exactly(number: Packed, factor: Nat, limit: Limit) -> Bool {
  claim if number.is_positive() and factor.value() > 0 {
    result == limit.allows(number.value() * factor.value())
  }

  match limit {
    :bits(count) => is_below_power_of_two(number, factor, count)
    :digits(count) => is_below_power_of_ten(number, factor, count)
  }
}

fn is_below_power_of_two(number: Packed, factor: Nat, max_bits: Int) -> Bool {
  claim if number.is_positive() and factor.value() > 0 {
    result == (big.bit_size(number.value() * factor.value()) <= max_bits)
  }

  var precision = first_precision
  loop {
    if rounded_bits(number, factor, precision, :down) > max_bits { return false }
    if rounded_bits(number, factor, precision, :up) <= max_bits { return true }
    precision *= 2
  }
}

// Returns whether `number * factor` is below 10^max_digits.
fn is_below_power_of_ten(number: Packed, factor: Nat, max_digits: Int) -> Bool {
  proved require max_digits >= 0
  claim if number.is_positive() and factor.value() > 0 {
    result == (number.value() * factor.value() < big.power(10, max_digits))
  }

  proof tens_are_twos_and_fives(max_digits)

  // Bounds can't show that two numbers are equal until nothing is rounded. So where they may be,
  // the fives are canceled first, and a tie then leaves no more of them than `factor` has.
  if number.only_fives() is some(fives) and fives <= max_digits {
    proof big.exponents_add(5, fives, max_digits - fives)
    return is_below(
      packed.of_twos_and_fives(number.twos, 0),
      factor,
      packed.of_twos_and_fives(max_digits, max_digits - fives),
    )
  }

  is_below(number, factor, packed.of_twos_and_fives(max_digits, max_digits))
}

fn is_below(number: Packed, factor: Nat, ceiling: Packed) -> Bool {
  claim if number.is_positive() and factor.value() > 0 and ceiling.is_positive() {
    result == (number.value() * factor.value() < ceiling.value())
  }

  one = Nat.from_u64(1)
  var precision = first_precision
  loop {
    least = rounded(number, factor, precision, :down)
    if not least.is_below(rounded(ceiling, one, precision, :up)) { return false }
    most = rounded(number, factor, precision, :up)
    if most.is_below(rounded(ceiling, one, precision, :down)) { return true }
    precision *= 2
  }
}

type Direction = down | up

// The number `digits * 2^shift`.
type Rounded { digits: Nat, shift: i128 = 0 }

fn Rounded.bit_length(self) -> i128 { @shift + @digits.bit_length() }

fn Rounded.is_below(self, other: Rounded) -> Bool {
  spec are_positive =
    @digits.value() > 0 and @shift >= 0 and other.digits.value() > 0 and other.shift >= 0
  claim if are_positive { result == (@value() < other.value()) }

  proof if are_positive {
    shifted_numbers_compare(@digits.value(), @shift, other.digits.value(), other.shift)
  }

  if @bit_length() != other.bit_length() { return @bit_length() < other.bit_length() }
  common = min(@shift, other.shift)
  @digits.shl(Int(@shift - common)).compare(other.digits.shl(Int(other.shift - common))) < 0
}

// Returns the bit length of a bound on `number * factor`.
fn rounded_bits(number: Packed, factor: Nat, precision: Int, direction: Direction) -> i128 {
  proved require precision >= 1
  claim if number.is_positive() and factor.value() > 0 {
    direction.bounds(result, big.bit_size(number.value() * factor.value()))
  }

  bound = rounded(number, factor, precision, direction)
  proof if number.is_positive() and factor.value() > 0 {
    bits_are_bounded(bound.digits.value(), bound.shift, number.value() * factor.value(), direction)
  }

  bound.bit_length()
}

// Returns a bound on `number * factor`, which is multiplied out as in `Packed.expand`, but with
// only the leading `precision` bits of each product.
fn rounded(number: Packed, factor: Nat, precision: Int, direction: Direction) -> Rounded {
  proved require precision >= 1
  claim if number.is_positive() and factor.value() > 0 {
    result.is_for(number.value() * factor.value(), direction)
  }

  spec is_positive = number.is_positive()
  var bound = Rounded { digits: Nat.from_u64(1) }
  for level, layer in reverse number.layers {
    spec upper = packed.value_of_layers(number.layers[level + 1..])
    proof if is_positive {
      bounds_multiply(
        bound.digits.value(),
        bound.shift,
        upper,
        bound.digits.value(),
        bound.shift,
        upper,
        direction,
      )
    }

    bound = round(bound.digits.mul(bound.digits), 2 * bound.shift, precision, direction)
    for at, word in layer {
      invariant if is_positive {
        bound.is_for(upper * upper * valuation.product_of_words(layer[..at]), direction)
      }

      proof if is_positive {
        bounds_multiply(
          bound.digits.value(),
          bound.shift,
          upper * upper * valuation.product_of_words(layer[..at]),
          word,
          0,
          word,
          direction,
        )
      }

      bound = round(bound.digits.mul(Nat.from_u64(word)), bound.shift, precision, direction)
    }
  }

  leading = round(factor, 0, precision, direction)
  proof if is_positive and factor.value() > 0 {
    spec odd = packed.value_of_layers(number.layers)
    bounds_multiply(
      bound.digits.value(),
      bound.shift,
      odd,
      1,
      number.twos,
      big.power(2, number.twos),
      direction,
    )
    bounds_multiply(
      bound.digits.value(),
      bound.shift + number.twos,
      number.value(),
      leading.digits.value(),
      leading.shift,
      factor.value(),
      direction,
    )
  }

  Rounded {
    digits: bound.digits.mul(leading.digits),
    shift: bound.shift + leading.shift + number.twos,
  }
}

fn round(digits: Nat, shift: i128, precision: Int, direction: Direction) -> Rounded {
  claim if digits.value() > 0 and shift >= 0 and precision >= 1 {
    result.is_for(digits.value() * big.power(2, shift), direction)
  }

  excess = digits.bit_length() - precision
  if excess <= 0 { return Rounded { digits, shift } }
  kept = digits.shr(excess)
  proof if shift >= 0 and precision >= 1 {
    rounding_bounds(digits.value(), shift, excess, precision)
  }

  Rounded {
    digits: if direction == :up { kept.add(Nat.from_u64(1)) } else { kept },
    shift: shift + excess,
  }
}

// The rest is for claims, and is never compiled.

// If the problem is one of size, it reports this limit, and an estimate was over that by more than
// its error, or the exact measure was over it.
pub spec fn is_justified(problem: Problem, limit: Limit) -> Bool {
  if problem is :too_large(_) | :too_many_digits(_) {
    limit.is_reported_by(problem)
      and (Logarithm.surely_exceeds(_, limit) returned true
        or fits_exactly(_, _, limit) returned false)
  }
}

spec fn Direction.bounds(self, bound: Int, exact: Int) -> Bool {
  if self == :down { bound <= exact } else { bound >= exact }
}

spec fn is_bound(digits: Int, shift: Int, exact: Int, direction: Direction) -> Bool {
  digits > 0 and shift >= 0 and exact > 0 and direction.bounds(digits * big.power(2, shift), exact)
}

spec fn Rounded.value(self) -> Int { @digits.value() * big.power(2, @shift) }

spec fn Rounded.is_for(self, exact: Int, direction: Direction) -> Bool {
  is_bound(@digits.value(), @shift, exact, direction)
}

proof fn bounds_multiply(
  a: Int,
  a_shift: Int,
  x: Int,
  b: Int,
  b_shift: Int,
  y: Int,
  direction: Direction,
) {
  require is_bound(a, a_shift, x, direction), is_bound(b, b_shift, y, direction)
  claim is_bound(a * b, a_shift + b_shift, x * y, direction)

  big.exponents_add(2, a_shift, b_shift)
  (first, second) = (a * big.power(2, a_shift), b * big.power(2, b_shift))
  prove a * b * big.power(2, a_shift + b_shift) == first * second
}

proof fn rounding_bounds(digits: Int, shift: Int, excess: Int, precision: Int) {
  require shift >= 0, excess > 0, precision >= 1, digits >= big.power(2, excess + precision - 1)

  spec kept = digits / big.power(2, excess)
  claim is_bound(kept, shift + excess, digits * big.power(2, shift), :down)
  claim is_bound(kept + 1, shift + excess, digits * big.power(2, shift), :up)

  big.exponents_add(2, excess, precision - 1)
  big.exponents_add(2, shift, excess)
}

proof fn bits_are_bounded(digits: Int, shift: Int, exact: Int, direction: Direction) {
  require is_bound(digits, shift, exact, direction)
  claim direction.bounds(big.bit_size(digits) + shift, big.bit_size(exact))
}

// The one with fewer bits is the smaller, and a shift that they share makes no difference.
proof fn shifted_numbers_compare(a: Int, a_shift: Int, b: Int, b_shift: Int) {
  require a > 0, a_shift >= 0, b > 0, b_shift >= 0

  spec is_less = a * big.power(2, a_shift) < b * big.power(2, b_shift)
  spec extra_bits = big.bit_size(b) + b_shift - big.bit_size(a) - a_shift
  spec common = min(a_shift, b_shift)
  claim extra_bits == 0 or is_less == (extra_bits > 0)
  claim is_less == (a * big.power(2, a_shift - common) < b * big.power(2, b_shift - common))

  bits_are_bounded(a, a_shift, a * big.power(2, a_shift), :down)
}

proof fn tens_are_twos_and_fives(n: Int) {
  claim big.power(10, n) == big.power(2, n) * big.power(5, n)

  if n > 0 { tens_are_twos_and_fives(n - 1) }
}
