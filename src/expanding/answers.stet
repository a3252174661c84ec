// Expands a formula or a sum under a caller's limit, as a whole number or as a fraction.
//
// A small one is multiplied out from its tables, and any other goes to expansion.stet.

import big { Integer, Nat }
import ../formulas/spans { Product }
import ../multiplying/layers
import ../multiplying/multiply
import ../primes/small
import ../problem { Problem }
import ./canceling
import ./expansion
import ./limits { Limit, Wanted }
import ./packed { Packed }
import ./sizes

// A number in lowest terms, whose denominator is positive.
pub data Fraction { numerator: Integer, denominator: Nat }

Fraction is Shown {
  fn text(self) -> Text {
    if @denominator.to_u64() == 1 { "{@numerator}" } else { "{@numerator}/{@denominator}" }
  }
}

pub fn whole(sign: Int, magnitude: Product, limit: Limit) -> Integer fails Problem {
  limit.check_room(:whole)
  if sign == 0 { return Integer.from_int(0) }
  value = magnitude.with_spans(all => small.expand(all, limit.sure_bits()))
    else expansion.whole(magnitude.runs(), Nat.from_u64(1), limit)
  signed(sign < 0, value, limit)
}

pub fn fraction(sign: Int, magnitude: Product, limit: Limit) -> Fraction fails Problem {
  limit.check_room(:fraction)
  if sign == 0 { return zero_fraction() }
  (above, below) = magnitude.with_spans(all => small.expand_fraction(all, limit.sure_bits()))
    else expansion.fraction(magnitude.runs(), Nat.from_u64(1), limit)
  signed_fraction(sign < 0, above, below, limit)
}

// Like `whole`, for the value `shared_factor * rest`.
pub fn whole_of_sum(shared_factor: Product, rest: Integer, limit: Limit) -> Integer fails Problem {
  limit.check_room(:whole)
  if rest.is_zero() { return Integer.from_int(0) }
  room = limit.sure_bits() - rest.magnitude.bit_length()
  if shared_factor.with_spans(all => small.expand(all, room)) is some(factor) {
    return signed(rest.negative, multiply.product(factor, rest.magnitude), limit)
  }

  (product, factor) = canceling.lowest_terms(shared_factor.runs(), rest.magnitude, limit, :whole)
  signed(rest.negative, expansion.whole(product, factor, limit), limit)
}

pub fn fraction_of_sum(shared_factor: Product, rest: Integer, limit: Limit) -> Fraction
    fails Problem {
  limit.check_room(:fraction)
  if rest.is_zero() { return zero_fraction() }
  (product, factor) = canceling.lowest_terms(shared_factor.runs(), rest.magnitude, limit, :fraction)
  (above, below) = expansion.fraction(product, factor, limit)
  signed_fraction(rest.negative, above, below, limit)
}

fn zero_fraction() -> Fraction {
  Fraction { numerator: Integer.from_int(0), denominator: Nat.from_u64(1) }
}

inline fn signed(is_negative: Bool, take magnitude: Nat, limit: Limit) -> Integer {
  confirm_size(magnitude, limit)
  Integer.from_sign_and_magnitude(is_negative, magnitude)
}

inline fn signed_fraction(
  is_negative: Bool,
  take above: Nat,
  take below: Nat,
  limit: Limit,
) -> Fraction {
  confirm_size(below, limit)
  Fraction { numerator: signed(is_negative, above, limit), denominator: below }
}

// Sizes are mostly judged by floats, which no proof follows. So each answer is measured as it
// leaves.
pub inline fn confirm_size(answer: Nat, limit: Limit) {
  claim limit is :digits(0) or limit.allows(answer.value())

  if answer.bit_length() <= limit.sure_bits() {
    proof big.power_of_two_is_monotonic(answer.bit_length(), limit.sure_bits())
    return
  }

  if not sizes.fits_exactly(Packed.one(), answer, limit) {
    panic("the answer was found to fit before it was worked out")
  }
}

// The rest is for the claims of factorials.stet, and is never compiled.

// A formula's expansion fails for a good reason, and before any long multiplication.
pub spec fn is_fair_to_formula(problem: Problem, limit: Limit, wanted: Wanted) -> Bool {
  has_good_reason(problem, limit, wanted)
    and layers.product never called
    and multiply.product never called
    and small.Exponents.limbs never called
}

// So does a sum's, except that it may have multiplied out a denominator, to cancel it.
pub spec fn is_fair_to_sum(problem: Problem, limit: Limit, wanted: Wanted) -> Bool {
  has_good_reason(problem, limit, wanted)
    and expansion.multiply_out never called
    and multiply.product never called
}

// A limit that no value could fit is always refused. Any other has to be found too small.
spec fn has_good_reason(problem: Problem, limit: Limit, wanted: Wanted) -> Bool {
  if limit is :digits(0) or (limit is :bits(0) and wanted == :fraction) {
    limit.is_reported_by(problem)
  } else {
    sizes.is_justified(problem, limit)
  }
}
