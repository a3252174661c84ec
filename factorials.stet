// Evaluates huge products and ratios of factorials, by canceling prime exponents first and
// multiplying out only what remains.

pub module

import big { Integer, Nat }
import ./src/expanding/answers
import ./src/expanding/expansion
import ./src/formulas/ratios
import ./src/formulas/runs { Run, fits_in_int }
import ./src/formulas/spans { Product }
import ./src/primes/exponents
import ./src/primes/powers
import ./src/primes/small
import ./src/primes/wholeness
import ./src/primes/words
import ./src/problem
import ./src/residues/congruences
import ./src/residues/modular
import ./src/residues/moduli { Factored }
import ./src/residues/totals
import ./src/sums/adding
import ./src/sums/far_terms
import ./src/sums/steps { Term }
import ./src/valuation { factors_in, factors_up_to, is_prime }

// Why a call failed:
// - `division_by_zero`: a formula was divided by zero, or zero was raised to a negative power.
// - `power_overflow`: a formula would raise one of its numbers to a power that an Int can't hold.
// - `not_prime(n)`: the call needs a prime, and was given n.
// - `zero`: the call asks for prime exponents, which zero doesn't have.
// - `not_whole`: the call needs a whole number, and the value is a fraction.
// - `too_large(max_bits)`: a number would have more bits than the caller allows.
// - `too_many_digits(max_digits)`: a number is too large for a limit that was given in digits.
// - `no_residue(prime)`: the value's denominator shares this prime, and no lower one, with the
//   modulus.
pub type Problem = problem.Problem

// A prime and its exponent, in the fields `prime` and `exponent`.
pub type PrimePower = powers.PrimePower

pub type Natural = Int where it >= 0
pub type Modulus = Int where it >= 1
pub type Base = Int where it >= 2
pub type Sign = Int where -1 <= it <= 1

// A product or a ratio of factorials and integers. Building one multiplies nothing, and takes no
// longer for large numbers than for small ones.
pub type Formula { pub readonly sign: Sign, magnitude: Product }
  // Zero is whole.
  claim @sign != 0 or every prime: Int { @magnitude.exponent(prime) == 0 }

// Returns n!.
pub fn factorial(n: Natural) -> Formula {
  claim result.sign == 1
  claim every prime: Int { result.exponent(prime) == factors_up_to(n, prime) }

  Formula { sign: 1, magnitude: Product.range(0, n) }
}

// Returns the product of the factorials of `above`, divided by the product of those of `below`.
pub fn ratio(above: [Natural], below: [Natural]) -> Formula {
  claim result.sign == 1
  claim every prime: Int {
    result.exponent(prime)
      == above.sum(n => factors_up_to(n, prime)) - below.sum(n => factors_up_to(n, prime))
  }

  Formula { sign: 1, magnitude: ratios.product(above, below) }
}

// Returns the number of ways to choose k of n things, which is 0 if k is negative or above n.
pub fn binomial(n: Natural, k: Int) -> Formula {
  claim result.sign == if 0 <= k <= n { 1 } else { 0 }
  claim if 0 <= k <= n {
    every prime: Int {
      result.exponent(prime)
        == factors_up_to(n, prime) - factors_up_to(k, prime) - factors_up_to(n - k, prime)
    }
  }

  if 0 <= k <= n { Formula { sign: 1, magnitude: Product.binomial(n, k) } } else { zero() }
}

// Returns n itself.
pub inline fn integer(n: Int) -> Formula {
  claim result.sign == n.sign()
  claim every prime: Int {
    if is_prime(prime) { result.exponent(prime) == factors_in(n.abs(), prime) }
  }

  if -1 <= n <= 1 { return Formula { sign: n, magnitude: Product.one() } }

  // The least Int is -(2^63), whose magnitude isn't an Int.
  if n == Int.min_value() {
    prove every prime: Int {
      if is_prime(prime) { factors_in(n.abs(), prime) == 63 * factors_in(2, prime) }
    } by {
      valuation.factors_in_power(2, 63, prime)
    }

    return Formula { sign: -1, magnitude: Product.of_runs([Run { after: 1, last: 2, power: 63 }]) }
  }

  Formula { sign: n.sign(), magnitude: Product.range(n.abs() - 1, n.abs()) }
}

// Returns the product of the formulas, which is 1 if there are none.
pub fn product(formulas: [Formula]) -> Formula fails Problem {
  claim if succeeds { result.sign == sign_of_product(formulas) }
  claim if succeeds and result.sign != 0 {
    every prime: Int {
      result.exponent(prime) == formulas.sum(each => each.exponent(prime))
    }
  }

  claim if fails {
    fails :power_overflow
      and not every n: Int { n < 2 or fits_in_int(formulas.sum(each => each.power(n))) }
  }

  var sign: Sign = 1
  for at, formula in formulas {
    invariant sign == sign_of_product(formulas[..at])

    sign *= formula.sign
  }

  if sign == 0 { return zero() }
  Formula { sign, magnitude: Product.of_all(formulas, formula => formula.magnitude) }
}

// Returns this formula times another. A long formula shares its memory with those that are made
// from it, so it can be on either side, and it can be kept.
pub inline fn Formula.times(take self, other: Formula) -> Formula fails Problem {
  claim if succeeds { result.sign == old @sign * other.sign }
  claim if succeeds and result.sign != 0 {
    every prime: Int {
      result.exponent(prime) == (old self).exponent(prime) + other.exponent(prime)
    }
  }

  claim if fails {
    fails :power_overflow
      and not every n: Int { n < 2 or fits_in_int((old self).power(n) + other.power(n)) }
  }

  @sign *= other.sign
  if @sign == 0 { return zero() }
  @magnitude.absorb(other.magnitude, 1)
  self
}

// Returns this formula divided by another, exactly.
pub fn Formula.over(take self, divisor: Formula) -> Formula fails Problem {
  claim (fails :division_by_zero) == (divisor.sign == 0)
  claim if succeeds { result.sign == old @sign * divisor.sign }
  claim if succeeds and result.sign != 0 {
    every prime: Int {
      result.exponent(prime) == (old self).exponent(prime) - divisor.exponent(prime)
    }
  }

  claim if fails and divisor.sign != 0 {
    fails :power_overflow
      and not every n: Int { n < 2 or fits_in_int((old self).power(n) - divisor.power(n)) }
  }

  if divisor.sign == 0 { fail :division_by_zero }
  if @sign == 0 { return zero() }
  @sign *= divisor.sign
  @magnitude.absorb(divisor.magnitude, -1)
  self
}

// Raises the formula to a power, which may be negative. Anything to the power 0 is 1.
pub inline fn Formula.pow(take self, power: Int) -> Formula fails Problem {
  claim (fails :division_by_zero) == (old @sign == 0 and power < 0)
  claim if succeeds {
    result.sign
      == if power == 0 { 1 } else if power % 2 == 0 { (old @sign).abs() } else { old @sign }
  }

  claim if succeeds {
    every prime: Int { result.exponent(prime) == power * (old self).exponent(prime) }
  }

  claim if fails and not (old @sign == 0 and power < 0) {
    fails :power_overflow and not every n: Int { n < 2 or fits_in_int(power * (old self).power(n)) }
  }

  if power == 0 { return integer(1) }
  if @sign == 0 and power < 0 { fail :division_by_zero }
  if power % 2 == 0 { @sign = @sign.abs() }
  @magnitude.raise(power)
  self
}

// Returns a prime's exponent, which is negative if the prime is left in the denominator. This takes
// a few divisions for each factorial, however large it is.
pub fn Formula.exponent_of(self, prime: Int) -> i128 fails Problem {
  claim if succeeds and is_prime(prime) { result == @exponent(prime) }
  claim fails == (@sign == 0 or not words.is_prime(prime))

  if not words.is_prime(prime) { fail :not_prime(prime) }
  if @sign == 0 { fail :zero }
  @magnitude.exponent_of(prime)
}

// Returns every prime whose exponent isn't 0, in rising order.
pub fn Formula.prime_powers(self) -> List<PrimePower> fails Problem {
  if @sign == 0 { fail :zero }
  exponents.list(@magnitude.runs())
}

// Returns whether the value is a whole number, which is when no prime has a negative exponent.
pub fn Formula.is_whole(self) -> Bool {
  // The search through a large formula's primes is only tested.
  claim if @is_small() or wholeness.every_batch never called {
    result == @has_no_negative_exponent()
  }

  @magnitude.is_plainly_whole()
    or (@magnitude.with_spans(small.is_whole)
      else wholeness.is_whole(@magnitude.runs(), @magnitude.suspects))
}

// Returns whether dividing by `divisor` gives a whole number.
pub fn Formula.is_divisible_by(self, divisor: Formula) -> Bool fails Problem {
  claim (fails :division_by_zero) == (divisor.sign == 0)
  claim if succeeds and wholeness.every_batch never called {
    result
      == (@sign == 0 or every prime: Int {
        if is_prime(prime) { @exponent(prime) >= divisor.exponent(prime) }
      })
  }

  quotient = @over(divisor)
  if not @magnitude.is_plainly_whole() or quotient.magnitude.is_plainly_whole() {
    return quotient.is_whole()
  }

  quotient.magnitude.with_spans(small.is_whole)
    else wholeness.is_whole_quotient(quotient.magnitude.runs(), divisor.magnitude.runs())
}

// Returns how many zeros the value ends with in this base, which is how many times the base divides
// it. The value has to be whole, and not zero.
pub fn Formula.trailing_zeros(self, base: Base = 10) -> i128 fails Problem {
  claim (fails :zero) == (@sign == 0)
  claim if @sign != 0 and @is_small() { succeeds == @has_no_negative_exponent() }

  if @sign == 0 { fail :zero }
  if not @is_whole() { fail :not_whole }
  wholeness.times_divisible(@magnitude, base)
}

// Returns the value modulo `modulus`, which needn't be a prime. The value has to be whole. The
// result is never negative, so -7 modulo 5 is 3.
pub fn Formula.remainder(self, modulus: Modulus) -> Int fails Problem {
  claim if @is_small() { succeeds == @has_no_negative_exponent() }

  if not @is_whole() { fail :not_whole }

  if @sign == 0 or modulus == 1 { return 0 }
  found = @magnitude.with_spans(all => small.remainder(all, u64(modulus)))
    else congruences.of_product(@magnitude, Factored.new(modulus))
  congruences.signed(found, @sign, modulus)
}

// Returns the value modulo `modulus`, whether or not it's whole. If the value is a/b in lowest
// terms, that's the r from 0 to `modulus - 1` for which the modulus divides b * r - a, so -1/3
// modulo 10 is 3. It fails with `no_residue` if b shares a prime with the modulus.
pub fn Formula.residue(self, modulus: Modulus) -> Int fails Problem {
  claim if fails { fails :no_residue(_) }

  // Factoring the modulus is only tested, and so is finding that a small fraction has a residue.
  claim if fails :no_residue(least) and moduli.is_factoring_right(modulus) {
    @is_blocked_by(least, modulus)
      and every prime: Int { prime >= least or not @is_blocked_by(prime, modulus) }
  }

  claim if succeeds and moduli.is_factoring_right(modulus) and not @is_small() {
    every prime: Int { not @is_blocked_by(prime, modulus) }
  }

  if @sign == 0 or modulus == 1 { return 0 }
  if @magnitude.with_spans(all => small.residue(all, u64(modulus))) is some(found) {
    return congruences.signed(found, @sign, modulus)
  }

  factored = Factored.new(modulus)
  if factored.denominator_of(@magnitude).first() is some(power) { fail :no_residue(power.prime) }
  congruences.signed(congruences.of_product(@magnitude, factored), @sign, modulus)
}

// A number in lowest terms, in the fields `numerator` and `denominator`. The denominator is
// positive.
pub type Fraction = answers.Fraction

// Multiplies the value out. It fails with `too_large` if the value has more than `max_bits` bits,
// not counting its sign, and with `not_whole` if it's a fraction. A fraction whose numerator is too
// large may get either. Both are decided before any long multiplication.
pub fn Formula.expand(self, max_bits: Natural) -> Integer fails Problem {
  claim if @sign == 0 { succeeds and result.is_zero() }
  claim if succeeds { fits(result.magnitude, max_bits) }
  claim if fails why { answers.is_fair_to_formula(why, :bits(max_bits), :whole) }

  answers.whole(@sign, @magnitude, :bits(max_bits))
}

// Like `expand`, but fails with `too_many_digits` if the value is written with more than
// `max_digits` decimal digits. A minus sign isn't a digit, and zero has one.
pub fn Formula.expand_within_digits(self, max_digits: Natural) -> Integer fails Problem {
  claim if @sign == 0 and max_digits > 0 { succeeds and result.is_zero() }
  claim if succeeds { fits_in_digits(result.magnitude, max_digits) }
  claim if fails why { answers.is_fair_to_formula(why, :digits(max_digits), :whole) }

  answers.whole(@sign, @magnitude, :digits(max_digits))
}

// Multiplies the value out, whether or not it's whole. It fails with `too_large`, before any long
// multiplication, if the numerator or the denominator has more than `max_bits` bits.
pub fn Formula.expand_fraction(self, max_bits: Natural) -> Fraction fails Problem {
  claim if succeeds {
    fits(result.numerator.magnitude, max_bits) and fits(result.denominator, max_bits)
  }

  claim if fails why { answers.is_fair_to_formula(why, :bits(max_bits), :fraction) }

  answers.fraction(@sign, @magnitude, :bits(max_bits))
}

// Like `expand_fraction`, but fails with `too_many_digits` if the numerator or the denominator has
// more than `max_digits` decimal digits.
pub fn Formula.expand_fraction_within_digits(self, max_digits: Natural) -> Fraction fails Problem {
  claim if succeeds {
    fits_in_digits(result.numerator.magnitude, max_digits)
      and fits_in_digits(result.denominator, max_digits)
  }

  claim if fails why {
    answers.is_fair_to_formula(why, :digits(max_digits), :fraction)
  }

  answers.fraction(@sign, @magnitude, :digits(max_digits))
}

// A sum of formulas, whose value is `shared_factor * rest`. The shared factor is positive, and has
// each prime to the least exponent that it has in any term that isn't zero.
pub type Sum { pub readonly shared_factor: Formula, pub readonly rest: Integer }

// Adds formulas, which needn't be whole, without multiplying out the factor that they share. It's
// fastest when each term is close to the one before, as in a series. A few series that take turns,
// or are out of order, are sorted out first.
//
// `max_bits` limits the numbers that are added. Nobody can tell beforehand how far they'll cancel,
// so it fails with `too_large`, before any long multiplication, if `rest` would have more bits than
// that with every term made positive. It may also fail if that size is within a bit and two
// millionths of the limit.
pub fn sum(terms: [Formula], max_bits: Natural) -> Sum fails Problem {
  claim if succeeds {
    fits(result.rest.magnitude, max_bits) and result.shared_factor.sign == 1
  }

  claim if fails { adding.has_not_begun() }

  // All that the terms share is taken out, and no more. Terms that are far apart have to be
  // factored for that, which is only tested.
  claim if succeeds and (far_terms.add never called or expansion.is_factoring_right(max_bits)) {
    every prime: Int {
      if is_prime(prime) {
        is_least_exponent(result.shared_factor.exponent(prime), terms, prime)
      }
    }
  }

  nonzero = nonzero_terms(terms)
  if nonzero.is_empty() {
    return Sum { shared_factor: integer(1), rest: Integer.from_int(0) }
  }

  (magnitude, rest) = adding.add(nonzero, max_bits)
  answers.confirm_size(rest.magnitude, :bits(max_bits))
  Sum { shared_factor: Formula { sign: 1, magnitude }, rest }
}

// Returns the residue of the terms' total, as `Formula.residue` does. Only the total's own
// denominator counts, so 1/2 + 1/2 is 1 modulo 2.
//
// Let D be the part of the terms' least common denominator that's made of the modulus's primes. If
// `modulus * D` fits in an Int, the terms are added modulo that, and `max_bits` plays no part.
// Otherwise they're added by `sum` under that limit, and its failures are passed on.
pub fn residue_of_sum(terms: [Formula], modulus: Modulus, max_bits: Natural) -> Int fails Problem {
  // Any other failure is that of adding these terms under this limit.
  claim if fails and not fails :no_residue(_) { sum(terms, max_bits) failed _ }
  claim if fails :too_large(_) { sum(terms, max_bits) failed :too_large(_) }
  claim if fails :too_large(_) { adding.has_not_begun() }

  if modulus == 1 { return 0 }
  totals.residue(nonzero_terms(terms), Factored.new(modulus))
    else sum(terms, max_bits).residue(modulus)
}

// Multiplies the sum out, with the same limit and failures as `Formula.expand`. Canceling its
// denominator can also fail with `power_overflow`.
pub fn Sum.expand(self, max_bits: Natural) -> Integer fails Problem {
  claim if succeeds { fits(result.magnitude, max_bits) }
  claim if fails why { answers.is_fair_to_sum(why, :bits(max_bits), :whole) }

  answers.whole_of_sum(@shared_factor.magnitude, @rest, :bits(max_bits))
}

// Like `expand`, with the same limit as `Formula.expand_within_digits`.
//
// If the value is very near 10^max_digits, telling whether it fits takes long multiplications, of
// numbers that are about as long as `rest`.
pub fn Sum.expand_within_digits(self, max_digits: Natural) -> Integer fails Problem {
  claim if succeeds { fits_in_digits(result.magnitude, max_digits) }
  claim if fails why { answers.is_fair_to_sum(why, :digits(max_digits), :whole) }

  answers.whole_of_sum(@shared_factor.magnitude, @rest, :digits(max_digits))
}

// Multiplies the sum out, with the same limit as `Formula.expand_fraction`.
//
// If the shared factor is a fraction, both this and `expand` first cancel its denominator against
// `rest`, to learn the answer's size. That takes long divisions, of numbers that are no longer than
// about `rest`.
pub fn Sum.expand_fraction(self, max_bits: Natural) -> Fraction fails Problem {
  claim if succeeds {
    fits(result.numerator.magnitude, max_bits) and fits(result.denominator, max_bits)
  }

  claim if fails why { answers.is_fair_to_sum(why, :bits(max_bits), :fraction) }

  answers.fraction_of_sum(@shared_factor.magnitude, @rest, :bits(max_bits))
}

// Like `expand_fraction`, with the same limit as `Formula.expand_fraction_within_digits`.
pub fn Sum.expand_fraction_within_digits(self, max_digits: Natural) -> Fraction fails Problem {
  claim if succeeds {
    fits_in_digits(result.numerator.magnitude, max_digits)
      and fits_in_digits(result.denominator, max_digits)
  }

  claim if fails why { answers.is_fair_to_sum(why, :digits(max_digits), :fraction) }

  answers.fraction_of_sum(@shared_factor.magnitude, @rest, :digits(max_digits))
}

// Returns the sum's residue, as `Formula.residue` does. It has no limit, since nothing is
// multiplied out that's longer than `rest`.
pub fn Sum.residue(self, modulus: Modulus) -> Int fails Problem {
  claim if fails { fails :no_residue(_) }

  if @rest.is_zero() or modulus == 1 { return 0 }
  found = if @shared_factor.magnitude.with_spans(all => small.residue(all, u64(modulus)))
      is some(factor) {
    modular.times(factor, modular.of_nat(@rest.magnitude, u64(modulus)), u64(modulus))
  } else {
    congruences.of_multiple(@shared_factor.magnitude, @rest.magnitude, Factored.new(modulus))
  }

  congruences.signed(found, @rest.sign(), modulus)
}

// The calls end here. These two helpers aren't in src/, since they need a formula's private field.

fn zero() -> Formula { Formula { sign: 0, magnitude: Product.one() } }

fn nonzero_terms(terms: [Formula]) -> List<Term> {
  claim (result.size > 0) == any term in terms { term.sign != 0 }
  claim every prime: Int {
    is_least_exponent(steps.least_exponent(result, prime), terms, prime)
  }

  var nonzero = List<Term>()
  nonzero.reserve_exact(terms.size)
  for at, term in terms {
    invariant (nonzero.size > 0) == any each in terms[..at] { each.sign != 0 }
    invariant every prime: Int {
      is_least_exponent(steps.least_exponent(nonzero, prime), terms[..at], prime)
    }

    if term.sign != 0 {
      nonzero.push(Term { is_negative: term.sign < 0, magnitude: term.magnitude })
    }
  }

  nonzero
}

// The claims above are written in terms of these definitions, which are never compiled.

// Claims describe a formula by its sign and by each prime's exponent, which together fix its value.
// `factors_in(n, prime)` is the exponent in n, and `factors_up_to(n, prime)` is that in n!.
pub spec fn Formula.exponent(self, prime: Int) -> Int { @magnitude.exponent(prime) }

// The power that a number from 2 up is raised to, once the factorials are canceled.
pub spec fn Formula.power(self, n: Int) -> Int { @magnitude.power(n) }

pub spec fn Formula.has_no_negative_exponent(self) -> Bool {
  every prime: Int {
    if is_prime(prime) { @exponent(prime) >= 0 }
  }
}

// Its numbers are below 4,096, and there are few enough of them for tables.
pub spec fn Formula.is_small(self) -> Bool { @magnitude.is_small() }

spec fn sign_of_product(formulas: [Formula]) -> Int {
  last = formulas.last() else return 1
  sign_of_product(formulas[..formulas.size - 1]) * last.sign
}

// It's a prime that the denominator shares with the modulus.
pub spec fn Formula.is_blocked_by(self, prime: Int, modulus: Int) -> Bool {
  is_prime(prime) and modulus % prime == 0 and @exponent(prime) < 0
}

pub spec fn fits(n: Nat, max_bits: Int) -> Bool { big.bit_size(n.value()) <= max_bits }

pub spec fn fits_in_digits(n: Nat, max_digits: Int) -> Bool {
  max_digits >= 1 and n.value() < big.power(10, max_digits)
}

// It's the least exponent that the prime has in any term that isn't zero, or 0 if there's none.
pub spec fn is_least_exponent(least: Int, terms: [Formula], prime: Int) -> Bool {
  if every term in terms { term.sign == 0 } { return least == 0 }
  (every term in terms { term.sign == 0 or least <= term.exponent(prime) })
    and any term in terms { term.sign != 0 and least == term.exponent(prime) }
}
