// Series that are too long to add directly, and that the package cuts into parts. The model follows
// each term's remainder and exponents, a number at a time.

import big { Integer }
import random
import ../factorials { Formula, integer, ratio, sum }
import ./plain
import ./samples { no_limit }

// This is a prime, which divides none of the series' numbers.
const modulus = 1_000_000_000_000_000_003

fn times(a: Int, b: Int) -> Int { Int((i128(a) * b % modulus + modulus) % modulus) }

// A number modulo the prime, as a fraction.
data Residue { above: Int = 1, below: Int = 1 }

fn Residue.multiply(edit self, n: Int, power: Int) {
  edit side = if power > 0 { @above } else { @below }
  var square = n, left = power.abs()
  while left > 0 {
    if left % 2 == 1 { side = times(side, square) }
    (square, left) = (times(square, square), left / 2)
  }
}

// In term k, this is ((start + k * stride)! / start!)^power.
data Part { start: Int, stride: Int, power: Int }

// `total` has the same denominator as `term`.
type Model {
  term: Residue = Residue {},
  total: Int = 0,
  exponents: Map<Int, Int> = Map(),
  least_exponents: Map<Int, Int> = Map(),
}

fn Model.step(edit self, parts: [Part], k: Int) {
  var ratio = Residue {}, changed = List<Int>()
  for part in parts {
    (from, to) = (part.start + (k - 1) * part.stride, part.start + k * part.stride)
    power = part.power * part.stride.sign()
    for n in min(from, to) + 1..=max(from, to) {
      ratio.multiply(n, power)
      for prime in plain.prime_factors(n) {
        @exponents.get_or_insert(prime, 0) += power
        changed.push(prime)
      }
    }
  }

  @term = Residue { above: times(@term.above, ratio.above), below: times(@term.below, ratio.below) }
  @total = times(@total, ratio.below)
  for prime in changed {
    edit least = @least_exponents.get_or_insert(prime, 0)
    least = min(least, @exponents.get(prime) else 0)
  }
}

// Returns the rest, once it and the shared factor have been compared with the model's.
fn checked_rest(parts: [Part], signs: [Int], max_bits: Int) -> Integer {
  var model = Model {}
  for k, sign in signs {
    if k > 0 { model.step(parts, k) }
    model.total = (model.total + times(model.term.above, sign)) % modulus
  }

  found = sum(terms_of(parts, signs), max_bits)
  var shared_factor = Residue {}, exponents = Map<Int, Int>()
  for power in found.shared_factor.prime_powers() {
    shared_factor.multiply(power.prime, Int(power.exponent))
    exponents[power.prime] = Int(power.exponent)
  }

  model.least_exponents.retain((_, exponent) => exponent != 0)
  expect exponents == model.least_exponents
  expect times(times(shared_factor.above, plain.remainder(found.rest, modulus)), model.term.below)
    == times(model.total, shared_factor.below)
  found.rest
}

fn terms_of(parts: [Part], signs: [Int]) -> List<Formula> {
  List.filled_by(signs.size, k => {
    var term = integer(signs[k])
    for part in parts {
      term = term.times(ratio([part.start + k * part.stride], [part.start]).pow(part.power))
    }

    term
  })
}

// Each part stays above `least_start`, and may turn the terms around anywhere.
fn check_series(seed: u64, length: Int, least_start: Int) {
  var rng = random.new(seed)
  parts = List.filled_by(1 + rng.below(3), _ => {
    stride = [-2, -1, 1, 2][rng.below(4)]
    start = least_start + rng.below(length) + max(0, -stride) * length
    Part { start, stride, power: [-2, -1, 1, 2][rng.below(4)] }
  })

  bits = checked_rest(parts, List.filled(length, 1), no_limit).magnitude.bit_length()
  signs = List.filled_by(length, _ => 1 - 2 * rng.below(2))
  _ = checked_rest(parts, signs, bits + 1 + bits / 500_000)
  expect sum(terms_of(parts, signs), bits - 1) fails :too_large(_)
}

// Parts have 2,048 terms, so the last of these may have only one.
type Long = Int where 2047 <= it <= 4200
type Middling = Int where 25 <= it <= 400

test "a series whose steps are followed in several parts" (seed: u64, length: Long) {
  check_series(seed, length, 0)
}

test "a series that's walked through or split, by the size of its rest" (
  seed: u64,
  length: Middling,
) {
  check_series(seed, length, 0)
}

test "a series whose numbers are too large for a table, which is added by halves" (
  seed: u64,
  length: Middling,
) {
  check_series(seed, length, 200_000)
}

test "a series in the most parts, whose least term is in the middle" {
  n = 17_000
  parts = [Part { start: 0, stride: 1, power: 1 }, Part { start: n, stride: -1, power: 1 }]
  _ = checked_rest(parts, List.filled_by(n + 1, k => 1 - 2 * (k / 3 % 2)), no_limit)
}

test "a series whose table has only the numbers that its steps need" {
  for seed in 0..8 { check_series(u64(seed), 3000 + 200 * seed, 600_000) }
}
