// Formulas of hundreds or thousands of factors, which are made from one another and all kept. The
// model holds each one's sign and the exponent of each prime.

import big { Integer }
import parallel
import random
import ../factorials { Formula, integer, product, ratio, residue_of_sum, sum }
import ./plain { Value }
import ./samples { no_limit }

const largest = 700
const primes: List<Int> = plain.primes_between(0, largest)

data Kept { formula: Formula, sign: Int, exponents: List<Int> }

fn drawn_integer(edit rng: random.Rng) -> Kept {
  (n, sign) = (1 + rng.below(largest), 1 - 2 * rng.below(2))
  factors = plain.prime_factors(n)
  Kept {
    formula: integer(sign * n),
    sign,
    exponents: primes.map(prime => factors.count(factor => factor == prime)),
  }
}

// Multiplies or divides, in one of the ways to write that.
fn combined(edit rng: random.Rng, a: Kept, b: Kept) -> Kept {
  power = 1 - 2 * rng.below(2)
  Kept {
    formula: match rng.below(4) {
      0 => a.formula.over(b.formula.pow(-power))
      1 => b.formula.pow(power).times(a.formula)
      2 => b.formula.pow(power).over(a.formula.pow(-1))
      else => product([b.formula.pow(power), a.formula])
    },
    sign: a.sign * b.sign,
    exponents: List.filled_by(primes.size, at => a.exponents[at] + power * b.exponents[at]),
  }
}

fn drawn_chain(edit rng: random.Rng, length: Int) -> List<Kept> {
  var chain: List<Kept> = [drawn_integer(edit rng)]
  for at in 1..length {
    factor = drawn_integer(edit rng)
    chain.push(combined(edit rng, chain[at - 1], factor))
  }

  chain
}

fn side_of(exponents: [Int], sign: Int) -> Integer {
  var side = Integer.from_int(1)
  for at, prime in primes {
    for _ in 0..sign * exponents[at] { side = side.mul_int(prime) }
  }

  side
}

fn Kept.value(self) -> Value {
  Value { numerator: side_of(@exponents, 1).mul_int(@sign), denominator: side_of(@exponents, -1) }
}

fn Kept.check(self) {
  value = @value()
  fraction = @formula.expand_fraction(no_limit)
  expect fraction.numerator == value.numerator
  expect fraction.denominator == value.denominator.magnitude
  expect @formula.exponent_of(3) == @exponents[1]
  expect @formula.is_whole() == value.is_whole()
  expect value.has_residue(@formula.residue(1009), 1009)
}

test "a long formula that's kept is unchanged by all that's made from it" (seed: u64) {
  var rng = random.new(seed), kept = drawn_chain(edit rng, 1200)
  for _ in 0..12 {
    (latest, other) = (kept[kept.size - 1], kept[kept.size - 1 - rng.below(400)])
    kept.push(combined(edit rng, latest, other))
  }

  for at, each in kept {
    if at % 100 == 0 or at >= 1200 { each.check() }
  }
}

test "a product of many long formulas" {
  var rng = random.new(1)
  chain = drawn_chain(edit rng, 1000)[900..]
  for count in [2, 100] {
    total = product(chain[..count].map(each => each.formula))
    for at, prime in primes[..10] {
      expect total.exponent_of(prime) == chain[..count].sum(each => each.exponents[at])
    }
  }
}

test "a long formula can be squared until a power overflows, and no sooner" {
  var total = integer(1)
  for k in 1..=1000 { total = total.times(integer(2 * k + 1)) }
  expect total.pow(no_limit).exponent_of(1999) == no_limit
  for _ in 0..62 { total = total.times(total) }
  expect total.exponent_of(1999) == 1 << 62
  expect total.times(total) fails :power_overflow
}

test "several callers make formulas from the same long one at once" {
  var rng = random.new(2)
  start = drawn_chain(edit rng, 1000)[999]
  ends = parallel.filled_by(8, seed => {
    var own = random.new(seed), end = start
    for _ in 0..200 {
      factor = drawn_integer(edit own)
      end = combined(edit own, end, factor)
    }

    end
  })

  for each in ends + [start] { each.check() }
}

// Compares the sum and the residues of some terms with the model's.
fn check_total(terms: [Kept]) {
  least = List.filled_by(primes.size, at => terms.map(term => term.exponents[at]).min() else 0)
  var rest = Integer.from_int(0)
  for term in terms {
    left = List.filled_by(primes.size, at => term.exponents[at] - least[at])
    rest = rest.add(side_of(left, 1).mul_int(term.sign))
  }

  formulas = terms.map(term => term.formula)
  found = sum(formulas, no_limit)
  expect found.rest == rest
  shared_factor = Kept { formula: found.shared_factor, sign: 1, exponents: least }
  shared_factor.check()

  value = shared_factor.value().times(Value { numerator: rest, denominator: Integer.from_int(1) })
  for modulus in [1009, 691, 677 * 683, 30] {
    if value.shared_prime(modulus) is some(prime) {
      expect residue_of_sum(formulas, modulus, no_limit) fails :no_residue(prime)
    } else {
      expect value.has_residue(residue_of_sum(formulas, modulus, no_limit), modulus)
    }
  }
}

test "long terms have the same sum, shared factor and residues in any order" (seed: u64) {
  var rng = random.new(seed)
  length = 500 + rng.below(700)
  var terms = copy drawn_chain(edit rng, length).last_items(100)
  check_total(terms)
  check_total(terms.reversed())
  rng.shuffle(edit terms)
  check_total(terms)
}

test "so they do if they share a factorial, which a residue may look up" {
  var rng = random.new(each(0..8))
  value = plain.factorial(100)
  exponents = primes.map(prime => value.exponent_of(prime))
  var terms: List<Kept> = [Kept { formula: factorials.factorial(100), sign: 1, exponents }]
  for at in 0..900 {
    factor = drawn_integer(edit rng)
    terms.push(combined(edit rng, terms[at], factor))
  }

  check_total(terms.last_items(each(1, 100)))
}

// Returns 1 * 3 * 5 * … * 1999, made one integer at a time so that it has bundles.
fn odd_product() -> Formula {
  var total = integer(1)
  for k in 0..1000 { total = total.times(integer(2 * k + 1)) }
  total
}

test "a list's residue counts the power that a long term is raised to" {
  inverse = odd_product().pow(-1)
  expect residue_of_sum([inverse, integer(1)], 1009, 0) fails :no_residue(1009)
  expect residue_of_sum([inverse.times(integer(1009)), integer(1)], 1009, 0) == 58
}

test "a long formula's digits and trailing zeros" {
  total = odd_product()
  expect total.expand_within_digits(2867).magnitude.bit_length() == 9524
  expect total.expand_within_digits(2866) fails :too_many_digits(2866)
  expect total.trailing_zeros(15) == 250
}

test "a long formula cancels against the same value in factorials" {
  one = odd_product().over(ratio([2000], [1000]).over(integer(2).pow(1000)))
  expect one.expand(1).to_int() == 1 and one.expand_within_digits(1).to_int() == 1
  expect one.prime_powers().is_empty()
}
