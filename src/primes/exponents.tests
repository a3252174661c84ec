import ../formulas/runs { Factorial }

type End = Int where 0 <= it <= 3000
type PieceSize = Int where 20 <= it <= 3000
data Term { n: End, power: i8 }

fn by_legendre(product: [Run]) -> List<PrimePower> {
  sieve.primes_up_to(3000)
    .map(prime => PrimePower { prime, exponent: runs.exponent_in(product, prime) })
    .filter(power => power.exponent != 0)
}

fn followed(plan: Plan, product: [Run]) -> List<PrimePower> {
  var found = List<PrimePower>()
  follow(plan, product, (take batch) => batch.list(), (take batch) => found.append(batch))
  found
}

test "every plan gives the same powers" (
  terms: List<Term>,
  choices: u64,
  preview: End,
  piece_size: PieceSize,
) {
  product = runs.of_factorials(terms.map(term => Factorial { n: term.n, power: term.power }))
  var plan = Plan { sieved: [], windowed: [], preview }
  for at, run in product {
    if (choices >> (at % 64)) & 1 == 1 { plan.sieved.push(run) } else { plan.windowed.push(run) }
  }

  expect followed(plan, product) == by_legendre(product)

  var from_pieces = followed(Plan { ..plan, piece_size }, product)
  powers.put_in_order(edit from_pieces)
  expect from_pieces == by_legendre(product)
}

test "windows agree with the sieve on a run that needs several" {
  run = Run { after: 1_900_000, last: 2_040_000, power: -2 }
  var found = List<PrimePower>()
  sieve_range(
    0,
    run.last,
    [run],
    Factors.empty(),
    (take batch) => batch.list(),
    (take batch) => found.append(batch),
  )
  factors = windows.factor([run])
  expect factors.between(0, run.last) == found

  bounds = factors.bounds_from(1000)
  batches = List.filled_by(bounds.size - 1, at => factors.between(bounds[at], bounds[at + 1]))
  expect batches.size > 2 and batches.flatten() == powers.between(found, 1000, run.last)
}

type Large = Int where 0 <= it <= 600_000
data LargeTerm { n: Large, power: i8 }
type LargeTerms = List<LargeTerm> where it.size <= 4

test "stretches have the exponents of Legendre's formula" (terms: LargeTerms, after: Large) {
  product = runs.of_factorials(terms.map(term => Factorial { n: term.n, power: term.power }))
  (last, sieving_primes) = (after + 8000, sieve.primes_up_to(800))
  expected = sieve.primes_between(after, last, sieving_primes)
    .map(prime => PrimePower { prime, exponent: runs.exponent_in(product, prime) })
    .filter(power => power.exponent != 0)

  batch = Batch.new(after, last, runs.as_factorials(product), sieving_primes)
  expect batch.has_negative_exponent() == expected.any(power => power.exponent < 0)
  expect batch.list() == expected
}

data Found {}

test "a search that a small prime ends doesn't factor a billion large numbers" {
  run = Run { after: 1 << 60, last: (1 << 60) + 1_000_000_000, power: 1 }
  expect each_batch(
    [run],
    (take batch) => batch.list().size,
    (take size) => if size > 0 { fail Found {} },
  ) fails Found {}
}
