// Finds the exponent of every prime in a product of runs.

import parallel
import ./runs { Factorial, Run }
import ./sieve

pub data PrimePower { prime: Int, exponent: i128 }

// The most segments that are sieved before their results are handed on.
const max_segments_per_round = 64

// Returns every prime whose exponent isn't 0, in rising order.
pub fn list(product: [Run]) -> List<PrimePower> {
  var powers = List<PrimePower>()
  each_batch(product, batch => copy batch, (take batch) => powers.append(batch))
  powers
}

// Goes through what `list` returns a batch at a time, without holding it all. `digest` runs on all
// cores, and `add` gets its results in order. Either can end the search by failing.
pub fn each_batch<T: Owned, E>(
  product: [Run],
  digest: pure fn([PrimePower]) -> T fails E,
  add: fn(take T) fails E,
) fails E {
  last = product.last()?.last else 0
  factorials = runs.as_factorials(product)

  // The rounds start small, since most searches that end early do so among the first primes.
  var done = 0, segments = 1
  while done < last {
    start = done
    end = start + min(segments * sieve.segment_size, last - start)
    sieving_primes = sieve.primes_up_to(end.isqrt())
    digests = parallel.filled_by((end - start).ceil_div(sieve.segment_size), segment => {
      after = start + segment * sieve.segment_size
      primes =
        sieve.primes_between(after, after + min(sieve.segment_size, end - after), sieving_primes)
      digest(powers_of(primes, factorials))
    })

    for each in take digests { add(each) }
    (done, segments) = (end, min(2 * segments, max_segments_per_round))
  }
}

fn powers_of(primes: [Int], factorials: [Factorial]) -> List<PrimePower> {
  var powers = primes.map(prime => PrimePower { prime, exponent: 0 })
  for factorial in factorials { add_factorial(edit powers, factorial) }
  powers.retain(power => power.exponent != 0)
  powers
}

fn add_factorial(edit powers: [PrimePower], factorial: Factorial) {
  n = factorial.n
  root = n.isqrt()
  small_end = powers.partition_point(power => power.prime <= root)
  for edit power in powers[..small_end] {
    power.exponent += factorial.power * runs.exponent_in_factorial(n, power.prime)
  }

  // Above the square root, the exponent in n! is just n / p, which long stretches of primes share.
  var at = small_end
  while at < powers.size and powers[at].prime <= n {
    multiples = n / powers[at].prime
    stretch_last = n / multiples
    exponent = factorial.power * multiples
    while at < powers.size and powers[at].prime <= stretch_last {
      powers[at].exponent += exponent
      at += 1
    }
  }
}
