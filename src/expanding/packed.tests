import ../primes/sieve

type Exponents = List<i8> where it.size <= 40

test "both sides expand to their powers, however they're batched" (exponents: Exponents, cut: u8) {
  primes = sieve.primes_up_to(200)
  all = List.filled_by(exponents.size, at => PrimePower {
    prime: primes[at],
    exponent: exponents[at],
  })

  var above = Nat.from_u64(1), below = Nat.from_u64(1)
  for at, exponent in exponents {
    power = Nat.from_u64(u64(primes[at])).pow(Int(exponent).abs())
    if exponent > 0 { above = above.mul(power) } else { below = below.mul(power) }
  }

  middle = Int(cut) % (all.size + 1)
  var numerator = numerator_of(all[middle..])
  numerator.absorb(numerator_of(all[..middle]))
  expect numerator.expand() == above
  expect denominator_of(all).expand() == below
}
