// These are on both sides of each change of shape, and most are the highest powers that fit.
const prime_powers: List<(Int, Int)> = [
  (2, 1),
  (2, 2),
  (2, 11),
  (2, 62),
  (3, 1),
  (3, 39),
  (7, 22),
  (31, 2),
  (31, 12),
  (37, 1),
  (37, 12),
  (1021, 6),
  (1031, 1),
  (1031, 2),
]

fn blocks_for(prime: Int, exponent: Int) -> Blocks {
  Blocks.new(Shape.new(PrimePower { prime, exponent }))
}

// Returns `total` times n without its factors of the prime.
fn times_unit(total: u64, n: Int, shape: Shape) -> u64 {
  var unit = n
  while unit % shape.prime == 0 { unit /= shape.prime }
  u64(i128(total) * unit % shape.modulus)
}

test "factorials are those of direct multiplication" {
  for (prime, exponent) in prime_powers {
    blocks = blocks_for(prime, exponent)
    var expected: u64 = 1
    expect blocks.factorial(0) == 1
    for n in 1..5000 {
      expected = times_unit(expected, n, blocks.shape)
      expect blocks.factorial(n) == expected
    }
  }
}

type Large = Int where it >= 1
type Bits = Int where 0 <= it < 50

// At a multiple of many blocks, the two factorials are made from different doublings.
test "any factorial is n times the one before" (large: Large, bits: Bits) {
  for (prime, exponent) in prime_powers {
    blocks = blocks_for(prime, exponent)
    round = large.round_down(blocks.shape.size << bits)
    for n in [large, max(1, round), Int.max_value()] {
      expect blocks.factorial(n) == times_unit(blocks.factorial(n - 1), n, blocks.shape)
    }
  }
}

test "primes whose strides are longer than the least" {
  for (prime, exponent) in [(600_011, 3), (3_000_017, 1)] {
    blocks = blocks_for(prime, exponent)
    for n in [prime - 1, prime, 5 * prime + 12_345, 7 * blocks.shape.stride, prime * prime] {
      expect blocks.factorial(n) == times_unit(blocks.factorial(n - 1), n, blocks.shape)
    }

    // This is Wilson's theorem.
    expect blocks.factorial(prime - 1) % u64(prime) == u64(prime - 1)
  }
}
