import big { Nat }

fn residue(n: Nat, prime: u64) -> u64 {
  division = n.div_rem(Nat.from_u64(prime)) else panic("a prime isn't 0")
  division.remainder.to_u64() else panic("it's below the prime")
}

// No test could hold numbers that are long enough to give the largest item.
test "an item is recovered, from 0 up to the largest that a convolution can make" {
  largest = Nat.from_u64(u64.max_value()).pow(2).mul(Nat.from_u64(max_terms))
  item = each(Nat.zero(), Nat.from_u64(1), largest)

  // The residues are as far from 0 as they may be.
  multiple = each(-7.0, 0.0, 6.0)
  rows = prime_fields.primes.map(prime => [F64(residue(item, prime)) + multiple * F64(prime); 8])
  a = first(rows[0], 1.0)
  b = second(rows[1], 1.0, a)
  var carry = Carry.of(0), expected = Nat.zero()
  found = carry.limbs(to_words(a), to_words(b), to_words(third(rows[2], 1.0, a, b)))
  for lane in 0..8 { expected = expected.add(item.shl(64 * lane)) }
  carried = big.Integer.from_i128(carry.value()).magnitude
  expect Nat.from_limbs(found).add(carried.shl(512)) == expected
}

test "a limb's residue is its remainder" (limb: u64) {
  for at, field in prime_fields.fields {
    row = residues_at(field, [limb, ~limb], 0)
    for lane, expected in [limb, ~limb, 0] {
      found = row[lane].to_int() else panic("it's in range")
      expect F64(found) == row[lane] and row[lane].abs() <= 0.51 * field.prime
      expect (i128(found) - expected) % prime_fields.primes[at] == 0
    }
  }
}
