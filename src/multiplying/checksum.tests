import big { Nat }
import sim
import tasks

fn Checksum.least(self) -> u64 { @word % prime }

fn remainder_of(n: Nat) -> u64 {
  n.div_rem(Nat.from_u64(prime))?.remainder.to_u64() else panic("it's below the prime")
}

test "a checksum is the remainder" (words: List<u64>, bits: u8) {
  number = Nat.from_limbs(words)
  expect of_limbs(words).least() == remainder_of(number)
  expect of_limbs(words).shifted(bits).least() == remainder_of(number.shl(bits))
  expect of_limbs(words).negated().plus(of_limbs(words)).least() == 0

  var product = Nat.from_u64(1)
  for word in words { product = product.mul(Nat.from_u64(word)) }
  expect of_product(words).least() == remainder_of(product)
}

test "so it is for words that the cores share" {
  words = List.filled_by(2 * part_size + 7, at => u64.max_value() - 16 * u64(at))
  expect of_limbs(words).least() == remainder_of(Nat.from_limbs(words))

  var product: i128 = 1
  for word in words { product = product * word % prime }
  expect of_product(words).least() == product
}

test "one wrong bit is a panic" {
  limbs: List<u64> = [0, u64.max_value(), 12_345]
  confirm(of_limbs(limbs), of_limbs(limbs + [0]))

  bit = each(0..192)
  var wrong = copy limbs
  wrong[bit / 64] ^= u64(1) << (bit % 64)
  sim.allow_panics(1)
  expect tasks.isolated(() => confirm(of_limbs(wrong), of_limbs(limbs))) fails tasks.StopReport {
    ..,
  }
}
