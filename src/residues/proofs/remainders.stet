// Lemmas for remainders.stet.

part of remainders

spec fn are_laid_out(flat: [u64], totals: [[u64; 8]; lane_count / 8]) -> Bool {
  flat.size == lane_count and every at in 0..lane_count { flat[at] == totals[at / 8][at % 8] }
}

proof fn inverse_is_negated(odd: u64, inverse: u64) {
  require odd * inverse % (1 << 64) == 1
  claim is_negated_inverse((0 -% inverse) & half_mask, odd)
}

proof fn low_half_is_cleared(low: Int, multiple: Int, odd: u64, negated_inverse: u64) {
  require low >= 0,
    is_negated_inverse(negated_inverse, odd),
    multiple == low * negated_inverse % (1 << 32)
  claim (multiple * (odd % (1 << 32)) + low) % (1 << 32) == 0
}

proof fn one_lane_changes(lanes: [u64], at: Int, word: u64) {
  require 0 <= at < lanes.size
  claim product_of_words(lanes.with_item_at(at, word))
    == product_of_words(lanes.with_item_at(at, 1)) * word

  front = lanes[..lanes.size - 1]
  if at == front.size {} else { one_lane_changes(front, at, word) }
}

proof fn lane_is_multiplied(
  was: [u64],
  now: [u64],
  primes: [Int],
  done: Int,
  at: Int,
  word: u64,
  halves: Int,
  odd: u64,
) {
  require 0 <= done < primes.size, 0 <= at < now.size, halves == 1 or halves == 2
  require is_multiplied(was, now, primes[..done], halves, odd)
  require word < odd,
    is_congruent(word * if halves == 1 { 1 << 32 } else { 1 << 64 }, now[at] * primes[done], odd)
  claim is_multiplied(was, now.with_item_at(at, word), primes[..done + 1], halves, odd)

  one_lane_changes(now, at, word)
  one_lane_changes(now, at, now[at])
  big.exponents_add(1 << 32, halves * done, halves)
  unit = if halves == 1 { 1 << 32 } else { 1 << 64 }
  others = product_of_words(now.with_item_at(at, 1)) * big.power(1 << 32, halves * done)
  before = product_of_words(was) * product_of(primes[..done])
  big.congruence_is_transitive(
    others * (word * unit),
    others * (now[at] * primes[done]),
    before * primes[done],
    odd,
  )
}

proof fn lanes_are_shifted(was: Pending, now: Pending, product: Int) {
  spec added = big.power(1 << 32, now.shifts - was.shifts)

  require 0 <= was.shifts <= now.shifts, now.single == was.single
  require is_congruent(
    product_of_words(now.lanes) * added,
    product_of_words(was.lanes) * product,
    now.odd,
  )

  claim is_congruent(now.value(), was.value() * product, now.odd)

  big.exponents_add(1 << 32, was.shifts, now.shifts - was.shifts)
}
