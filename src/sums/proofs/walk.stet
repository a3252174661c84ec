// Lemmas for walk.stet.

part of walk

spec fn has_walked(
  total: Int,
  term: Int,
  first: Int,
  moves: [Move],
  twos: Int,
  modulus: Int,
) -> Bool {
  is_congruent(term * downs_of(moves), first * ups_of(moves), modulus)
    and is_congruent(total * downs_of(moves), first * total_of(moves, twos), modulus)
}

proof fn low_limbs_are_kept(number: [u64], low: [u64], kept: Int) {
  require kept == min(number.size, low.size), low[..kept] == number[..kept]
  require every at in kept..low.size { low[at] == 0 }
  claim is_congruent(limbs_value(low), limbs_value(number), place(low.size))

  limbs.value_is_cut(number, kept)
  limbs.value_is_cut(low, kept)
  big.value_of_zeros(low[kept..])
}

proof fn limb_is_divided(low: u64, borrow: u64, down: u64, inverse: u64) {
  require down * inverse % (1 << 64) == 1

  spec limb = (low -% borrow) *% inverse
  claim limb * down == low - borrow + (limb.mul_high(down) +% u64(low < borrow)) * (1 << 64)

  big.congruent_products(low -% borrow, low -% borrow, down * inverse, 1, 1 << 64)
}

proof fn high_limbs_are_lost(was: [u64], now: [u64], term: [u64], bits: Int, carry: Int) {
  spec (skipped, kept) = (bits / 64, now.size - bits / 64)

  require bits >= 0,
    kept >= 0,
    was.size == now.size,
    term.size == now.size,
    now[..skipped] == was[..skipped]
  require limbs_value(now[skipped..]) + carry * place(kept)
    == limbs_value(was[skipped..]) + limbs_value(term[..kept]) * (1 << (bits % 64))

  claim is_congruent(
    limbs_value(now),
    limbs_value(was) + limbs_value(term) * big.power(2, bits),
    place(now.size),
  )

  limbs.value_is_cut(was, skipped)
  limbs.value_is_cut(now, skipped)
  limbs.value_is_cut(term, kept)
  limbs.places_multiply(skipped, kept)
  big.limb_place_value(skipped)
  big.exponents_add(2, 64 * skipped, bits % 64)
  big.power_of_two_is_shift(bits % 64)
  word = big.power(2, bits % 64)
  valuation.multiple_is_divided(
    -carry - limbs_value(term[kept..]) * word,
    place(now.size),
    limbs_value(now) - limbs_value(was) - limbs_value(term) * big.power(2, bits),
  )
}

proof fn difference_is_negated(a: Int, b: Int, from: Int, modulus: Int) {
  require is_congruent(a, b, modulus)
  claim is_congruent(from - a, from - b, modulus)
}

proof fn move_is_walked(
  total: Int,
  term: Int,
  next_total: Int,
  next_term: Int,
  first: Int,
  moves: [Move],
  twos: Int,
  modulus: Int,
) {
  require moves.size > 0

  spec (earlier, move) = (moves[..moves.size - 1], moves[moves.size - 1])
  spec scale = Int(move.sign).sign() * big.power(2, twos + twos_of(moves))

  require has_walked(total, term, first, earlier, twos, modulus)
  require is_congruent(next_term * move.down, term * move.up, modulus)
  require is_congruent(next_total, total + next_term * scale, modulus)

  claim has_walked(next_total, next_term, first, moves, twos, modulus)

  // Each congruence's two sides are this many moduli apart.
  a = (term * downs_of(earlier) - first * ups_of(earlier)) / modulus
  b = (total * downs_of(earlier) - first * total_of(earlier, twos)) / modulus
  c = (next_term * move.down - term * move.up) / modulus
  d = (next_total - total - next_term * scale) / modulus
  e = c * downs_of(earlier) + a * move.up
  big.multiply_both_sides(move.up, term * downs_of(earlier) - first * ups_of(earlier), a * modulus)
  valuation.multiple_is_divided(e, modulus, next_term * downs_of(moves) - first * ups_of(moves))
  big.multiply_both_sides(
    move.down,
    total * downs_of(earlier) - first * total_of(earlier, twos),
    b * modulus,
  )
  big.multiply_both_sides(downs_of(moves), next_total - total - next_term * scale, d * modulus)
  valuation.multiple_is_divided(
    d * downs_of(moves) + b * move.down + e * scale,
    modulus,
    next_total * downs_of(moves) - first * total_of(moves, twos),
  )
}
