// Adds a series by working out each term from the one before, which suits terms of a few words.
//
// A term's odd part is kept modulo a power of 2 that the total fits in. Dividing by an odd word is
// then multiplying by its inverse, and the term's factors of 2 are only counted.

part proofs/walk

import big { Integer, is_congruent, limbs_value }
import ../multiplying/limbs { place }
import ../primes/words
import ../valuation
import ./steps { Move }

// Up to this many limbs, walking is faster than a tree.
pub const most_limbs = 64

// The moves start from `odd_part * 2^twos`, and reach only whole terms, whose magnitudes add up to
// a number of at most `size` limbs.
pub simd fn total(moves: [Move], odd_part: [u64], twos: Int, size: Int) -> Integer {
  require 1 <= size <= most_limbs

  // The product of the `down`s is odd, so this fixes the result modulo the limbs' power of 2.
  claim if every move in moves { move.down % 2 == 1 } {
    is_congruent(
      result.value() * downs_of(moves),
      limbs_value(odd_part) * total_of(moves, twos),
      place(size),
    )
  }

  spec (are_odd, first) = (every move in moves { move.down % 2 == 1 }, limbs_value(odd_part))

  // This holds the positive terms' total, then the negative ones', and then the current term.
  var space = List<u64>.filled(3 * size, 0), shift = twos
  kept = min(size, odd_part.size)
  space[2 * size..2 * size + kept].copy_from(odd_part[..kept])
  proof low_limbs_are_kept(odd_part, space[2 * size..], kept)
  space.edit_split(2 * size, (edit totals, edit term) => {
    for at, move in moves {
      invariant shift == twos + twos_of(moves[..at])
      invariant if are_odd {
        has_walked(
          limbs_value(totals[..size]) - limbs_value(totals[size..]),
          limbs_value(term),
          first,
          moves[..at],
          twos,
          place(size),
        )
      }

      spec (total_before, term_before) =
        (limbs_value(totals[..size]) - limbs_value(totals[size..]), limbs_value(term))
      apply(edit term, move.up, move.down)
      shift += move.twos
      spec before = totals
      if move.sign > 0 {
        add_shifted(edit totals[..size], term, shift)
        prove totals[size..] == before[size..]
      } else if move.sign < 0 {
        add_shifted(edit totals[size..], term, shift)
        prove totals[..size] == before[..size]
        proof difference_is_negated(
          limbs_value(totals[size..]),
          limbs_value(before[size..]) + limbs_value(term) * big.power(2, shift),
          limbs_value(before[..size]),
          place(size),
        )
      }

      proof if are_odd {
        move_is_walked(
          total_before,
          term_before,
          limbs_value(totals[..size]) - limbs_value(totals[size..]),
          limbs_value(term),
          first,
          moves[..at + 1],
          twos,
          place(size),
        )
      }
    }
  })

  spec difference = limbs_value(space[..size]) - limbs_value(space[size..2 * size])
  prove if are_odd {
    is_congruent(difference * downs_of(moves), first * total_of(moves, twos), place(size))
  }

  proof big.value_upper_bound(space[size..2 * size])
  is_negative = space.edit_split(size, (edit positive, edit rest) => {
    limbs.subtract(edit positive, rest[..size]) != 0
  })

  space.truncate(size)
  if is_negative { limbs.negate(edit space) }
  prove difference == if is_negative { -limbs_value(space) } else { limbs_value(space) }
  Integer.from_sign_and_magnitude(is_negative, limbs.trimmed(space))
}

// Adds `term * 2^bits`, modulo the power of 2 that the limbs hold.
inline fn add_shifted(edit total: [u64], term: [u64], bits: Int) {
  require term.size == total.size
  claim is_congruent(
    limbs_value(total),
    limbs_value(old total) + limbs_value(term) * big.power(2, bits),
    place(total.size),
  )

  skipped = bits >> 6
  _carry =
    limbs.add_scaled(edit total[skipped..], term[..total.size - skipped], u64(1) << (bits & 63))
  proof high_limbs_are_lost(old total, total, term, bits, _carry)
}

// Multiplies by `up / down`, modulo the power of 2 that the limbs hold.
inline fn apply(edit term: [u64], up: u64, down: u64) {
  claim if down % 2 == 1 {
    is_congruent(limbs_value(term) * down, limbs_value(old term) * up, place(term.size))
  }

  inverse = words.inverse(down)
  var carry: u64 = 0, borrow: u64 = 0
  for at, edit limb in term {
    invariant term[at..] == (old term)[at..]
    invariant if down % 2 == 1 {
      limbs_value(term[..at]) * down + (carry - borrow) * place(at)
        == limbs_value((old term)[..at]) * up
    }

    spec before = term
    (low, high) = limbs.wide_product(limb, up, carry)
    limb = (low -% borrow) *% inverse
    proof if down % 2 == 1 { limb_is_divided(low, borrow, down, inverse) }
    proof limbs.prefix_grows(old term, at)
    proof limbs.limb_is_set(before, at, limb)
    proof if down % 2 == 1 {
      spec lost = carry - borrow - (high - (limb.mul_high(down) +% u64(low < borrow))) * (1 << 64)
      big.multiply_both_sides(place(at), limb * down, (old term)[at] * up + lost)
    }

    (carry, borrow) = (high, limb.mul_high(down) +% u64(low < borrow))
  }

  proof if down % 2 == 1 {
    valuation.multiple_is_divided(
      borrow - carry,
      place(term.size),
      limbs_value(term) * down - limbs_value(old term) * up,
    )
  }
}

// The claims above are written in terms of these definitions, which are never compiled. The moves
// multiply a term by `ups_of / downs_of * 2^twos_of`.

spec fn ups_of(moves: [Move]) -> Int {
  last = moves.last() else return 1
  ups_of(moves[..moves.size - 1]) * last.up
}

spec fn downs_of(moves: [Move]) -> Int {
  last = moves.last() else return 1
  downs_of(moves[..moves.size - 1]) * last.down
}

spec fn twos_of(moves: [Move]) -> Int { moves.sum(move => move.twos) }

// The terms that the moves reach from 2^twos add up to this, over `downs_of`.
spec fn total_of(moves: [Move], twos: Int) -> Int {
  last = moves.last() else return 0
  total_of(moves[..moves.size - 1], twos) * last.down
    + Int(last.sign).sign() * ups_of(moves) * big.power(2, twos + twos_of(moves))
}
