// Adds a series by working out each term from the one before, which suits terms of a few words.
//
// A term's odd part is kept modulo a power of 2 that the total fits in. Dividing by an odd word is
// then multiplying by its inverse, and the term's factors of 2 are only counted.

import big { Integer }
import ./limbs
import ./steps { Move }
import ./words

// Up to this many limbs, walking is faster than a tree.
pub const most_limbs = 64

// The moves start from `odd_part * 2^twos`, and reach only whole terms, whose magnitudes add up to
// a number of at most `size` limbs.
pub simd fn total(moves: [Move], odd_part: [u64], twos: Int, size: Int) -> Integer {
  require 1 <= size <= most_limbs

  // This holds the positive terms' total, then the negative ones', and then the current term.
  var space = List<u64>.filled(3 * size, 0), shift = twos
  kept = min(size, odd_part.size)
  space[2 * size..2 * size + kept].copy_from(odd_part[..kept])
  space.edit_split(2 * size, (edit totals, edit term) => {
    for move in moves {
      apply(edit term, move.up, move.down)
      shift += move.twos
      if move.sign == 0 { continue }
      (start, skipped) = (if move.sign < 0 { size } else { 0 }, shift >> 6)
      edit total = totals[start + skipped..start + size]
      _ = limbs.add_scaled(edit total, term[..total.size], u64(1) << (shift & 63))
    }
  })

  is_negative = space.edit_split(size, (edit positive, edit rest) => {
    limbs.subtract(edit positive, rest[..size]) != 0
  })

  space.truncate(size)
  if is_negative { limbs.negate(edit space) }
  Integer.from_sign_and_magnitude(is_negative, limbs.trimmed(space))
}

// Multiplies by `up / down`, modulo the power of 2 that the limbs hold.
inline fn apply(edit term: [u64], up: u64, down: u64) {
  inverse = words.inverse(down)
  var carry: u64 = 0, borrow: u64 = 0
  for edit limb in term {
    (low, high) = limbs.wide_product(limb, up, carry)
    limb = (low -% borrow) *% inverse
    (carry, borrow) = (high, limb.mul_high(down) +% u64(low < borrow))
  }
}
