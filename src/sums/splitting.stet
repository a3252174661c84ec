// Adds a series of long terms by binary splitting, without working out any term but the first.
//
// As in walk.stet, everything is modulo a power of 2 that the total fits in, and factors of 2 are
// only counted. So however many moves there are, no number that's kept is longer than the total.

import big { Integer }
import parallel
import ../multiplying/checksum { Checksum }
import ../multiplying/fourier { Multiplier }
import ../multiplying/limbs
import ../multiplying/multiply
import ../primes/words
import ./steps { Move }

// Moves that are multiplied in one at a time, and the exponent of 2 in the term before them.
type Leaf { moves: [Move], twos: Int }

// A leaf's moves have up to this many bits, so that its total and a sign fit in 32 limbs.
const leaf_limbs = 32
const spare_bits = 12
const leaf_bits = 64 * leaf_limbs - spare_bits

// Some moves multiply the odd part of a term by `up / down`. The terms that they reach add up to
// that odd part times `total * 2^twos / down`.
type Branch { up: List<u64>, down: List<u64>, total: List<u64>, is_negative: Bool, twos: Int }

// This takes the same as `walk.total`, with the moves in several parts.
pub fn total(parts: [[Move]], odd_part: [u64], twos: Int, size: Int) -> Integer {
  claim checksum.confirm called

  // One more limb holds the sign.
  width = size + 1
  whole = task_of(leaves_of(parts, twos), width, false)
  (scaled, inverse) = parallel.both_complete(
    () => low_product(whole.total, odd_part, width),
    () => inverse_of(whole.down, width),
  )

  var sum = shifted(low_product(scaled, inverse, width), whole.twos, width)
  is_wrapped = sum[width - 1] >> 63 == 1
  if is_wrapped { limbs.negate(edit sum) }
  found = Integer.from_sign_and_magnitude(is_wrapped != whole.is_negative, limbs.trimmed(sum))
  confirm(found, parts, checksum.of_limbs(odd_part).shifted(twos))
  found
}

// Some moves multiply a term by `up / down`, and reach terms that add up to it times
// `total / down`.
data Checksums { up: Checksum, down: Checksum, total: Checksum }

// Checks a total against the moves from its first term. That would also catch one that didn't fit.
fn confirm(found: Integer, parts: [[Move]], first: Checksum) {
  var term = first, expected = Checksum.of(0), down = Checksum.of(1)
  for part in parallel.map(parts, checksums_of) {
    expected = expected.times(part.down).plus(term.times(part.total))
    (term, down) = (term.times(part.up), down.times(part.down))
  }

  magnitude = checksum.of_limbs(found.magnitude.limbs).times(down)
  checksum.confirm(if found.negative { magnitude.negated() } else { magnitude }, expected)
}

fn checksums_of(moves: [Move]) -> Checksums {
  var up = Checksum.of(1), down = Checksum.of(1), sum = Checksum.of(0)
  for move in moves {
    (up_word, down_word, _) = words_of(move)
    (up, down, sum) = (up.scaled(up_word), down.scaled(down_word), sum.scaled(down_word))
    if move.sign != 0 {
      sum = sum.plus(if move.sign < 0 { up.negated() } else { up })
    }
  }

  Checksums { up, down, total: sum }
}

// Returns a move's two words, with its factors of 2 put back, and the bits of the larger.
inline fn words_of(move: Move) -> (u64, u64, Int) {
  (up, down) = (move.up << max(move.twos, 0), move.down << max(-move.twos, 0))
  (up, down, (up | down).bit_width())
}

fn leaves_of(parts: [[Move]], first_twos: Int) -> List<Leaf> {
  var leaves = List<Leaf>(), twos = first_twos
  for moves in parts {
    var start = 0, start_twos = twos, filled = 0
    for at, move in moves {
      (_, _, bits) = words_of(move)
      if filled + bits > leaf_bits {
        leaves.push(Leaf { moves: moves[start..at], twos: start_twos })
        (start, start_twos, filled) = (at, twos, 0)
      }

      (twos, filled) = (twos + move.twos, filled + bits)
    }

    leaves.push(Leaf { moves: moves[start..], twos: start_twos })
  }

  leaves
}

// From this many leaves on, a branch's parts are worth a core each.
const least_shared_leaves = 512

fn task_of(leaves: [Leaf], width: Int, needs_up: Bool) -> Branch {
  var multiplier = Multiplier.new()
  branch_of(leaves, width, needs_up, edit multiplier)
}

// allow(may-not-terminate): each call has fewer leaves.
fn branch_of(leaves: [Leaf], width: Int, needs_up: Bool, edit multiplier: Multiplier) -> Branch {
  if leaves.size == 1 { return branch_of_leaf(leaves[0]) }

  // A power of 2 of the leaves nearly fills its transforms.
  middle = 1 << (u64(2 * leaves.size / 3).bit_width() - 1)
  (low, high) = if leaves.size < least_shared_leaves {
    (
      branch_of(leaves[..middle], width, true, edit multiplier),
      branch_of(leaves[middle..], width, needs_up, edit multiplier),
    )
  } else {
    parallel.both_complete(
      () => branch_of(leaves[..middle], width, true, edit multiplier),
      () => task_of(leaves[middle..], width, needs_up),
    )
  }

  join(low, high, width, needs_up, edit multiplier)
}

fn join(
  low: Branch,
  high: Branch,
  width: Int,
  needs_up: Bool,
  edit multiplier: Multiplier,
) -> Branch {
  (low_total, down) = low_products(edit multiplier, high.down, low.total, low.down, width)
  (high_total, up) = low_products(
    edit multiplier,
    low.up,
    high.total,
    if needs_up { high.up[..] } else { [] },
    width,
  )
  if low_total.is_empty() { return Branch { ..high, up, down, total: high_total } }
  if high_total.is_empty() { return Branch { ..low, up, down, total: low_total } }

  // The total with more factors of 2 gives up those that the other lacks.
  twos = min(low.twos, high.twos)
  size = min(
    width,
    1 + max(
      low_total.size + (low.twos - twos).ceil_div(64),
      high_total.size + (high.twos - twos).ceil_div(64),
    ),
  )

  var sum = shifted(low_total, low.twos - twos, size), is_negative = low.is_negative
  other = shifted(high_total, high.twos - twos, size)
  if low.is_negative == high.is_negative {
    sum.push(0)
    limbs.add(edit sum, other)
    sum.truncate(size)
  } else if limbs.subtract(edit sum, other) != 0 {
    limbs.negate(edit sum)
    is_negative = not is_negative
  }

  Branch { up, down, total: limbs.trimmed(sum).limbs, is_negative, twos }
}

// Returns a product modulo 2^(64 * width).
fn low_product(a: [u64], b: [u64], width: Int) -> List<u64> {
  reduced(multiply.of_limbs(a.first_items(width), b.first_items(width)), width)
}

fn low_products(
  edit multiplier: Multiplier,
  common: [u64],
  a: [u64],
  b: [u64],
  width: Int,
) -> (List<u64>, List<u64>) {
  (first, second) = multiply.both(edit multiplier, common, a, b)
  (reduced(first, width), reduced(second, width))
}

fn reduced(take number: List<u64>, width: Int) -> List<u64> {
  number.truncate(limbs.trimmed_size(number.first_items(width)))
  number
}

// Returns an odd number's inverse modulo 2^(64 * width), by Newton's method.
// allow(may-not-terminate): each call halves the width.
fn inverse_of(odd: [u64], width: Int) -> List<u64> {
  if width == 1 { return [words.inverse(odd[0])] }
  half = width.ceil_div(2)
  var inverse = inverse_of(odd, half)

  // The product is 1 in its low half, and what's above that is the error.
  product = low_product(odd, inverse, width)
  var correction = low_product(product[min(half, product.size)..], inverse, width - half)
  correction.grow_to(width - half, 0)
  limbs.negate(edit correction)
  inverse.append(correction)
  inverse
}

// Returns the low `size` limbs of `number * 2^bits`.
fn shifted(take number: List<u64>, bits: Int, size: Int) -> List<u64> {
  skipped = min(bits / 64, size)
  number.grow_to(size - skipped, 0)
  number.truncate(size - skipped)
  if bits % 64 > 0 { _ = limbs.scale(edit number, u64(1) << (bits % 64)) }
  if skipped > 0 { number.replace_range(0, 0, List.filled(skipped, 0)) }
  number
}

simd fn branch_of_leaf(leaf: Leaf) -> Branch {
  // The total is in two's complement, and all three grow by a limb before one could overflow.
  var up = List<u64>.filled(leaf_limbs, 0), down = copy up, total = copy up
  var size = 1, filled = spare_bits
  (up[0], down[0]) = (1, 1)
  for move in leaf.moves {
    (up_word, down_word, bits) = words_of(move)
    filled += bits
    if filled > 64 * size {
      total[size] = 0 -% (total[size - 1] >> 63)
      size += 1
    }

    _ = limbs.scale(edit down[..size], down_word)
    (kept, flipped) = (0 -% u64(move.sign != 0), 0 -% u64(move.sign < 0))
    var up_carry: u64 = 0, carry = flipped & 1
    edit ups = up[..size]
    for at, edit limb in total[..size] {
      (ups[at], up_carry) = limbs.wide_product(ups[at], up_word, up_carry)
      (low, high) = limbs.wide_product(limb, down_word, (ups[at] ^ flipped) & kept)
      limb = low +% carry
      carry = high +% u64(limb < carry)
    }
  }

  total.truncate(size)
  is_negative = total[size - 1] >> 63 == 1
  if is_negative { limbs.negate(edit total) }
  _ = remove_twos(edit up)
  twos = leaf.twos + remove_twos(edit total) - remove_twos(edit down)
  Branch { up, down, total, is_negative, twos }
}

// Makes a number odd, unless it's zero, and trims it. Returns how many factors of 2 it had.
inline fn remove_twos(edit number: List<u64>) -> Int {
  skipped = number.find_where(limb => limb != 0) else number.size
  number.remove_range(0, skipped)
  bits = number.first()?.trailing_zeros() else return 0
  if bits > 0 {
    for at in 1..number.size {
      number[at - 1] = (number[at - 1] >> bits) | (number[at] <<% (64 - bits))
    }

    number[number.size - 1] >>= bits
  }

  while number.last() == 0 { _ = number.pop() }
  64 * skipped + bits
}
