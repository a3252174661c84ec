import big { Nat }
import random
import ./walk

type Count = Int where 1 <= it <= 150

// The first term has every word that's divided by, so all the terms are whole.
test "splitting and walking give the plain total" (seed: u64, count: Count, cut: u8, bits: u8) {
  var rng = random.new(seed), moves = List<Move>(), first = Nat.from_u64(1), twos = 0
  limit = 1 << (bits % 58 + 1)
  for _ in 0..count {
    move = Move {
      up: u64(rng.below(limit) | 1),
      down: u64(rng.below(limit) | 1),
      twos: i32(rng.below(13) - 6),
      sign: i8(if seed % 5 == 0 { Int(rng.below(40) == 0) } else { rng.below(3) - 1 }),
    }

    moves.push(move)
    (first, twos) = (first.mul(Nat.from_u64(move.down)), twos + max(0, -move.twos))
  }

  var term = first.shl(twos), expected = Integer.from_int(0), magnitudes = Nat.from_u64(1)
  for move in moves {
    above = term.mul(Nat.from_u64(move.up)).shl(6 + move.twos).shr(6)
    term = above.div_rem(Nat.from_u64(move.down))?.quotient else panic("it's odd")
    expected = expected.add(term.to_integer().mul_int(move.sign))
    if move.sign != 0 { magnitudes = magnitudes.add(term) }
  }

  (size, middle) = (magnitudes.limbs.size, Int(cut) % count)
  expect total([moves[..middle], moves[middle..]], first.limbs, twos, size) == expected
  if size <= walk.most_limbs {
    expect walk.total(moves, first.limbs, twos, size) == expected
  }
}
