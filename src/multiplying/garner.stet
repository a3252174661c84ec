// Turns limbs into residues, and the residues of a convolution back into limbs.
//
// An item of a convolution is below the product of the three primes p, q and r. So by Garner's
// method it's `first + p * (second + q * third)`, where each digit is below its own prime.

import ./prime_fields { Field, Row, minus }

// Eight limbs, or eight digits.
pub type Words = [u64; 8]

// With more whole limbs than this on its shorter side, a convolution could have too large an item.
pub const max_terms = 4_000_000

// A whole number below 2^52, plus this, has that number in its low bits.
const shifter = F64(1 << 52)
const shifter_bits = shifter.bits()
const half_mask: u64 = (1 << 32) - 1

pub inline fn to_words(digits: Row) -> Words {
  var words = [u64(0); 8]
  for lane in 0..8 { words[lane] = (digits[lane] + shifter).bits() ^ shifter_bits }
  words
}

pub inline fn to_row(digits: Words) -> Row {
  var row = [0.0; 8]
  for lane in 0..8 {
    row[lane] = F64.from_bits(digits[lane] | shifter_bits) - shifter
  }

  row
}

pub inline fn words_at(limbs: [u64], row: Int) -> Words {
  var words = [u64(0); 8]
  eight = limbs[8 * row..8 * row + 8]
  for lane in 0..8 { words[lane] = eight[lane] }
  words
}

pub inline fn store_words(edit limbs: [u64], row: Int, words: Words) {
  edit eight = limbs[8 * row..8 * row + 8]
  for lane in 0..8 { eight[lane] = words[lane] }
}

// Returns the residues of a row of limbs, within 0.51p of 0. A number has zeros above its top.
pub inline fn residues_at(field: Field, limbs: [u64], row: Int) -> Row {
  if 8 * row >= limbs.size { return [0.0; 8] }
  words = padded_words_at(limbs, row)
  var high = [0.0; 8], low = [0.0; 8]
  for lane in 0..8 {
    high[lane] = F64.from_bits((words[lane] >> 32) | high_shifter.bits()) - high_shifter
    low[lane] = F64.from_bits((words[lane] & half_mask) | shifter_bits) - shifter
  }

  prime_fields.plus(field.reduced(high), low)
}

const high_shifter = shifter * F64(1 << 32)

pub inline fn padded_words_at(limbs: [u64], row: Int) -> Words {
  if 8 * row + 8 <= limbs.size { return words_at(limbs, row) }
  var words = [u64(0); 8]
  for lane in 0..8 { words[lane] = limbs.get(8 * row + lane) else 0 }
  words
}

// Item b holds 2^-b modulo each prime, which undoes what a transform of 2^b rows multiplies by.
const scales: List<[F64; 3]> = List.filled_by(prime_fields.max_order_bits, bits => {
  [inverse_in(0, u64(1) << bits), inverse_in(1, u64(1) << bits), inverse_in(2, u64(1) << bits)]
})

pub fn scales_for(rows: Int) -> [F64; 3] { scales[rows.trailing_zeros()] }

fn inverse_in(field: Int, value: u64) -> F64 {
  prime = prime_fields.primes[field]
  prime_fields.balanced(prime_fields.inverse(value, prime), prime)
}

const field_p = prime_fields.fields[0]
const field_q = prime_fields.fields[1]
const field_r = prime_fields.fields[2]
const over_p_in_q = inverse_in(1, prime_fields.primes[0])
const over_p_in_r = inverse_in(2, prime_fields.primes[0])
const over_q_in_r = inverse_in(2, prime_fields.primes[1])

// Each of these takes an item's residues for its own prime, which may be as far as 7p from 0, and
// the scale for that prime.

pub inline fn first(item: Row, scale: F64) -> Row {
  field_p.least(field_p.reduced(field_p.scaled(item, scale)))
}

pub inline fn second(item: Row, scale: F64, first_digit: Row) -> Row {
  field_q.least(field_q.scaled(minus(field_q.scaled(item, scale), first_digit), over_p_in_q))
}

pub inline fn third(item: Row, scale: F64, first_digit: Row, second_digit: Row) -> Row {
  above = field_r.scaled(minus(field_r.scaled(item, scale), first_digit), over_p_in_r)
  field_r.least(field_r.scaled(minus(above, second_digit), over_q_in_r))
}

// What the last eight items add to the limbs after their own: `low + over + high * 2^32`.
pub type Carry { low: Words, high: Words, over: Words }

pub type Carried = i128 where 0 <= it < 1 << 90

pub inline fn Carry.of(value: Carried) -> Carry {
  Carry { low: [u64.wrap(value) & half_mask; 8], high: [u64(value >> 32); 8], over: [0; 8] }
}

// Returns what's still to be added to the next limb.
pub inline fn Carry.value(self) -> Carried { i128(@low[7]) + @over[7] + (i128(@high[7]) << 32) }

// Each prime is its own of these times 2^32, plus 1.
const p_high = prime_fields.primes[0] >> 32
const q_high = prime_fields.primes[1] >> 32

// Takes the digits of the next eight items, and returns the next eight limbs.
pub inline fn Carry.limbs(
  edit self,
  first_digit: Words,
  second_digit: Words,
  third_digit: Words,
) -> Words {
  // Each item is cut into four parts that are 32 bits apart, and below 2^56.
  var x0 = [u64(0); 8], x1 = [u64(0); 8], x2 = [u64(0); 8], x3 = [u64(0); 8]
  for lane in 0..8 {
    top = third_digit[lane]
    t0 = second_digit[lane] +% top
    t1 = (top & half_mask) *% q_high +% (t0 >> 32)
    t2 = (top >> 32) *% q_high +% (t1 >> 32)
    x0[lane] = first_digit[lane] +% (t0 & half_mask)
    x1[lane] = (t0 & half_mask) *% p_high +% (t1 & half_mask)
    x2[lane] = (t1 & half_mask) *% p_high +% t2
    x3[lane] = t2 *% p_high
  }

  (lows, highs) = (shifted_in(@low, x2), shifted_in(@high, x3))
  var limbs = [u64(0); 8], over = [u64(0); 8]
  for lane in 0..8 {
    low = x0[lane] +% lows[lane]
    high = x1[lane] +% highs[lane] +% (low >> 32)
    limbs[lane] = (high <<% 32) | (low & half_mask)
    over[lane] = high >> 32
  }

  (@low, @high) = (x2, x3)
  add_carries(limbs, over, edit @over)
}

// Adds to each limb what the one before it carries. `before` has the last row's carries, and is
// left with this one's.
pub inline fn add_carries(limbs: Words, carries: Words, edit before: Words) -> Words {
  added = shifted_in(before, carries)
  var sums = limbs, wrapped: u64 = 0
  for lane in 0..8 { sums[lane] +%= added[lane] }
  for lane in 0..8 {
    wrapped |= if sums[lane] < added[lane] { u64(1) << lane } else { 0 }
  }

  // A carry is far shorter than a limb, so it seldom wraps one around.
  before = carries
  if wrapped != 0 { (sums, before) = rippled(sums, carries, wrapped) }
  sums
}

pub inline fn shifted_in(before: Words, now: Words) -> Words {
  [before[7], now[0], now[1], now[2], now[3], now[4], now[5], now[6]]
}

// Carries 1 out of each limb that has a bit in `wrapped`, and on through any that are all ones.
inline fn rippled(limbs: Words, over: Words, wrapped: u64) -> (Words, Words) {
  var full: u64 = 0, sums = limbs, last = over
  for lane in 0..8 {
    full |= if limbs[lane] == u64.max_value() { u64(1) << lane } else { 0 }
  }

  raised = ((wrapped <<% 1) +% full) ^ full
  for lane in 0..8 { sums[lane] +%= (raised >> lane) & 1 }
  for lane in 0..8 { last[lane] +%= (raised >> 8) & 1 }
  (sums, last)
}
