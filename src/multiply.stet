// Multiplies long numbers on all cores.
//
// A number is cut into 80-bit digits, and the digits of two are convolved. An item of the
// convolution is below 2^191, so its residues modulo four 48-bit primes determine it.

import big { Nat }
import parallel
import ./modular
import ./residues { Residues }
import ./transform

// With fewer limbs than these, big's own multiplication is faster.
const least_short_limbs = 200
const least_long_limbs = 600

// Five 64-bit limbs hold four digits.
const group_limbs = 5
const group_digits = 4

// Digits are converted in parallel, this many groups at a time.
const piece_groups = 256

pub fn product(a: Nat, b: Nat) -> Nat {
  (long, short) = if a.limbs.size < b.limbs.size {
    (b.limbs[..], a.limbs[..])
  } else {
    (a.limbs[..], b.limbs[..])
  }

  if not suits_transform(long, short) { return a.mul(b) }
  product_in_slices(long, short, cheapest_size(long, short))
}

pub fn square(a: Nat) -> Nat {
  if not suits_transform(a.limbs, a.limbs) { return a.mul(a) }
  var values = digits_of(a.limbs, power_of_two_from(2 * digit_count(a.limbs)))
  transform.square(edit values)
  trimmed(limbs_of(values, 2 * a.limbs.size))
}

// Rounds up to whole groups.
fn digit_count(limbs: [u64]) -> Int { limbs.size.ceil_div(group_limbs) * group_digits }

fn suits_transform(long: [u64], short: [u64]) -> Bool {
  long.size >= least_long_limbs
    and short.size >= least_short_limbs
    and digit_count(long) + digit_count(short) <= transform.max_size
}

fn power_of_two_from(n: Int) -> Int { 1 << u64(n - 1).bit_width() }

// How many limbs of the long side a transform of this size can multiply by the short side.
fn slice_limbs(short: [u64], size: Int) -> Int {
  (size - digit_count(short)) / group_digits * group_limbs
}

// Chooses the transform's size. The short side is transformed once, and each slice of the long side
// there and back, so several small transforms often beat a large one that's half empty.
fn cheapest_size(long: [u64], short: [u64]) -> Int {
  var size = power_of_two_from(digit_count(long) + digit_count(short))
  var best = size, least_cost = Int.max_value()
  while size > digit_count(short) {
    slices = long.size.ceil_div(slice_limbs(short, size))
    cost = (1 + 2 * slices) * size * size.trailing_zeros()
    if cost < least_cost { (best, least_cost) = (size, cost) }
    size /= 2
  }

  best
}

fn product_in_slices(long: [u64], short: [u64], size: Int) -> Nat {
  var transformed = digits_of(short, size)
  transform.forward(edit transformed)

  step = slice_limbs(short, size)
  var parts = parallel.map(long.chunks(step).list(), slice => {
    var values = digits_of(slice, size)
    transform.convolve(edit values, transformed)
    limbs_of(values, slice.size + short.size)
  })

  var limbs = parts.remove(0)
  limbs.grow_to(long.size + short.size, 0)
  for at, part in parts { add_into(edit limbs[(at + 1) * step..], part) }
  trimmed(limbs)
}

fn trimmed(take limbs: List<u64>) -> Nat {
  while limbs.last() == 0 { _ = limbs.pop() }
  Nat { limbs }
}

// The sum has to fit in `total`.
fn add_into(edit total: [u64], addend: [u64]) {
  require addend.size <= total.size

  var carry: i128 = 0, at = 0
  while at < addend.size or carry > 0 {
    sum = carry + total[at] + if at < addend.size { addend[at] } else { 0 }
    (total[at], carry) = (u64.wrap(sum), sum >> 64)
    at += 1
  }
}

// Returns the residues of a number's digits, and then zeros up to `size`.
fn digits_of(limbs: [u64], size: Int) -> List<Residues> {
  var values = List.filled(size, [0.0; 4])
  edit digits = values[..digit_count(limbs)]
  digits.parallel_chunks(piece_groups * group_digits, (start, edit piece) => {
    fill_digits(edit piece, limbs[start / group_digits * group_limbs..])
  })

  values
}

const half_digit_mask: u64 = (1 << 40) - 1

simd fn fill_digits(edit digits: [Residues], limbs: [u64]) {
  for group in 0..digits.size / group_digits {
    var words = [u64(0); group_limbs]
    for k in 0..group_limbs {
      // The last group may reach above the number's top.
      words[k] = limbs.get(group * group_limbs + k) else 0
    }

    at = group * group_digits
    digits[at] = digit(words[0], (words[0] >> 40) | (words[1] <<% 24))
    digits[at + 1] = digit(words[1] >> 16, (words[1] >> 56) | (words[2] <<% 8))
    digits[at + 2] = digit((words[2] >> 32) | (words[3] <<% 32), words[3] >> 8)
    digits[at + 3] = digit((words[3] >> 48) | (words[4] <<% 16), words[4] >> 24)
  }
}

// Makes a digit from the low 40 bits of each word.
inline fn digit(low: u64, high: u64) -> Residues {
  shifted = residues.times([F64(high & half_digit_mask); 4], [F64(1 << 40); 4])
  residues.plus(shifted, [F64(low & half_digit_mask); 4])
}

// By the Chinese remainder theorem, a number below P, the product of the primes, is
// the sum of weight * (P / p) over the primes, less a small multiple of P. Each weight is the
// number's residue divided by P / p, modulo p.

// A number of up to 192 bits, as low + middle * 2^48 + high * 2^96.
type Wide { low: i128, middle: i128, high: i128 }

type Part = Int where 0 <= it < 1 << 48

// Returns the product of the primes, but for one if it's named, in base 2^48.
fn product_of_primes(except: u64?) -> [Part; 4] {
  var total = Nat.from_u64(1), parts: [Part; 4] = [0; 4]
  for prime in residues.primes {
    if except != prime { total = total.mul(Nat.from_u64(prime)) }
  }

  for at in 0..4 {
    parts[at] = Int(total.shr(48 * at).low_bits(48).to_u64() else panic("it's 48 bits"))
  }

  parts
}

// These are P, and P / p for each prime.
const whole = product_of_primes(none)

const cofactors = [
  product_of_primes(residues.primes[0]),
  product_of_primes(residues.primes[1]),
  product_of_primes(residues.primes[2]),
  product_of_primes(residues.primes[3]),
]

// Item b turns a residue into a weight, and undoes the factor of 2^b that a transform leaves.
const weight_scales: List<Residues> = List.filled_by(residues.max_order_bits + 1, bits => {
  residues.of(prime => {
    var divisor = u64(1) << bits
    for other in residues.primes {
      if other != prime { divisor = modular.times(divisor, other, prime) }
    }

    modular.pow(divisor, prime - 2, prime)
  })
})

// Returns the number that a convolution stands for, in `count` limbs, which it has to fit.
fn limbs_of(values: [Residues], count: Int) -> List<u64> {
  piece_limbs = piece_groups * group_limbs
  var limbs = List<u64>.filled(count.round_up(group_limbs), 0)
  var carries = List<i128>.filled(limbs.size.ceil_div(piece_limbs), 0)
  parallel.each_index(carries.size, piece => {
    carries[piece] = fill_limbs(
      edit limbs.chunk_up_to(piece, piece_limbs),
      values,
      piece * piece_groups * group_digits,
    )
  })

  for piece in 1..carries.size {
    carry = carries[piece - 1]
    add_into(edit limbs[piece * piece_limbs..], [u64.wrap(carry), u64(carry >> 64)])
  }

  limbs.truncate(count)
  limbs
}

// Adds up the convolution's items from `first` on, and returns what's carried out of the limbs.
simd fn fill_limbs(edit limbs: [u64], values: [Residues], first: Int) -> i128 {
  scale = weight_scales[values.size.trailing_zeros()]
  var carry: i128 = 0
  for group in 0..limbs.size / group_limbs {
    var lows = [u64(0); group_digits], highs = [u64(0); group_digits]
    for k in 0..group_digits {
      item = first + group * group_digits + k
      wide = recombined(residues.times(values[(values.size - item) & (values.size - 1)], scale))
      low = carry + wide.low
      middle = (low >> 48) + wide.middle
      carry = (middle >> 32) + wide.high * (1 << 16)

      // These are the digit's low 64 bits and its high 16.
      lows[k] = (u64.wrap(low) & ((1 << 48) - 1)) | (u64.wrap(middle) <<% 48)
      highs[k] = (u64.wrap(middle) >> 16) & 0xffff
    }

    at = group * group_limbs
    limbs[at] = lows[0]
    limbs[at + 1] = highs[0] | (lows[1] <<% 16)
    limbs[at + 2] = (lows[1] >> 48) | (highs[1] <<% 16) | (lows[2] <<% 32)
    limbs[at + 3] = (lows[2] >> 32) | (highs[2] <<% 32) | (lows[3] <<% 48)
    limbs[at + 4] = (lows[3] >> 16) | (highs[3] <<% 48)
  }

  carry
}

inline fn recombined(weights: Residues) -> Wide {
  // The sum of weight / p is the multiple of P plus the number's share of P, which is from 0 to
  // just over a half. Adding a quarter keeps rounding errors from crossing a whole number.
  var shares = 0.25, low: i128 = 0, middle: i128 = 0, high: i128 = 0
  for lane in 0..4 {
    shares = weights[lane].mul_add(residues.reciprocals[lane], shares)
    weight =
      i128(weights[lane].to_int(-(1 << 48), 1 << 48) else panic("a weight is below its prime"))
    low += weight * cofactors[lane][0]
    middle += weight * cofactors[lane][1]
    high += weight * cofactors[lane][2]
  }

  multiple = i128(shares.floor().to_int(-4, 4) else panic("each share is within 1 of 0"))
  Wide {
    low: low - multiple * whole[0],
    middle: middle - multiple * whole[1],
    high: high - multiple * (whole[2] + i128(whole[3]) * (1 << 48)),
  }
}
