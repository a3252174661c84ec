// Loops over the 64-bit limbs of numbers, lowest first, that work in place.

import big { Nat, limbs_value }

// Returns `a * b + c`, as its low word and its high one. Those always hold it.
pub inline fn wide_product(a: u64, b: u64, c: u64) -> (u64, u64) {
  claim result.0 + result.1 * (1 << 64) == a * b + c

  low = a *% b +% c
  (low, a.mul_high(b) +% u64(low < c))
}

// Multiplies a number by a word, and returns the limb that's carried out.
pub inline fn scale(edit number: [u64], word: u64) -> u64 {
  claim limbs_value(number) + result * place(number.size) == limbs_value(old number) * word

  var carry: u64 = 0
  for at, edit limb in number {
    invariant limbs_value(number[..at]) + carry * place(at)
      == limbs_value((old number)[..at]) * word

    proof prefix_grows(old number, at)
    spec before = number
    (limb, carry) = wide_product(limb, word, carry)
    proof limb_is_set(before, at, limb)
  }

  carry
}

// Adds `number * word` to `total`, and returns the limb that's carried out.
pub inline fn add_scaled(edit total: [u64], number: [u64], word: u64) -> u64 {
  require total.size == number.size
  claim limbs_value(total) + result * place(total.size)
    == limbs_value(old total) + limbs_value(number) * word

  var carry: u64 = 0
  for at in 0..total.size {
    invariant limbs_value(total[..at]) + carry * place(at)
      == limbs_value((old total)[..at]) + limbs_value(number[..at]) * word

    (low, high) = wide_product(number[at], word, total[at])
    sum = low +% carry
    prove sum + (high +% u64(sum < carry)) * (1 << 64) == number[at] * word + total[at] + carry

    proof prefix_grows(old total, at)
    proof prefix_grows(number, at)
    proof limb_is_set(total, at, sum)
    (total[at], carry) = (sum, high +% u64(sum < carry))
  }

  carry
}

// Adds a number that's no longer than `total`. The sum has to fit.
pub fn add(edit total: [u64], number: [u64]) {
  require number.size <= total.size
  claim limbs_value(total) == limbs_value(old total) + limbs_value(number)

  var carry: u64 = 0, at = number.size
  for i in 0..number.size {
    invariant carry <= 1
      and limbs_value(total) + carry * place(i) == limbs_value(old total) + limbs_value(number[..i])

    partial = total[i] +% number[i]
    sum = partial +% carry
    prove sum + (u64(partial < number[i]) | u64(sum < partial)) * (1 << 64)
      == total[i] + number[i] + carry
    proof prefix_grows(number, i)
    proof limb_is_set(total, i, sum)
    (total[i], carry) = (sum, u64(partial < number[i]) | u64(sum < partial))
  }

  while carry > 0 {
    invariant carry <= 1
      and at >= 0
      and limbs_value(total) + carry * place(at) == limbs_value(old total) + limbs_value(number)

    proof if at < total.size { limb_is_set(total, at, total[at] +% 1) }
    total[at] +%= 1
    (carry, at) = (u64(total[at] == 0), at + 1)
  }
}

// Subtracts a number that's no longer than `total`, and no larger.
pub fn reduce(edit total: [u64], number: [u64]) {
  var borrow = subtract(edit total[..number.size], number), at = number.size
  while borrow > 0 {
    borrow = u64(total[at] == 0)
    total[at] -%= 1
    at += 1
  }
}

// Subtracts a number of the same size, and returns the borrow.
pub inline fn subtract(edit total: [u64], number: [u64]) -> u64 {
  require total.size == number.size
  claim result <= 1
    and limbs_value(total) - result * place(total.size)
      == limbs_value(old total) - limbs_value(number)

  var borrow: u64 = 0
  for at in 0..total.size {
    invariant borrow <= 1
      and limbs_value(total) - borrow * place(at)
        == limbs_value(old total) - limbs_value(number[..at])

    difference = total[at] -% number[at]
    next = u64(total[at] < number[at]) | u64(difference < borrow)
    prove (difference -% borrow) - next * (1 << 64) == total[at] - number[at] - borrow
    proof prefix_grows(number, at)
    proof limb_is_set(total, at, difference -% borrow)
    (total[at], borrow) = (difference -% borrow, next)
  }

  borrow
}

// Negates a number, modulo the power of 2 that its limbs hold.
pub fn negate(edit number: [u64]) {
  claim limbs_value(number)
    == if limbs_value(old number) == 0 { 0 } else { place(number.size) - limbs_value(old number) }

  proof if every limb in number { limb == 0 } { big.value_of_zeros(number) }
  lowest = number.find_where(limb => limb != 0) else return
  number[lowest] -= 1
  for edit limb in number[lowest..] { limb = ~limb }
  proof is_negated(old number, number, lowest)
}

// Sets `product` to `a * b`, the way that's taught in school.
pub simd fn multiply(edit product: [u64], a: [u64], b: [u64]) {
  require product.size == a.size + b.size
  claim limbs_value(product) == limbs_value(a) * limbs_value(b)

  product[..a.size].fill(0)
  proof big.value_of_zeros(product[..a.size])
  for at, word in b {
    invariant limbs_value(product[..at + a.size]) == limbs_value(a) * limbs_value(b[..at])

    spec before = product
    product[at + a.size] = add_scaled(edit product[at..at + a.size], a, word)
    proof value_is_cut(before[..at + a.size], at)
    proof value_is_cut(product[..at + a.size], at)
    proof prefix_grows(product, at + a.size)
    proof prefix_grows(b, at)
    proof places_multiply(at, a.size)
  }
}

pub fn copy_on_all_cores(edit to: [u64], from: [u64]) {
  require to.size == from.size

  to.parallel_chunks(1 << 15, (start, edit part) => part.copy_from(from[start..start + part.size]))
}

// Returns how many limbs there are without the zeros at the top.
pub fn trimmed_size(number: [u64]) -> Int {
  (number.find_last_where(limb => limb != 0) else -1) + 1
}

// Makes a number of limbs that may have zeros at the top.
pub inline fn trimmed(take limbs: List<u64>) -> Nat {
  claim result.value() == limbs_value(old limbs)

  while limbs.last() == 0 {
    proof prefix_grows(limbs, limbs.size - 1)
    _ = limbs.pop()
  }

  Nat { limbs }
}

// The rest is for the claims above, and is never compiled.

// What a 1 in this limb is worth.
pub spec fn place(limb: Int) -> Int {
  claim result > 0

  big.place_value(2 * limb)
}

pub proof fn places_multiply(a: Int, b: Int) {
  require a >= 0, b >= 0
  claim place(a + b) == place(a) * place(b)

  big.place_value_of_sum(2 * a, 2 * b)
}

pub proof fn prefix_grows(number: [u64], at: Int) {
  require 0 <= at < number.size
  claim limbs_value(number[..at + 1]) == limbs_value(number[..at]) + place(at) * number[at]
  claim place(at + 1) == place(at) * (1 << 64)
}

pub proof fn limb_is_set(number: [u64], at: Int, limb: u64) {
  require 0 <= at < number.size

  spec after = number.with_item_at(at, limb)
  claim limbs_value(after) == limbs_value(number) + place(at) * (limb - number[at])
  claim limbs_value(after[..at + 1]) == limbs_value(number[..at]) + place(at) * limb
  claim place(at + 1) == place(at) * (1 << 64)
}

pub proof fn value_is_cut(number: [u64], at: Int) {
  require 0 <= at <= number.size
  claim limbs_value(number) == limbs_value(number[..at]) + place(at) * limbs_value(number[at..])
}

proof fn is_negated(was: [u64], now: [u64], lowest: Int) {
  require 0 <= lowest < was.size, now.size == was.size, was[lowest] > 0
  require every at, limb in was {
    if at < lowest {
      limb == 0 and now[at] == 0
    } else {
      now[at] + limb == (1 << 64) - Int(at > lowest)
    }
  }

  claim limbs_value(was) > 0 and limbs_value(now) + limbs_value(was) == place(was.size)

  top = was.size - 1
  prefix_grows(was, top)
  prefix_grows(now, top)
  if top == lowest {
    big.value_of_zeros(was[..top])
  } else {
    is_negated(was[..top], now[..top], lowest)
  }
}
