// Loops over the 64-bit limbs of numbers, lowest first, that work in place.

import big { Nat }

// Returns `a * b + c`, as its low word and its high one. Those always hold it.
pub inline fn wide_product(a: u64, b: u64, c: u64) -> (u64, u64) {
  low = a *% b +% c
  (low, a.mul_high(b) +% u64(low < c))
}

// Multiplies a number by a word, and returns the limb that's carried out.
pub inline fn scale(edit number: [u64], word: u64) -> u64 {
  var carry: u64 = 0
  for edit limb in number { (limb, carry) = wide_product(limb, word, carry) }
  carry
}

// Adds `number * word` to `total`, and returns the limb that's carried out.
pub inline fn add_scaled(edit total: [u64], number: [u64], word: u64) -> u64 {
  require total.size == number.size

  var carry: u64 = 0
  for at in 0..total.size {
    (low, high) = wide_product(number[at], word, total[at])
    sum = low +% carry
    (total[at], carry) = (sum, high +% u64(sum < carry))
  }

  carry
}

// Adds a number that's no longer than `total`. The sum has to fit.
pub fn add(edit total: [u64], number: [u64]) {
  require number.size <= total.size

  var carry: u64 = 0, at = number.size
  for i in 0..number.size {
    partial = total[i] +% number[i]
    sum = partial +% carry
    (total[i], carry) = (sum, u64(partial < number[i]) | u64(sum < partial))
  }

  while carry > 0 {
    total[at] +%= 1
    (carry, at) = (u64(total[at] == 0), at + 1)
  }
}

// Subtracts a number that's no longer than `total`, and no larger.
pub fn reduce(edit total: [u64], number: [u64]) {
  var borrow = subtract(edit total[..number.size], number), at = number.size
  while borrow > 0 {
    borrow = u64(total[at] == 0)
    total[at] -%= 1
    at += 1
  }
}

// Subtracts a number of the same size, and returns the borrow.
pub inline fn subtract(edit total: [u64], number: [u64]) -> u64 {
  require total.size == number.size

  var borrow: u64 = 0
  for at in 0..total.size {
    difference = total[at] -% number[at]
    next = u64(total[at] < number[at]) | u64(difference < borrow)
    (total[at], borrow) = (difference -% borrow, next)
  }

  borrow
}

// Negates a number, modulo the power of 2 that its limbs hold.
pub fn negate(edit number: [u64]) {
  lowest = number.find_where(limb => limb != 0) else return
  number[lowest] -= 1
  for edit limb in number[lowest..] { limb = ~limb }
}

// Sets `product` to `a * b`, the way that's taught in school.
pub simd fn multiply(edit product: [u64], a: [u64], b: [u64]) {
  require product.size == a.size + b.size

  product[..a.size].fill(0)
  for at, word in b {
    product[at + a.size] = add_scaled(edit product[at..at + a.size], a, word)
  }
}

pub fn copy_on_all_cores(edit to: [u64], from: [u64]) {
  require to.size == from.size

  to.parallel_chunks(1 << 15, (start, edit part) => part.copy_from(from[start..start + part.size]))
}

// Returns how many limbs there are without the zeros at the top.
pub fn trimmed_size(number: [u64]) -> Int {
  (number.find_last_where(limb => limb != 0) else -1) + 1
}

// Makes a number of limbs that may have zeros at the top.
pub inline fn trimmed(take limbs: List<u64>) -> Nat {
  while limbs.last() == 0 { _ = limbs.pop() }
  Nat { limbs }
}
