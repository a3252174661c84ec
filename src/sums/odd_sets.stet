// Chooses the odd numbers that a table of factors has room for, with one bit for each.

import ../primes/small

// It has every odd number up to `dense`, and some others up to `largest`. With any number, it has
// all of that number's divisors.
pub type OddSet { pub readonly dense: Int, pub readonly largest: Int, words: List<u64> }
  where 2 <= dense <= largest

const numbers_per_word = 128

pub fn OddSet.new(dense: Int, largest: Int) -> OddSet {
  require 2 <= dense <= largest, largest / dense < small.number_limit

  var words = List<u64>.filled(largest / numbers_per_word + 2, 0)
  count = dense.ceil_div(2)
  words[..count / 64].fill(u64.max_value())
  words[count / 64] = (u64(1) << (count % 64)) - 1
  OddSet { dense, largest, words }
}

pub inline fn OddSet.has(self, odd: Int) -> Bool {
  (@words[odd / numbers_per_word] >> (odd / 2 % 64)) & 1 == 1
}

// Adds the odd divisors of n.
pub inline fn OddSet.add_divisors(edit self, n: Int) {
  require n >= 1

  odd = n >> n.trailing_zeros()
  if not @has(odd) { @add(u32(odd)) }
}

// allow(may-not-terminate): each call has a smaller number.
fn OddSet.add(edit self, odd: u32) {
  @words[odd / numbers_per_word] |= u64(1) << (odd / 2 % 64)
  for prime in small.primes[1..] {
    // From here on a quotient is at most `dense`, so the set already has it and its divisors.
    if @dense * prime >= odd { break }
    if odd % prime == 0 and not @has(odd / prime) { @add(odd / prime) }
  }
}

// The other set has to have the same bounds.
pub fn OddSet.add_all(edit self, other: OddSet) {
  for at, edit word in @words { word |= other.words[at] }
}

// Calls `use` with each member that's above `after` and below `end`, in rising order. Both have to
// be multiples of 128.
pub inline fn OddSet.each_between(self, after: Int, end: Int, use: fn(Int)) {
  for at in after / numbers_per_word..min(@words.size, end / numbers_per_word) {
    var word = @words[at]
    while word != 0 {
      use(numbers_per_word * at + 2 * word.trailing_zeros() + 1)
      word &= word - 1
    }
  }
}

// A set that's finished, with how many members come before each of its words.
pub type Ranking { pub readonly members: OddSet, counts: List<u32> }

pub fn Ranking.new(take members: OddSet) -> Ranking {
  var counts = List<u32>.filled(members.words.size, 0)
  for at in 1..counts.size {
    counts[at] = counts[at - 1] + u32(members.words[at - 1].count_ones())
  }

  Ranking { members, counts }
}

// Returns how many members are below n, which can be at most one more than the largest.
pub inline fn Ranking.count_below(self, n: Int) -> Int {
  if n <= @members.dense { return n / 2 }
  at = n / numbers_per_word
  Int(@counts[at]) + (@members.words[at] & ((u64(1) << (n / 2 % 64)) - 1)).count_ones()
}
