// Remembers which primes could have a negative exponent in a product.
//
// Once binomials are multiplied together, nothing in their spans shows that they were whole. So a
// product keeps the numbers that it has been divided by, whose primes are the only suspects.

import ../valuation { factors_up_to }
import ./runs { Run }
import ./spans { Span }

// The suspects are the primes that divide any of these words. Each is a product of divisors, so
// most formulas need only the first. If that's 0, every prime is a suspect.
//
// Every formula has room for `earlier`, and a Box takes less of it than a list would. A Frozen
// would be as small, but a caller's constant can't hold one.
pub type Suspects { word: Int where it >= 0, earlier: Box<List<Word>>? = none }

type Word = Int where it >= 2

// A product that needs more words than this suspects every prime, so that it stays quick to make.
const most_words = 64

// Two numbers from this up don't share a word, since it would be slow to factor.
const least_hard_factor = 1 << 22

// Dividing by a longer span than this makes every prime a suspect, unless it's a small factorial.
const longest_span = 3
const largest_factorial = 12

pub inline fn Suspects.empty() -> Suspects { Suspects { word: 1 } }
pub inline fn Suspects.all() -> Suspects { Suspects { word: 0 } }

pub inline fn Suspects.is_empty(self) -> Bool { @word == 1 and @earlier is none }

// Adds the primes whose exponents may fall on dividing by some spans.
pub inline fn Suspects.add_divisor(edit self, divisor: [Span]) {
  claim every prime: Int {
    if (old self).has(prime) or spans.exponent_in(divisor, prime) > 0 { @has(prime) }
  }

  for at, span in divisor {
    invariant every prime: Int {
      if (old self).has(prime) or spans.exponent_in(divisor[..at], prime) > 0 { @has(prime) }
    }

    if @word == 0 { return }
    if span.power <= 0 { continue }
    if span.last - span.after > longest_span and span.last > largest_factorial {
      self = Suspects.all()
      return
    }

    @add_range(span.after, span.last)
  }
}

inline fn Suspects.add_range(edit self, after: Int, last: Int) {
  require 0 <= after <= last
  claim every prime: Int {
    if (old self).has(prime) or factors_up_to(last, prime) > factors_up_to(after, prime) {
      @has(prime)
    }
  }

  for before in after..last { @add(before + 1) }
}

pub inline fn Suspects.add_all(edit self, other: Suspects) {
  claim every prime: Int {
    if (old self).has(prime) or other.has(prime) { @has(prime) }
  }

  if other.earlier is some(words) {
    if @earlier is none {
      @earlier = words
    } else {
      for at, word in words {
        invariant every prime: Int {
          if (old self).has(prime) or divides_any(prime, words.value[..at]) { @has(prime) }
        }

        @add(word)
      }
    }
  }

  @add(other.word)
}

inline fn Suspects.add(edit self, n: Int) {
  require n >= 0
  claim every prime: Int {
    if (old self).has(prime) or divides(prime, n) { @has(prime) }
  }

  if min(@word, n) < least_hard_factor and @word.checked_mul(n) is some(fuller) {
    @word = fuller
  } else {
    @start_word(n)
  }
}

fn Suspects.start_word(edit self, n: Int) {
  require n >= 0, @word >= 2
  claim every prime: Int {
    if (old self).has(prime) or divides(prime, n) { @has(prime) }
  }

  words = @words()
  self = if words.size < most_words {
    Suspects { word: n, earlier: Box.of(words) }
  } else {
    Suspects.all()
  }
}

fn Suspects.words(self) -> List<Word> {
  claim every prime: Int {
    if @word != 0 and @has(prime) { divides_any(prime, result) }
  }

  var words: List<Word> = if @earlier is some(earlier) { earlier.value } else { [] }
  if @word >= 2 { words.push_unique(@word) }
  words
}

// Returns runs that have just the suspects in their denominator, unless every prime is one.
pub fn Suspects.runs(self) -> List<Run>? {
  claim if result is some(found) {
    every prime: Int {
      if @has(prime) { runs.exponent_in_runs(found, prime) < 0 }
    }
  }

  if @word == 0 { return none }
  words = @words().sorted()
  var found = List<Run>()
  for at, word in words {
    invariant every prime: Int {
      runs.exponent_in_runs(found, prime) <= if divides_any(prime, words[..at]) { -1 } else { 0 }
    }

    found.push(Run { after: word - 1, last: word, power: -1 })
  }

  found
}

// The claims above are written in terms of these definitions, which are never compiled.

pub spec fn Suspects.has(self, prime: Int) -> Bool {
  divides(prime, @word) or @earlier is some(words) and divides_any(prime, words.value)
}

spec fn divides(prime: Int, n: Int) -> Bool { n == 0 or prime >= 2 and n % prime == 0 }

spec fn divides_any(prime: Int, words: [Word]) -> Bool {
  any word in words { divides(prime, word) }
}
