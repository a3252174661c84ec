// Remembers which primes could have a negative exponent in a product.
//
// Once binomials are multiplied together, nothing in their spans shows that they were whole. So a
// product keeps the numbers that it has been divided by, whose primes are the only suspects.

import ./runs { Run }
import ./spans { Span }

// The suspects are the primes that divide any of these words. Each is a product of divisors, so
// most formulas need only the first. If that's 0, every prime is a suspect.
pub type Suspects { word: Int where it >= 0, earlier: Box<List<Word>>? = none }

type Word = Int where it >= 2

// A product that needs more words than this suspects every prime, so that it stays quick to make.
const most_words = 64

// Two numbers from this up don't share a word, since it would be slow to factor.
const least_hard_factor = 1 << 22

// Dividing by a longer span than this makes every prime a suspect, unless it's a small factorial.
const longest_span = 3
const largest_factorial = 12

pub inline fn Suspects.empty() -> Suspects { Suspects { word: 1 } }
pub inline fn Suspects.all() -> Suspects { Suspects { word: 0 } }

pub inline fn Suspects.is_empty(self) -> Bool { @word == 1 and @earlier is none }

// Adds the primes whose exponents may fall on dividing by some spans.
pub inline fn Suspects.add_divisor(edit self, divisor: [Span]) {
  for span in divisor {
    if @word == 0 { return }
    if span.power <= 0 { continue }
    if span.last - span.after > longest_span and span.last > largest_factorial {
      self = Suspects.all()
      return
    }

    for before in span.after..span.last { @add(before + 1) }
  }
}

pub inline fn Suspects.add_all(edit self, other: Suspects) {
  if other.earlier is some(words) {
    if @earlier is none {
      @earlier = words
    } else {
      for word in words { @add(word) }
    }
  }

  @add(other.word)
}

inline fn Suspects.add(edit self, n: Int) {
  require n >= 0

  if min(@word, n) < least_hard_factor and @word.checked_mul(n) is some(fuller) {
    @word = fuller
  } else {
    @start_word(n)
  }
}

fn Suspects.start_word(edit self, n: Int) {
  require n >= 0, @word >= 2

  words = @words()
  self = if words.size < most_words {
    Suspects { word: n, earlier: Box.of(words) }
  } else {
    Suspects.all()
  }
}

fn Suspects.words(self) -> List<Word> {
  var words: List<Word> = if @earlier is some(earlier) { earlier.value } else { [] }
  if @word >= 2 { words.push_unique(@word) }
  words
}

// Returns runs that have just the suspects in their denominator, unless every prime is one.
pub fn Suspects.runs(self) -> List<Run>? {
  if @word == 0 { return none }
  @words().sorted().map(word => Run { after: word - 1, last: word, power: -1 })
}

// The claims above are written in terms of this definition, which is never compiled.

pub spec fn Suspects.has(self, prime: Int) -> Bool {
  prime >= 2
    and (@word % prime == 0
      or @earlier is some(words) and any word in words.value { word % prime == 0 })
}
