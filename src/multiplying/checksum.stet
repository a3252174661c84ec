// Checks long answers as they're made, by working them out again modulo the prime 2^61 - 1.
//
// Long products rest on bounds on floats that aren't proved. If one were ever wrong, this makes it
// a panic and not a wrong answer. It shares no arithmetic with what it checks.

import parallel

const prime: u64 = (1 << 61) - 1

// A number modulo the prime, which needn't be fully reduced.
pub type Checksum { word: u64 where it < 1 << 63 }

pub inline fn Checksum.of(word: u64) -> Checksum {
  Checksum { word: (word & prime) + (word >> 61) }
}

pub inline fn Checksum.plus(self, other: Checksum) -> Checksum { Checksum.of(@word + other.word) }

pub inline fn Checksum.negated(self) -> Checksum { Checksum.of(8 * prime - @word) }

pub inline fn Checksum.times(self, other: Checksum) -> Checksum { @scaled(other.word) }

pub inline fn Checksum.scaled(self, word: u64) -> Checksum {
  joined(@word.mul_high(word), @word *% word)
}

// Returns this times 2^bits.
pub fn Checksum.shifted(self, bits: i128) -> Checksum { @scaled(u64(1) << Int(bits % 61)) }

// Returns `high * 2^64 + low`, which is `8 * high + low` modulo the prime.
inline fn joined(high: u64, low: u64) -> Checksum {
  Checksum { word: ((high <<% 3) & prime) + (high >> 58) + (low & prime) + (low >> 61) }
}

pub fn confirm(found: Checksum, expected: Checksum) {
  if found.word % prime != expected.word % prime { panic("a long answer has the wrong checksum") }
}

// Each core takes this many words at a time. As 61 divides it, every part's first limb is worth 1.
const part_size = 61 << 10

// Returns the checksum of the number that has these limbs.
pub fn of_limbs(limbs: [u64]) -> Checksum {
  if limbs.size <= part_size { return of_few_limbs(limbs) }
  var total = Checksum.of(0)
  for part in by_parts(limbs, of_few_limbs) { total = total.plus(part) }
  total
}

// Returns the checksum of the words' product.
pub fn of_product(words: [u64]) -> Checksum {
  if words.size <= part_size { return of_few_words(words) }
  var total = Checksum.of(1)
  for part in by_parts(words, of_few_words) { total = total.times(part) }
  total
}

fn by_parts(words: [u64], check: pure fn([u64]) -> Checksum) -> List<Checksum> {
  parallel.filled_by(words.size.ceil_div(part_size), at => check(words.chunk_up_to(at, part_size)))
}

fn of_few_limbs(limbs: [u64]) -> Checksum {
  var total = Checksum.of(0)
  for limb in reverse limbs { total = joined(total.word, limb) }
  total
}

// Four products are kept at once, since each multiplication has to wait for the last.
fn of_few_words(words: [u64]) -> Checksum {
  var totals = [Checksum.of(1); 4]
  for step in 0..words.size / 4 {
    four = words.chunk(step, 4)
    for lane in 0..4 { totals[lane] = totals[lane].scaled(four[lane]) }
  }

  var total = totals[0].times(totals[1]).times(totals[2].times(totals[3]))
  for word in words[words.size.round_down(4)..] { total = total.scaled(word) }
  total
}
