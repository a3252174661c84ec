// A whole number on its way from prime powers to digits.
//
// A prime is put in layer k if bit k of its exponent is set. The number is then
// ((… * layer 2)^2 * layer 1)^2 * layer 0, so that all the primes share their squarings.

import big { Nat }
import ../multiplying/layers
import ../multiplying/limbs
import ../multiplying/memory
import ../primes/batches { Batch }
import ../primes/powers { PrimePower }
import ../valuation

pub type Packed {
  // The exponent of 2, which takes only a shift.
  pub readonly twos: i128 = 0,
  // Each word is the product of as many odd primes as fit in it.
  pub readonly layers: List<List<u64>> = [],
  // The number's base-2 logarithm, as nearly as floats give it.
  pub readonly log2: F64 = 0.0,
}

pub fn Packed.one() -> Packed { Packed {} }

pub fn Packed.is_one(self) -> Bool { @twos == 0 and @layers.is_empty() }

// Returns 2^twos * 5^fives.
pub fn of_twos_and_fives(twos: i128, fives: i128) -> Packed {
  claim result.value() == big.power(2, twos) * big.power(5, fives)
  claim twos < 0 or result.is_positive()

  var packed = Packed { twos, layers: layers_of_fives(fives) }
  packed.measure()
  packed
}

// allow(may-not-terminate): each call halves the exponent.
fn layers_of_fives(fives: i128) -> List<List<u64>> {
  claim value_of_layers(result) == big.power(5, fives)
  claim every layer in result {
    every word in layer { word > 0 }
  }

  if fives <= 0 { return [] }
  var all: List<List<u64>> = [if fives % 2 == 1 { [5] } else { [] }]
  all.append(layers_of_fives(fives / 2))
  proof big.exponents_add(5, fives / 2, fives / 2)
  all
}

// Returns the exponent of 5, unless the number has some other odd prime.
pub fn Packed.only_fives(self) -> i128? {
  claim if result is some(found) {
    found >= 0 and value_of_layers(@layers) == big.power(5, found)
  }

  var fives: i128 = 0
  for level, layer in reverse @layers {
    invariant fives >= 0 and value_of_layers(@layers[level..]) == big.power(5, fives)

    if not (layer is [] | [5]) { return none }
    proof big.exponents_add(5, fives, fives)
    fives = 2 * fives + layer.size
  }

  fives
}

// Packs the primes whose exponents are positive, and leaves out the rest.
pub fn numerator_of(powers: [PrimePower]) -> Packed { pack(powers, 1) }

// Packs the primes whose exponents are negative, as positive powers.
pub fn denominator_of(powers: [PrimePower]) -> Packed { pack(powers, -1) }

inline fn pack(powers: [PrimePower], sign: Int) -> Packed {
  var packed = Packed.one()
  for power in powers {
    exponent = power.exponent * sign
    if exponent <= 0 { continue }
    if power.prime == 2 {
      packed.twos = exponent
    } else {
      packed.add_odd(u64(power.prime), exponent)
    }
  }

  packed.measure()
  packed
}

// Packs a batch's numerator and its denominator.
pub fn fraction_of(batch: Batch) -> (Packed, Packed) {
  var above = Packed.one(), below = Packed.one(), words = List<u64>()
  batch.each_group((primes, exponent) => {
    edit side = if exponent > 0 { above } else { below }
    side.add_group(primes, exponent.abs(), edit words)
  })

  above.measure()
  below.measure()
  (above, below)
}

// Multiplies by rising primes that share an exponent. `words` is scratch space.
fn Packed.add_group(edit self, primes: [Int], exponent: i128, edit words: List<u64>) {
  if primes[0] == 2 { @twos = exponent }
  odd = primes[Int(primes[0] == 2)..]
  if odd.size < least_group {
    for prime in odd { @add_odd(u64(prime), exponent) }
    return
  }

  per_word = 64 / u64(odd[odd.size - 1]).bit_width()
  words.clear()
  words.grow_to(odd.size.ceil_div(per_word), 1)
  for part in odd.chunks(words.size) {
    for at, prime in part { words[at] *%= u64.wrap(prime) }
  }

  var bits = exponent, level = 0
  while bits > 0 {
    if level == @layers.size { @layers.push([]) }
    if bits & 1 == 1 { @layers[level].extend(words) }
    (bits, level) = (bits >> 1, level + 1)
  }
}

// Fewer primes than this are packed one at a time.
const least_group = 8

fn Packed.measure(edit self) {
  var log2 = 0.0
  for layer in reverse @layers {
    log2 *= 2.0

    // A float has room for the product of 15 words.
    for words in layer.chunks(15) {
      var product = 1.0
      for word in words { product *= F64(word) }
      log2 += product.log2()
    }
  }

  @log2 = log2 + F64(@twos)
}

inline fn Packed.add_odd(edit self, prime: u64, exponent: i128) {
  var bits = exponent, level = 0
  while bits > 0 {
    if level == @layers.size { @layers.push([]) }
    if bits & 1 == 1 {
      edit layer = @layers[level]
      if edit layer.last() is some(word) and word.checked_mul(prime) is some(fuller) {
        word = fuller
      } else {
        layer.push(prime)
      }
    }

    (bits, level) = (bits >> 1, level + 1)
  }
}

// Multiplies this number by another.
pub fn Packed.absorb(edit self, other: Packed) {
  @twos += other.twos
  @log2 += other.log2
  @layers.grow_to(other.layers.size, [])
  for level, layer in other.layers {
    edit words = @layers[level]
    words.reserve(memory.capacity_for(words.size + layer.size, 8) - words.size)
    words.extend(layer)
  }
}

pub fn Packed.expand(take self) -> Nat { limbs.trimmed(layers.product(take @layers, @twos)) }

// Returns the limbs of the number without its factors of 2. They may have zeros at the top.
pub fn Packed.odd_part(take self) -> List<u64> { layers.product(take @layers, 0) }

// The number's value, for claims.
pub spec fn Packed.value(self) -> Int { value_of_layers(@layers) * big.power(2, @twos) }

pub spec fn Packed.is_positive(self) -> Bool {
  @twos >= 0 and every layer in @layers {
    every word in layer { word > 0 }
  }
}

pub spec fn value_of_layers(all: [List<u64>]) -> Int {
  claim result >= 0

  if all.size == 0 { return 1 }
  upper = value_of_layers(all[1..])
  upper * upper * valuation.product_of_words(all[0])
}
