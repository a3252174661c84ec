// A whole number on its way from prime powers to digits.
//
// A prime is put in layer k if bit k of its exponent is set. The number is then
// ((… * layer 2)^2 * layer 1)^2 * layer 0, so that all the primes share their squarings.

import big { Nat }
import ./limbs
import ./multiply
import ./powers { PrimePower }
import ./tree

pub type Packed {
  // The exponent of 2, which takes only a shift.
  pub readonly twos: i128 = 0,
  // Each word is the product of as many odd primes as fit in it.
  pub readonly layers: List<List<u64>> = [],
  // The number's base-2 logarithm, as nearly as floats give it.
  pub readonly log2: F64 = 0.0,
}

pub fn Packed.one() -> Packed { Packed {} }

pub fn Packed.is_one(self) -> Bool { @twos == 0 and @layers.is_empty() }

// Packs the primes whose exponents are positive, and leaves out the rest.
pub fn numerator_of(powers: [PrimePower]) -> Packed { pack(powers, 1) }

// Packs the primes whose exponents are negative, as positive powers.
pub fn denominator_of(powers: [PrimePower]) -> Packed { pack(powers, -1) }

inline fn pack(powers: [PrimePower], sign: Int) -> Packed {
  var packed = Packed.one()
  for power in powers {
    exponent = power.exponent * sign
    if exponent <= 0 { continue }
    if power.prime == 2 {
      packed.twos = exponent
    } else {
      packed.add_odd(u64(power.prime), exponent)
    }
  }

  for layer in reverse packed.layers {
    packed.log2 = 2.0 * packed.log2 + layer.sum(word => F64(word).log2())
  }

  packed.log2 += F64(packed.twos)
  packed
}

inline fn Packed.add_odd(edit self, prime: u64, exponent: i128) {
  var bits = exponent, level = 0
  while bits > 0 {
    if level == @layers.size { @layers.push([]) }
    if bits & 1 == 1 {
      edit layer = @layers[level]
      if edit layer.last() is some(word) and word.checked_mul(prime) is some(fuller) {
        word = fuller
      } else {
        layer.push(prime)
      }
    }

    (bits, level) = (bits >> 1, level + 1)
  }
}

// Multiplies this number by another.
pub fn Packed.absorb(edit self, other: Packed) {
  @twos += other.twos
  @log2 += other.log2
  @layers.grow_to(other.layers.size, [])
  for level, layer in other.layers { @layers[level].extend(layer) }
}

pub fn Packed.expand(self) -> Nat {
  var number: List<u64> = [1]
  for level in reverse 1..@layers.size {
    number = multiply.scale(squared(number), tree.product(@layers[level]), 0)
  }

  // The factors of 2 go in with the last layer, which is usually far shorter than the rest.
  var last = tree.product(if @layers.is_empty() { [] } else { @layers[0] })
  carry = limbs.scale(edit last, u64(1) << Int(@twos % 64))
  if carry > 0 { last.push(carry) }
  limbs.trimmed(multiply.scale(squared(number), last, Int(@twos / 64)))
}

fn squared(take number: List<u64>) -> List<u64> { multiply.square(limbs.trimmed(number).limbs) }
