// Finds n! without its factors of a prime p, modulo p^e, in a time that depends on p and not on n.
//
// Taking p out of each of its multiples leaves (n / p)!, so the work is in multiplying the other
// numbers. Those are taken in blocks whose size is a power of p. The product of a block that starts
// after x is a polynomial in x, of which only the first few coefficients matter, since x is a
// multiple of the size and its higher powers are 0 modulo p^e. That's also true of 2, 4 or 2^60
// blocks together, and each of those polynomials gives the next.

import parallel
import ../primes/powers { PrimePower }
import ./modular
import ./remainders

// The coefficients of 1, x, x^2 and so on.
type Polynomial = List<u64>

// A block has `size` numbers, and a polynomial has `length` coefficients.
pub type Shape {
  pub readonly prime: Int,
  pub readonly modulus: u64,
  size: Int,
  length: Int,
  stride: Int,
}

// A small prime's blocks have up to this many numbers, as larger blocks need fewer coefficients.
const usual_size = 1024

// The product of the start of a block is kept at each multiple of the stride.
const least_stride = 8
const most_starts = 1 << 16

pub fn Shape.new(power: PrimePower) -> Shape {
  (prime, exponent) = (power.prime, Int(power.exponent))
  var size = prime, factors = 1
  while size <= usual_size / prime { (size, factors) = (size * prime, factors + 1) }
  Shape {
    prime,
    modulus: u64(prime.pow(exponent)),
    size,
    length: exponent.ceil_div(factors),
    stride: max(least_stride, size.ceil_div(most_starts)),
  }
}

// A block is then just the numbers below an odd prime, wherever it starts.
fn Shape.is_plain(self) -> Bool { @length == 1 and @size == @prime }

// Returns the product of x + n, for each n above `after` and up to `last` that the prime doesn't
// divide. They have to be within a block.
fn Shape.polynomial(self, after: Int, last: Int) -> Polynomial {
  if @is_plain() {
    return [remainders.of_range(after, min(last, @prime - 1), @modulus)]
  }

  var product = Polynomial.filled(@length, 0)
  product[0] = 1
  for n in after + 1..=last {
    if n >= @prime and n % @prime == 0 { continue }
    for at in reverse 1..@length {
      product[at] = @times_plus(product[at], u64(n), product[at - 1])
    }

    product[0] = modular.times(product[0], u64(n), @modulus)
  }

  product
}

inline fn Shape.times_plus(self, a: u64, b: u64, added: u64) -> u64 {
  modular.plus(modular.times(a, b, @modulus), added, @modulus)
}

fn Shape.times(self, a: [u64], b: [u64]) -> Polynomial {
  List.filled_by(@length, power => {
    var total: u64 = 0
    for at in 0..=power { total = @times_plus(a[at], b[power - at], total) }
    total
  })
}

// Puts x + `distance` in place of x. The distance has to be a multiple of the size, so that the
// coefficients that were dropped still don't matter.
fn Shape.shifted(self, original: [u64], distance: Int) -> Polynomial {
  var polynomial = copy original
  for done in 0..@length {
    for at in reverse done..@length - 1 {
      polynomial[at] = @times_plus(polynomial[at + 1], u64(distance), polynomial[at])
    }
  }

  polynomial
}

// Returns `factor` times the polynomial's value at x.
fn Shape.times_value(self, factor: u64, polynomial: [u64], x: Int) -> u64 {
  var value = polynomial[@length - 1]
  for at in reverse 0..@length - 1 { value = @times_plus(value, u64(x), polynomial[at]) }
  modular.times(factor, value, @modulus)
}

// Item k of `starts` is for the first k strides of a block, and that of `doublings` for 2^k blocks.
pub type Blocks { pub readonly shape: Shape, starts: List<Polynomial>, doublings: List<Polynomial> }

pub fn Blocks.new(shape: Shape) -> Blocks {
  strides = parallel.filled_by(shape.size.ceil_div(shape.stride), at => {
    after = at * shape.stride
    shape.polynomial(after, after + min(shape.stride, shape.size - after))
  })

  var starts = List<Polynomial>(), product = shape.polynomial(0, 0)
  for stride in strides {
    starts.push(product)
    product = shape.times(product, stride)
  }

  var doublings = List<Polynomial>()
  for bit in 0..u64(Int.max_value() / shape.size).bit_width() {
    doubled = shape.times(product, shape.shifted(product, shape.size << bit))
    doublings.push(replace(edit product, doubled))
  }

  Blocks { shape, starts, doublings }
}

// Returns n! without its factors of the prime.
pub fn Blocks.factorial(self, n: Int) -> u64 {
  var total: u64 = 1, rest = n
  while rest > 1 {
    total = modular.times(total, @others_up_to(rest), @shape.modulus)
    rest /= @shape.prime
  }

  total
}

// Multiplies the numbers up to n that the prime doesn't divide.
fn Blocks.others_up_to(self, n: Int) -> u64 {
  var total: u64 = 1, done = 0, blocks_left = n / @shape.size
  while blocks_left != 0 {
    bit = blocks_left.trailing_zeros()
    total = @shape.times_value(total, @doublings[bit], done)
    (done, blocks_left) = (done + (@shape.size << bit), blocks_left & (blocks_left - 1))
  }

  strides = (n - done) / @shape.stride
  total = @shape.times_value(total, @starts[strides], done)
  @shape.times_value(total, @shape.polynomial(strides * @shape.stride, n - done), done)
}

// These return about how many nanoseconds `Blocks.new` and `Blocks.factorial` take on one core.
pub fn Shape.cost(self) -> F64 {
  F64(@size) * @cost_per_number() + F64(@size / @stride + 64 * @length) * 100.0
}

pub fn Shape.factorial_cost(self, n: Int) -> F64 {
  bits = u64(n).bit_width()
  each = F64(bits / 4 * @length) * modular.cost + F64(@stride / 2) * @cost_per_number() + 50.0
  F64(bits.ceil_div(u64(@prime).bit_width())) * each
}

fn Shape.cost_per_number(self) -> F64 {
  if @is_plain() { 1.0 } else { F64(@length) * modular.cost }
}
