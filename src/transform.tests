import random

// Values are drawn from all that `forward` allows.
fn any_values(edit rng: random.Rng, size: Int) -> List<Residues> {
  List.filled_by(
    size,
    _ => residues.for_each_prime(prime => F64(rng.below(4 * Int(prime)) - 2 * Int(prime))),
  )
}

fn exact(x: F64) -> i128 { x.to_int() else panic("it's in range") }

// Checks item k of a convolution against its definition.
fn has_item(found: [Residues], a: [Residues], b: [Residues], k: Int) -> Bool {
  size = a.size
  [0, 1, 2, 3].all(lane => {
    var sum: i128 = 0
    for at in 0..size {
      sum += exact(a[at][lane]) * exact(b[(k - at).floor_mod(size)][lane])
    }

    prime = residues.primes[lane]
    item = found[(-k).floor_mod(size)][lane]
    item.abs() <= 2.0 * F64(prime) and (sum % prime * size - exact(item)) % prime == 0
  })
}

test "convolutions and squares match their definition, at every kind of size" (seed: u64) {
  var rng = random.new(seed)
  for bits in 2..=13 {
    size = 1 << bits
    (a, b) = (any_values(edit rng, size), any_values(edit rng, size))
    var product = copy a, transformed = copy b, squared = copy a
    forward(edit transformed)
    convolve(edit product, transformed)
    square(edit squared)

    expect transformed.all(value => value.all(x => x.abs() <= 2.0 * F64(1 << 48)))
    for k in [0, size - 1, rng.below(size)] {
      expect has_item(product, a, b, k) and has_item(squared, a, a, k)
    }
  }
}
