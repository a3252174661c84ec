// The complex roots of unity that fourier.stet needs, each as near as floats can be.
//
// Node 1 has the angle pi/2, and the children 2n and 2n + 1 of a node have half of its angle, and
// that plus pi. A node's root has half of its angle too.

import big { Nat }

pub const node_bits = 14
const node_count = 1 << node_bits

// The nodes that are split in four also need their first child's root cubed.
const cubed_count = node_count / 16

pub const real: List<F64> = nodes.map(root => root.0)
pub const imaginary: List<F64> = nodes.map(root => root.1)

pub const cubes: List<(F64, F64)> =
  List.filled_by(cubed_count, node => root_at(3 * angle_of(max(1, node)) / 4))

const nodes: List<(F64, F64)> =
  List.filled_by(node_count, node => root_at(angle_of(max(1, node)) / 2))

// Angles are counted in whole numbers, of which a full turn has 2 to this power.
const turn_bits = node_bits + 2

fn angle_of(node: Int) -> Int {
  require node >= 1

  var angle = 1 << (turn_bits - 2)
  for bit in reverse 0..u64(node).bit_width() - 1 {
    angle = angle / 2 + (((node >> bit) & 1) << (turn_bits - 1))
  }

  angle
}

// Library sines may be a bit or two off, so these are worked out in whole numbers of 2^-62.
const point = 62

data Fixed { cosine: Int, sine: Int }

fn Fixed.times(self, other: Fixed) -> Fixed {
  Fixed {
    cosine: Int((i128(@cosine) * other.cosine - i128(@sine) * other.sine) >> point),
    sine: Int((i128(@cosine) * other.sine + i128(@sine) * other.cosine) >> point),
  }
}

// Item b is for the angle 2^b, and comes from halving a right angle with ample precision.
const doublings: List<Fixed> = {
  one = Nat.from_u64(1).shl(2 * point)
  var cosine = Nat.zero(), found = List<Fixed>()
  found.extend([Fixed { cosine: -(1 << point), sine: 0 }, Fixed { cosine: 0, sine: 1 << point }])
  while found.size < turn_bits {
    sine = (one.checked_sub(cosine) else panic("no cosine is above 1")).shl(2 * point - 1).sqrt()
    cosine = one.add(cosine).shl(2 * point - 1).sqrt()
    found.push(Fixed { cosine: shortened(cosine), sine: shortened(sine) })
  }

  found.reversed()
}

fn shortened(n: Nat) -> Int {
  n.shr(point).to_integer().to_int() else panic("it's at most 2^62")
}

// Each product loses at most 3 * 2^-62, so the floats are within 0.8 * 2^-53 of the true root.
fn root_at(angle: Int) -> (F64, F64) {
  var root = Fixed { cosine: 1 << point, sine: 0 }
  for bit, doubling in doublings {
    if (angle >> bit) & 1 == 1 { root = root.times(doubling) }
  }

  (F64(root.cosine) / F64(1 << point), F64(root.sine) / F64(1 << point))
}
