// Finds the residue of a sum of terms, without any long arithmetic.
//
// Let D be the part of the terms' least common denominator that's made of m's primes. Each term
// times D has a residue modulo m * D, so their total does too. The sum has a residue exactly when D
// divides that total, and it's the quotient.

import parallel
import ./modular { Ratio }
import ./moduli { Factored }
import ./problem { Problem }
import ./small
import ./spans { Product }
import ./steps { Term }
import ./units { Finder }

// A term times D is its unit times this weight, which has its sign.
data Weighted { magnitude: read Product, weight: u64 }

// Returns none if m * D doesn't fit in an Int.
pub fn residue(terms: [Term], modulus: Factored) -> Int? fails Problem {
  depths = modulus.powers.map(power => depth_of(terms, power.prime))
  wide = try modulus.raised(depths)

  // A term that the modulus divides may be far too large for its unit to be found.
  var kept = List<Weighted>()
  kept.reserve_exact(terms.size)
  for at, weight in parallel.map(terms, term => weight_of(term, depths, wide)) {
    if weight != 0 {
      kept.push(Weighted { magnitude: terms[at].magnitude, weight })
    }
  }

  if kept.is_empty() { return 0 }

  // The first term's unit may take the longest, and has no effect on what divides the total.
  var finder = Finder.new(wide)
  over_first = over_first_unit(kept, edit finder)
  for at, power in modulus.powers {
    if over_first.above % u64(power.prime.pow(Int(depths[at]))) != 0 {
      fail :no_residue(power.prime)
    }
  }

  if over_first.above == 0 { return 0 }
  total = over_first.times(finder.unit_of(kept[0].magnitude.runs()), wide.value)
  Int(wide.divided(total) / (wide.value / modulus.value))
}

// Returns a prime's exponent in the terms' least common denominator.
fn depth_of(terms: [Term], prime: Int) -> i128 {
  parallel.reduce(
    terms,
    i128(0),
    (depth, term) => if term.magnitude.is_plainly_whole {
      depth
    } else {
      max(depth, -small.exponent_in(term.magnitude.spans(), prime))
    },
    (a, b) => max(a, b),
  )
}

fn weight_of(term: Term, depths: [i128], wide: Factored) -> u64 {
  var weight = if term.is_negative { wide.value - 1 } else { 1 }
  for at, power in wide.powers {
    exponent = small.exponent_in(term.magnitude.spans(), power.prime) + depths[at]
    weight = modular.times(weight, modular.pow(u64(power.prime), exponent, wide.value), wide.value)
  }

  weight
}

// Returns the total, divided by the first term's unit. It goes by the steps from each term to the
// next, which in a series are a few numbers, however large the terms are.
fn over_first_unit(terms: [Weighted], edit finder: Finder) -> Ratio {
  modulus = finder.modulus.value

  // The total has the same denominator as the latest unit.
  var unit = Ratio {}, total = terms[0].weight
  for at in 1..terms.size {
    step = unit_of_step(terms[at - 1].magnitude, terms[at].magnitude, edit finder)
    unit = unit.times(step, modulus)
    total = modular.plus(
      modular.times(total, step.below, modulus),
      modular.times(unit.above, terms[at].weight, modulus),
      modulus,
    )
  }

  Ratio { above: total, below: unit.below }
}

fn unit_of_step(from: Product, to: Product, edit finder: Finder) -> Ratio {
  step = spans.quotient(to.spans(), from.spans()) catch _ {
    // Each term's powers fit in an Int, though their differences don't.
    (before, after) = (finder.unit_of(from.runs()), finder.unit_of(to.runs()))
    return after.times(before.flipped(), finder.modulus.value)
  }

  finder.unit_of(step)
}
