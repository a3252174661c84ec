// Adds up a series whose terms are each a few small factors away from the one before.
//
// Following every prime's exponent through those steps finds the least that it reaches, and so the
// factor that the terms share. Only the first term is then multiplied out, without that factor.

import big { Integer }
import ./small { Ledger }
import ./spans { Product, Span }
import ./steps { Factor, Term, Trail }
import ./walk

// Returns the shared factor and the rest, unless the steps aren't small, or the rest may be too
// long for `max_bits` or for a walk.
pub simd fn add_short(terms: [Term], max_bits: Int) -> (Product, Integer)? {
  require not terms.is_empty()

  var ledger = Ledger.new(), trail = Trail.new(terms.size), factors = List<Factor>()
  factors.reserve(16)
  trail.push([], terms[0].is_negative)
  for at in 1..terms.size {
    if not steps.find(terms[at - 1].magnitude.spans(), terms[at].magnitude.spans(), edit factors) {
      return none
    }

    if not ledger.record(factors) { return none }
    trail.push(factors, terms[at].is_negative)
  }

  first = ledger.first_term()
  first_bits = first.most_bits()
  bits = (F64(first_bits) + trail.log2_of_total()).to_int_clamped(0, 1 << 32) + 2
  if bits > min(max_bits, 64 * walk.most_limbs) { return none }

  var removed = List<Span>()
  removed.reserve_exact(terms[0].magnitude.spans().size + 32 * first.size)
  first.each_power((prime, exponent) => {
    removed.push(Span { after: prime - 1, last: prime, power: -exponent })
  })

  shared_factor = try terms[0].magnitude.times_primes(removed)
  rest = walk.total(trail.moves, first.odd_part(first_bits), first.twos(), bits.ceil_div(64))
  (shared_factor, rest)
}
