// Chooses how to add a sum's terms, by how far each is from the one before.

import big { Integer }
import ../expanding/expansion
import ../expanding/packed { Packed }
import ../formulas/spans { Product }
import ../problem { Problem }
import ./close_terms
import ./far_terms
import ./ordering
import ./splitting
import ./steps { Term }
import ./walk

// Returns the shared factor, and what it has to be multiplied by to give the sum.
pub fn add(terms: [Term], max_bits: Int) -> (Product, Integer) fails Problem {
  require not terms.is_empty()
  claim if succeeds and (far_terms.add never called or expansion.is_factoring_right(max_bits)) {
    steps.is_all_that_is_shared(result.0, terms)
  }

  if max_bits == 0 { fail :too_large(max_bits) }
  close_terms.add_short(terms, max_bits)
    else close_terms.add_long(terms, max_bits)
    else add_far_apart(terms, max_bits)
}

// Adds terms that aren't a few small factors apart, at least in the order that they're listed in.
fn add_far_apart(terms: [Term], max_bits: Int) -> (Product, Integer) fails Problem {
  require not terms.is_empty()
  claim if succeeds and (far_terms.add never called or expansion.is_factoring_right(max_bits)) {
    steps.is_all_that_is_shared(result.0, terms)
  }

  better = ordering.improved(terms, max_bits) else return far_terms.add(terms, max_bits)
  prove every prime: Int {
    steps.least_exponent(better, prime) == steps.least_exponent(terms, prime)
  }

  close_terms.add_long(better, max_bits) else far_terms.add(better, max_bits)
}

// None of the ways of adding has begun its long arithmetic. This is for claims.
pub spec fn has_not_begun() -> Bool {
  far_terms.total_of never called
    and Packed.odd_part never called
    and walk.total never called
    and splitting.total never called
}
