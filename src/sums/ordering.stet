// Puts a sum's terms in an order whose steps are short, if they take turns or are scattered.
//
// Each term hangs from the nearest of some recent ones, which makes a tree with a branch for each
// series. Going through that a branch at a time takes each of its steps at most twice.
//
// An *order* is a list of the terms' indexes. The distances here only choose one, and can't change
// an answer.

import parallel
import ../expanding/sizes
import ../formulas/bundles { Bundle }
import ../formulas/runs { Run }
import ../formulas/spans
import ../problem { Problem }
import ./steps { Term }

// Terms that are up to this many factors apart are as close as is worth getting them.
const near = 16.0

// This many series can take turns.
const most_branches = 32

// Returns the same terms in a much better order, if it finds one. It fails if it sees that they're
// too far apart for `max_bits` in any order.
pub fn improved(terms: [Term], max_bits: Int) -> List<Term>? fails Problem {
  claim if fails { fails :too_large(max_bits) }
  claim if succeeds and result is some(found) { is_permutation(found, terms) }

  // Whether a step's powers overflow depends on the order, so such terms keep theirs.
  if terms.size < least_terms or terms.any(term => term.magnitude.is_near_overflow()) {
    return none
  }

  check_some_steps(terms, max_bits)

  listed = List.filled_by(terms.size, at => at)
  stretches = listed.chunks(max(least_stretch, terms.size / most_stretches)).list()
  lengths = parallel.map(stretches, stretch => length_of(stretch, terms))
  if lengths.sum() <= near * F64(terms.size) { return none }
  if stretches.size > 1 and not is_promising(stretches, lengths, terms) { return none }
  arranged(terms, try shortened(listed, lengths.sum(), terms))
}

const least_terms = 8
const least_stretch = 128
const most_stretches = 32

// Most lists can't be improved, and two samples show that for little work. The worst stretch shows
// series that take turns, and terms from all over show a row that's gone through several times.
fn is_promising(stretches: [[Int]], lengths: [F64], terms: [Term]) -> Bool {
  worst = lengths.find_max_by(length => length) else return false
  if shortened(stretches[worst], lengths[worst], terms) is not none { return true }
  spread = List.filled_by(terms.size / stretches.size, at => at * stretches.size)
  shortened(spread, length_of(spread, terms), terms) is not none
}

// A sum that would be refused at once shouldn't wait for its order.
fn check_some_steps(terms: [Term], max_bits: Int) fails Problem {
  // If the terms come in pairs, an even stride would see only the steps within a pair, and none of
  // those between pairs.
  odd_stride = max(least_terms, terms.size / most_stretches) | 1
  for at in 1..terms.size by odd_stride {
    step = spans.quotient(terms[at].magnitude, terms[at - 1].magnitude) catch _ {
      panic("no term is near overflow")
    }

    size = sizes.of_runs(step)
    if size.surely_exceeds(:bits(max_bits)) or size.negated().surely_exceeds(:bits(max_bits)) {
      fail :too_large(max_bits)
    }
  }
}

// This sorts the terms by their places, so that no order could lose or repeat one.
fn arranged(terms: [Term], order: [Int]) -> List<Term> {
  from terms
  claim is_permutation(result, terms)

  var placed = terms.map(term => (0, term))
  for place, at in order { placed[at].0 = place }
  placed.sort_by_int(each => each.0)
  placed.map(each => each.1)
}

// Returns an order of the same terms whose steps add up to under half of `length`, if it finds one.
fn shortened(order: [Int], length: F64, terms: [Term]) -> List<Int>? {
  var best = by_branches(order, terms), best_length = length_of(best, terms)
  if best_length > near * F64(order.size) {
    // Scattered series take turns once they're sorted.
    var keyed = parallel.map(order, at => (Outline.of(terms[at]).bulk(), at))
    parallel.sort_by(edit keyed, each => each.0)
    other = by_branches(keyed.map(each => each.1), terms)
    other_length = length_of(other, terms)
    if other_length < best_length { (best, best_length) = (other, other_length) }
  }

  if 2.0 * best_length < length { best } else { none }
}

// Adds up the steps from each term to the next.
fn length_of(order: [Int], terms: [Term]) -> F64 {
  var length = 0.0, previous = Outline.of(terms[order[0]])
  for at in order[1..] {
    outline = Outline.of(terms[at])
    length += outline.distance_to(previous)
    previous = outline
  }

  length
}

// Lists each term, and then all that hangs from it.
fn by_branches(order: [Int], terms: [Term]) -> List<Int> {
  parents = parents_of(order.map(at => terms[at]))
  var counts = List.filled(order.size, 1)
  for at in reverse 1..order.size { counts[parents[at]] += counts[at] }

  // `next_places` has where each term's next branch goes.
  var found = copy order, next_places = List.filled(order.size, 1)
  for at in 1..order.size {
    place = next_places[parents[at]]
    found[place] = order[at]
    next_places[parents[at]] = place + counts[at]
    next_places[at] = place + 1
  }

  found
}

// The end of a branch so far.
type Tip { at: Int, outline: Outline }

// Returns the earlier term that each hangs from, apart from the first.
fn parents_of(terms: [Term]) -> List<Int> {
  var parents = List.filled(terms.size, 0), tips = List<Tip>()
  for at, term in terms {
    outline = Outline.of(term)
    var least = F64.infinity(), nearest = 0
    for place, tip in reverse tips {
      distance = outline.distance_to(tip.outline)
      if distance < least { (least, nearest, parents[at]) = (distance, place, tip.at) }
      if least <= near { break }
    }

    // After a longer step, the tip may still be the end of another series.
    if least <= near {
      _ = tips.remove(nearest)
    } else if tips.size == most_branches {
      _ = tips.remove(0)
    }

    tips.push(Tip { at, outline })
  }

  parents
}

// A term whose loose spans are canceled, so that it hardly matters how it was written.
type Outline { runs: List<Run>, bundles: [Bundle] }

fn Outline.of(term: Term) -> Outline {
  canceled = spans.canceled_quotient(term.magnitude.loose(), []) catch _ {
    panic("no term is near overflow")
  }

  Outline { runs: canceled, bundles: term.magnitude.bundles() }
}

// Returns about how many factors it has, counting repeats, and where its longest run is. One or the
// other changes steadily along most series.
fn Outline.bulk(self) -> (i128, i128) {
  count = @runs.sum(run => i128(run.power).abs() * run.size()) + @bundles.sum(Bundle.factor_count)
  (count, @runs.max_by(Run.size).map(run => i128(run.after) + run.last) else 0)
}

// Returns about how many factors lead from one term to another, counting repeats.
fn Outline.distance_to(self, other: Outline) -> F64 {
  F64(bundles.distance(@bundles, other.bundles)) + distance(@runs, other.runs)
}

// Adds up how much each number's power differs.
fn distance(a: [Run], b: [Run]) -> F64 {
  var total = 0.0, after = 1, i = 0, j = 0
  while i < a.size or j < b.size {
    ((a_power, a_last), (b_power, b_last)) = (level_of(a[i..], after), level_of(b[j..], after))
    last = min(a_last, b_last)
    total += F64((a_power - b_power).abs()) * F64(last - after)
    after = last
    if a.get(i)?.last == last { i += 1 }
    if b.get(j)?.last == last { j += 1 }
  }

  total
}

// Returns the power of the next number above `after`, and the last number before that changes. No
// run can end below that number.
inline fn level_of(later: [Run], after: Int) -> (Int, Int) {
  run = later.first() else return (0, Int.max_value())
  if after < run.after { (0, run.after) } else { (run.power, run.last) }
}
