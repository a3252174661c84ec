import random
import ../formulas/spans { Product, Span }

fn terms_of(products: [Product]) -> List<Term> {
  products.map(product => Term { is_negative: false, magnitude: product })
}

fn listed_length(terms: [Term]) -> F64 { length_of(List.filled_by(terms.size, at => at), terms) }

data Choice { after: u8, size: u8, power: i8 }

fn spans_of(choices: [Choice]) -> List<Span> {
  choices.map(each => Span {
    after: each.after,
    last: Int(each.after) + each.size,
    power: each.power,
  })
}

test "a distance is the count of factors in the quotient" (a: List<Choice>, b: List<Choice>) {
  (from, to) = (spans_of(a), spans_of(b))
  expect distance(spans.canceled_quotient(from, []), spans.canceled_quotient(to, []))
    == F64(spans.canceled_quotient(from, to).sum(run => run.power.abs() * run.size()))
}

test "rows that take turns, or are shuffled, end up nearly as close as in order" {
  (count, is_shuffled) = (each(2, 3, 10, 30), each(false, true))
  var products = List.filled_by(300 * count, at => {
    Product.binomial(5000 * (1 + at % count), 1000 + at / count)
  })

  var rng = random.new(count)
  if is_shuffled { rng.shuffle(edit products) }
  terms = terms_of(products)
  found = improved(terms, Int.max_value()) else panic("there's a better order")
  expect found.size == terms.size and listed_length(found) <= F64(2 * count * (600 + 2000))
}

test "so does a row that's gone through several times" {
  products = List.filled_by(10_001, at => Product.binomial(50_000, 19 * at % 10_001))
  found = improved(terms_of(products), Int.max_value()).map(better => listed_length(better))
  expect found is some(length) and length <= 2.0 * 20_000.0
}

test "a list keeps its order if that's good, or if another could overflow" {
  var products = List.filled_by(300, at => Product.binomial(100_000, 100 * at))
  expect improved(terms_of(products), Int.max_value()) is none

  var rng = random.new(1)
  rng.shuffle(edit products)
  expect improved(terms_of(products), Int.max_value()) is not none
  expect improved(terms_of(products), 100) fails :too_large(100)
  products[7].raise(1 << 62)
  expect improved(terms_of(products), 100) is none
}
