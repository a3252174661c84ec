type End = Int where 0 <= it <= 3000
data Choice { n: End, k: End, power: i8, weight: u64 }
type Choices = List<Choice> where 1 <= it.size <= 12

fn size_for(products: [Product]) -> Int? {
  table_size(products.map(product => Weighted { magnitude: product, weight: 1 }), Catalog.new())
}

test "a table of any size gives the same total as the steps" (choices: Choices, size: End) {
  products = choices.map(choice => {
    var product = Product.binomial(max(choice.n, choice.k), min(choice.n, choice.k))
    if choice.power != 0 { product.raise(choice.power) }
    product
  })

  for value in [2, 10.pow(18), 1009.pow(3), 614_889_782_588_491_410, (1 << 61) - 1] {
    wide = Factored.new(value)
    terms = List.filled_by(choices.size, at => {
      Weighted { magnitude: products[at], weight: choices[at].weight % wide.value }
    })

    var finder = Finder.new(wide)
    stepped = by_steps(terms, edit finder).times(finder.unit_of(products[0].runs()), wide.value)
    expect wide.divided(by_table(terms, Catalog.new(), size, wide)) == wide.divided(stepped)
  }
}

test "a table is made for terms that are far apart, and not for a short series" {
  n = 5_000_000
  expect size_for(List.filled_by(100, k => Product.binomial(n, n / 2 + k))) is none
  expect size_for(List.filled_by(100, k => Product.binomial(n, k % 2 * n / 2))) == n + 1
  expect size_for(List.filled_by(100, k => Product.binomial(10 * n, k * 1000))) is none
}
