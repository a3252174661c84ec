// There are few kinds, so that bundles often come twice on one side or both.
type Kind = Int where 1 <= it <= 4

fn bundles_of(kinds: [Kind]) -> List<Bundle> {
  kinds.map(kind => Bundle.new(List.filled(kind, Span { after: 0, last: kind, power: 1 })))
}

test "each copy of a bundle is paired with at most one on the other side" (
  a: List<Kind>,
  b: List<Kind>,
) {
  (first, second) = (bundles_of(a), bundles_of(b))
  (only_first, only_second) = unshared(first, second)
  var count = 0
  for kind in 1..=4 {
    extra = a.count(each => each == kind) - b.count(each => each == kind)
    expect only_first.count(bundle => bundle.spans.size == kind) == max(0, extra)
    expect only_second.count(bundle => bundle.spans.size == kind) == max(0, -extra)
    count += extra.abs() * kind
  }

  expect distance(first, second) == count
}

test "a catalog empties the entries that are no longer needed, and moves none" {
  var catalog = Catalog.new()
  for bundle in bundles_of([1, 2, 3, 2, 4]) { catalog.add(bundle) }
  needed = [bundles_of([4, 2]), bundles_of([2])]
  catalog.keep_only(needed, all => all[..])
  expect catalog.entries.map(entry => entry.size) == [0, 2, 0, 4]
  expect needed[0].map(bundle => catalog.place_of(bundle)) == [3, 1]
}
