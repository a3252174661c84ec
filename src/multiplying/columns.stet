// Shares a list among cores by columns, when it's read as up to eight blocks of equal length.

import parallel

// Calls `visit` with each piece's number, its equal share of `extra`, and that piece of all eight
// blocks, of which any that are missing are empty. There's a piece for each of the `results`.
pub fn each<T: Plain, U: Plain, R: Plain>(
  edit items: [T],
  size: Int,
  edit extra: [U],
  edit results: [R],
  visit: pure fn(
    Int,
    edit [U],
    edit [T],
    edit [T],
    edit [T],
    edit [T],
    edit [T],
    edit [T],
    edit [T],
    edit [T],
  ) -> R,
) {
  require results.size > 0, size % results.size == 0, 4 * size <= items.size <= 8 * size

  (fifth, sixth, seventh) =
    (min(5 * size, items.size), min(6 * size, items.size), min(7 * size, items.size))
  in_blocks(
    edit items[..size],
    edit items[size..2 * size],
    edit items[2 * size..3 * size],
    edit items[3 * size..4 * size],
    edit items[4 * size..fifth],
    edit items[fifth..sixth],
    edit items[sixth..seventh],
    edit items[seventh..],
    edit extra,
    edit results,
    visit,
  )
}

fn in_blocks<T: Plain, U: Plain, R: Plain>(
  edit a: [T],
  edit b: [T],
  edit c: [T],
  edit d: [T],
  edit e: [T],
  edit f: [T],
  edit g: [T],
  edit h: [T],
  edit extra: [U],
  edit results: [R],
  visit: pure fn(
    Int,
    edit [U],
    edit [T],
    edit [T],
    edit [T],
    edit [T],
    edit [T],
    edit [T],
    edit [T],
    edit [T],
  ) -> R,
) {
  (count, piece, share) = (results.size, a.size / results.size, extra.size / results.size)
  parallel.each_index(count, at => {
    results[at] = visit(
      at,
      edit extra.chunk(at, share),
      edit a.chunk(at, piece),
      edit b.chunk(at, piece),
      edit c.chunk(at, piece),
      edit d.chunk(at, piece),
      edit e.chunk(at, min(piece, e.size)),
      edit f.chunk(at, min(piece, f.size)),
      edit g.chunk(at, min(piece, g.size)),
      edit h.chunk(at, min(piece, h.size)),
    )
  })
}

// Like `each`, for a visit that needs only the blocks.
pub inline fn each_of<T: Plain>(
  edit items: [T],
  size: Int,
  count: Int,
  visit: pure fn(
    Int,
    edit [T],
    edit [T],
    edit [T],
    edit [T],
    edit [T],
    edit [T],
    edit [T],
    edit [T],
  ),
) {
  var no_extra = List<u8>(), done = List.filled(count, false)
  each(
    edit items,
    size,
    edit no_extra,
    edit done,
    (at, edit _, edit a, edit b, edit c, edit d, edit e, edit f, edit g, edit h) => {
      visit(at, edit a, edit b, edit c, edit d, edit e, edit f, edit g, edit h)
      true
    },
  )
}
