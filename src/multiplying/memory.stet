// Gets memory for long numbers and their transforms.

// The allocator keeps a freed block that's under this many bytes, in case one like it is wanted
// later. A larger one goes back to the system, and only costs the pages that are written to.
const least_returned_bytes = 32 << 20

// From this many bytes on, a block is better returned than kept.
const most_kept_bytes = 4 << 20

const page_bytes = 2 << 20

// Returns how many items of this size to allocate, to hold `count` of them.
pub fn capacity_for(count: Int, item_bytes: Int) -> Int {
  require item_bytes > 0

  if count < most_kept_bytes / item_bytes {
    count
  } else {
    max(count, least_returned_bytes / item_bytes)
  }
}

pub inline fn zeros<T: Plain>(count: Int, zero: T, item_bytes: Int) -> List<T> {
  var items = List.filled(capacity_for(count, item_bytes), zero)
  items.truncate(count)
  items
}

// The system clears a page for every core that's first to write to it at the same time. Passes over
// columns would all race so, and this has just one core ask for each page. It overwrites some
// items.
pub fn touch<T: Plain>(edit items: [T], zero: T, item_bytes: Int) {
  page_size = page_bytes / item_bytes
  if items.size > page_size {
    items.parallel_chunks(page_size, (_, edit page) => { page[0] = zero })
  }
}

// Returns zeros for a product to be written to.
pub fn new_limbs(count: Int) -> List<u64> {
  var limbs = zeros(count, u64(0), 8)
  touch(edit limbs, 0, 8)
  limbs
}
