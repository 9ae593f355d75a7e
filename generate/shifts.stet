// Says when it's too slow to insert and remove items, each of which shifts the rest of its list.

// Shifting this many items in all takes a receiver about a tenth of a second.
const max_shifted_items = 100_000_000

pub fn are_slow(count: Size, list_size: Size) -> Bool {
  list_size > 0 and count > max_shifted_items / list_size
}
