// Says when it's too slow to insert and remove items, each of which shifts the rest of its list.

import ./outline { Node, Shape }

// Shifting this many items in all takes a receiver about a fifth of a second.
const max_shifted_items = 500_000_000

// An item may be moved or copied in any number if its list has no more than this many items for
// each of its bytes. The time is then still in proportion to the bytes that it saves.
const max_items_per_byte = 250

pub fn are_slow(count: Size, list_size: Size) -> Bool {
  list_size > 0 and count > max_shifted_items / list_size
}

// Returns the shapes of the items that repeat in a list, and are too short to be worth shifting it.
// An equal item elsewhere is no sign that one of these has moved.
pub fn short_repeats(items: [Node]) -> Set<Shape> {
  var seen = Set<Shape>(), repeats = Set<Shape>()
  for item in items {
    if item.size >= items.size / max_items_per_byte { continue }
    if seen.has(item.shape) { _ = repeats.add(item.shape) } else { _ = seen.add(item.shape) }
  }

  repeats
}
