// Decides when a patch gives up bytes to be quick.
//
// An insertion or a removal shifts the rest of its list or object, so many of them in a large one
// take quadratic time, for the receiver and for `diff`'s own check. Each rule here says which ones
// it avoids, what's done instead, and at what price. Those that the new document itself calls for
// are made however long they take.

import ./outline { Node, Shape }

// Shifting this many items in all takes a receiver about a fifth of a second.
const max_shifted_items = 500_000_000

// Inserting a member takes about as long as this many insertions into a list of the same size.
const member_weight = 8

// An item may be moved or copied in any number if its list has no more than this many items for
// each of its bytes. The time is then still in proportion to the bytes that it saves.
const max_items_per_byte = 250

// This many spare copies are quick to add to any document's top level, and to take away again.
const max_loose_spares = 200

// This many copies are quick to insert into any object.
const max_inserted_copies = 200

// An object with this many members is quick to shift any number of times.
const max_narrow_members = 200

// Returns true if it's slow to make this many insertions or removals among this many items.
fn are_slow(count: Size, list_size: Size) -> Bool {
  list_size > 0 and count > max_shifted_items / list_size
}

// Avoids the insertions and removals that chance matches among a list's repeated values lead to.
// Instead, its items are lined up at a few offsets, which takes a few more replaces.
pub fn prefers_replaces(insertions_and_removals: Size, list_size: Size) -> Bool {
  are_slow(insertions_and_removals, list_size)
}

// Avoids moving or copying an item in place of another, which takes an insertion and a removal.
// Instead, each of the list's `short_repeats` is edited or replaced where it stands. The price is
// that it may be sent though the receiver has an equal one, which can triple the patch.
pub fn changes_repeats_in_place(changed_items: Size, list_size: Size) -> Bool {
  are_slow(2 * changed_items, list_size)
}

// Avoids copying `short_repeats` one by one into a list that's sent because its edits were too
// long, where each would shift the items that came with it. Instead they come with it too, at the
// price of their bytes.
pub fn sends_repeats_with_list(copies: Size, list_size: Size) -> Bool {
  are_slow(copies, list_size - copies)
}

// Returns false if that rule can't apply to the list, so that its copies needn't be counted. The
// most items are shifted when half are copies.
pub fn may_send_repeats_with_list(list_size: Size) -> Bool {
  sends_repeats_with_list(list_size / 2, list_size)
}

// Avoids inserting copied members into an object that's sent. Instead it arrives with a null for
// each copy to overwrite, which can make the patch a third longer.
pub fn reserves_members(copies: Size, member_count: Size) -> Bool {
  copies > max_inserted_copies and are_slow(member_weight * copies, member_count)
}

// Avoids shifting the document's top level as each spare copy comes and goes. Instead they wait in
// one list there, the shelf. The price is adding and removing that, and a longer path for each.
pub fn shelves_spares(spares: Size) -> Bool { spares > max_loose_spares }

// Avoids removing a member so that a patch with tests can move another value to its name. Instead
// the member is tested and overwritten, where that's safe. This costs nothing, and saves the
// remove.
pub fn overwrites_members(member_count: Size) -> Bool { member_count > max_narrow_members }

// Returns the shapes of the items that repeat in a list, and are too short to be worth shifting it.
// An equal item elsewhere is no sign that one of these has moved.
pub fn short_repeats(items: [Node]) -> Set<Shape> {
  var seen = Set<Shape>(), repeats = Set<Shape>()
  for item in items {
    if item.size >= items.size / max_items_per_byte { continue }
    if seen.has(item.shape) { _ = repeats.add(item.shape) } else { _ = seen.add(item.shape) }
  }

  repeats
}
