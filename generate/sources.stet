// Finds where a new value can be fetched from, so that the patch needn't carry it.

import ./outline { Outline, Shape }
import ./plan { Slot, SlotId }

pub const empty_fetch_cost = `{"op":"move","from":,"path":},`.size

pub type Source = removed_slot(SlotId)

// `removed` has the slots that no move has claimed yet, last first. A value that's no longer than
// its own path is filed under its container too, and is only moved within that: from further off,
// the move would be longer than the value.
pub type Sources { removed: Map<(Shape, SlotId?), List<SlotId>> }

pub fn Sources.new(outline: Outline, slots: [Slot]) -> Sources {
  var sources = Sources { removed: Map() }
  for id, slot in reverse slots {
    if slot.fate is not :removed { continue }
    node = outline.nodes[slot.old_id()]
    container: SlotId? = if node.size <= node.pointer_size { slot.parent } else { none }
    sources.removed.get_or_insert((node.shape, container), []).push(id)
  }

  sources
}

// Returns a source for a slot's new value, if there's one that's likely to be shorter than it.
pub fn Sources.claim_one(edit self, outline: Outline, slots: [Slot], id: SlotId) -> Source? {
  slot = slots[id]
  node = outline.nodes[slot.new_id()]

  // Fetching a part of a written value takes an operation that otherwise wouldn't be there.
  if slot.fate is :included and node.size <= empty_fetch_cost + node.pointer_size { return none }

  for container in [slot.parent, none] {
    if edit @removed.get((node.shape, container)) is some(unclaimed)
        and unclaimed.pop() is some(source) {
      return :removed_slot(source)
    }
  }

  none
}
