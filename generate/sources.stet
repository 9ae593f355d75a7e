// Finds where a new value can be fetched from, so that the patch needn't carry it.

import ./outline { NodeId, Outline, Shape }
import ./plan { Slot, SlotId }

pub const empty_fetch_cost = `{"op":"move","from":,"path":},`.size

// A removed slot is moved, and the others are copied. An old node is inside the slot `holder`, or
// is all of it. An earlier slot has a value that the patch has already written.
pub type Source = removed_slot(SlotId) | old_node(id: NodeId, holder: SlotId) | earlier_slot(SlotId)

pub type Sources {
  // The slots that no move has claimed yet, last first. A value that's no longer than its own path
  // is filed under its container, and is only moved within that: from further off, the move would
  // be longer than the value.
  removed: Map<(Shape, SlotId?), List<SlotId>> = Map(),

  // For each old node, its slot if it has one.
  old_slots: List<SlotId?>,
  written: Map<Shape, SlotId> = Map(),
  with_tests: Bool,
}

pub fn Sources.new(outline: Outline, slots: [Slot], with_tests: Bool) -> Sources {
  var sources = Sources { old_slots: List.filled(outline.new_root, none), with_tests }
  for id, slot in reverse slots {
    old_id = slot.before else continue
    sources.old_slots[old_id] = id
    if slot.fate is not :removed { continue }
    node = outline.nodes[old_id]
    container: SlotId? = if node.size <= node.pointer_size { slot.parent } else { none }
    sources.removed.get_or_insert((node.shape, container), []).push(id)
  }

  sources
}

// Offers a slot's value to the slots after it.
pub fn Sources.add_written(edit self, shape: Shape, id: SlotId) {
  _ = @written.get_or_insert(shape, id)
}

// Returns a source for a slot's new value, if there's one that's likely to be shorter than it.
pub fn Sources.claim_one(edit self, outline: Outline, slots: [Slot], id: SlotId) -> Source? {
  slot = slots[id]
  node = outline.nodes[slot.new_id()]

  // This is the longest source path that would pay. Fetching a part of a written value takes an
  // operation that otherwise wouldn't be there.
  saving = node.size - if slot.fate is :included { empty_fetch_cost + node.pointer_size } else { 0 }
  if saving <= 0 { return none }

  for container in [slot.parent, none] {
    if edit @removed.get((node.shape, container)) is some(unclaimed)
        and unclaimed.pop() is some(source) {
      return :removed_slot(source)
    }
  }

  if outline.old_twin(node) is some(twin) and outline.nodes[twin].pointer_size < saving {
    holder = @holder(outline, twin)

    // If the whole document is overwritten, nothing old is left for its parts to be copied from.
    is_available = id == 0 or slots[0].fate is :edited

    // A source that isn't tested anyway would need a test, which is as long as the value.
    is_trusted = not @with_tests or slots[holder].loses_old_value()
    if is_available and is_trusted { return :old_node(twin, holder) }
  }

  earlier = try @written.get(node.shape)
  if outline.nodes[slots[earlier].new_id()].pointer_size < saving {
    :earlier_slot(earlier)
  } else {
    none
  }
}

fn Sources.holder(self, outline: Outline, old_id: NodeId) -> SlotId {
  var at = old_id
  loop {
    if @old_slots[at] is some(slot) { return slot }
    at = outline.nodes[at].parent else panic("the whole document has a slot")
  }
}
