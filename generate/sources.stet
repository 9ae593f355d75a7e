// Finds where a new value can be fetched from, so that the patch needn't carry it.

import ./outline { NodeId, Outline, Shape }
import ./plan { Slot, SlotId }

pub const empty_fetch_cost = `{"op":"move","from":,"path":},`.size

// A removed slot is moved, and the others are copied. An old node is inside the slot `holder`, or
// is all of it. An earlier slot has a value that the patch has already written.
pub type Source = removed_slot(SlotId) | old_node(id: NodeId, holder: SlotId) | earlier_slot(SlotId)

pub type Sources {
  // The slots that no move has claimed yet, last first. A value that's no longer than its own path
  // is filed under its container, and is only moved within that: from further off, the move would
  // be longer than the value.
  removed: Map<(Shape, SlotId?), List<SlotId>> = Map(),

  // For each old node, its slot, or else the slot that it's inside.
  holders: List<SlotId>,

  // For each shape, the old node with the shortest path among those that may be copied.
  originals: List<NodeId?>,
  written: Map<Shape, SlotId> = Map(),
}

pub fn Sources.new(outline: Outline, slots: [Slot], with_tests: Bool) -> Sources {
  holders = find_holders(outline, slots)

  // A source that isn't tested anyway would need a test, which is as long as the value.
  originals = outline.old_twins(id => not with_tests or slots[holders[id]].loses_old_value())
  var sources = Sources { holders, originals }
  for id, slot in reverse slots {
    if slot.fate is not :removed { continue }
    node = outline.nodes[slot.old_id()]
    container: SlotId? = if node.size <= node.pointer_size { slot.parent } else { none }
    sources.removed.get_or_insert((node.shape, container), []).push(id)
  }

  sources
}

fn find_holders(outline: Outline, slots: [Slot]) -> List<SlotId> {
  // A slot comes after its parent, and so does a node, so the innermost holder has the highest id.
  var holders = List.filled(outline.new_root, SlotId(0))
  for id, slot in slots {
    if slot.before is some(old_id) { holders[old_id] = id }
  }

  for id in 0..holders.size {
    if outline.nodes[id].parent is some(parent) { holders[id] = max(holders[id], holders[parent]) }
  }

  holders
}

// Offers a slot's value to the slots after it.
pub fn Sources.add_written(edit self, shape: Shape, id: SlotId) {
  _ = @written.get_or_insert(shape, id)
}

// Returns a source for a slot's new value, if there's one that's likely to be shorter than it.
pub fn Sources.claim_one(edit self, outline: Outline, slots: [Slot], id: SlotId) -> Source? {
  slot = slots[id]
  node = outline.nodes[slot.new_id()]

  // This is the longest source path that would pay. Fetching a part of a written value takes an
  // operation that otherwise wouldn't be there.
  saving = node.size - if slot.fate is :included { empty_fetch_cost + node.pointer_size } else { 0 }
  if saving <= 0 { return none }

  for container in [slot.parent, none] {
    if edit @removed.get((node.shape, container)) is some(unclaimed)
        and unclaimed.pop() is some(source) {
      return :removed_slot(source)
    }
  }

  // If the whole document is overwritten, nothing old is left for its parts to be copied from.
  if (id == 0 or slots[0].fate is :edited)
      and @originals[node.shape] is some(twin)
      and outline.nodes[twin].pointer_size < saving {
    return :old_node(twin, @holders[twin])
  }

  earlier = try @written.get(node.shape)
  if outline.nodes[slots[earlier].new_id()].pointer_size < saving {
    :earlier_slot(earlier)
  } else {
    none
  }
}
