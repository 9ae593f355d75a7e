// Finds where a new value can be fetched from, so that the patch needn't carry it.

import ./costs { empty_fetch_cost }
import ./outline { NodeId, Outline, Shape }
import ./plan { Slot, SlotId }

// A removed slot is moved, and the others are copied. An old node is inside the slot `holder`, or
// is all of it. An earlier slot has a value that the patch has already written.
pub type Source = removed_slot(SlotId) | old_node(id: NodeId, holder: SlotId) | earlier_slot(SlotId)

pub type Sources {
  // The slots that no move has claimed yet, last first. A value that's no longer than its own path
  // is filed under its container, and is only moved within that: from further off, the move would
  // be longer than the value. One that's inside a relocated slot is only moved within that slot,
  // which then has its new value in time to be copied.
  removed: Map<(Shape, SlotId?), List<SlotId>> = Map(),

  // For each old node, its slot, or else the slot that it's inside.
  holders: List<SlotId>,

  // For each shape, the old node with the shortest path among those that may be copied.
  twins: List<NodeId?>,
  written: Map<Shape, SlotId> = Map(),
}

pub fn Sources.new(outline: Outline, slots: [Slot], with_tests: Bool) -> Sources {
  holders = find_holders(outline, slots)

  // A source that isn't tested anyway would need a test, which is as long as the value.
  twins = outline.old_twins(id => not with_tests or slots[holders[id]].loses_old_value())
  var sources = Sources { holders, twins }
  sources.add_removed(outline, slots, 0)
  sources
}

// Offers each removed slot, from `start` on, to be moved.
pub fn Sources.add_removed(edit self, outline: Outline, slots: [Slot], start: SlotId) {
  for id in reverse start..slots.size {
    slot = slots[id]
    if slot.fate is not :removed { continue }
    node = outline.nodes[slot.old_id()]
    container = if node.size <= node.pointer_size { slot.parent } else { slot.inside }
    @removed.get_or_insert((node.shape, container), []).push(id)
  }
}

pub fn find_holders(outline: Outline, slots: [Slot]) -> List<SlotId> {
  // A slot comes after its parent, and so does a node, so the innermost holder has the highest id.
  var holders = List.filled(outline.new_root, SlotId(0))
  for id, slot in slots {
    if slot.before is some(old_id) { holders[old_id] = id }
  }

  for id in 0..holders.size {
    if outline.nodes[id].parent is some(parent) { holders[id] = max(holders[id], holders[parent]) }
  }

  holders
}

// Offers a slot's value to the slots after it.
pub fn Sources.add_written(edit self, shape: Shape, id: SlotId) {
  _ = @written.get_or_insert(shape, id)
}

// Returns a source for a slot's new value, if there's one that's likely to be shorter than it.
pub fn Sources.claim_one(edit self, outline: Outline, slots: [Slot], id: SlotId) -> Source? {
  shape = outline.nodes[slots[id].new_id()].shape
  if @claim_old(outline, slots, id, shape) is some(source) { return source }
  earlier = try @written.get(shape)
  if outline.nodes[slots[earlier].new_id()].pointer_size < saving(outline, slots[id]) {
    :earlier_slot(earlier)
  } else {
    none
  }
}

// Returns a source in the old document that has this shape, if it's likely to pay for the slot.
pub fn Sources.claim_old(
  edit self,
  outline: Outline,
  slots: [Slot],
  id: SlotId,
  shape: Shape,
) -> Source? {
  slot = slots[id]
  if saving(outline, slot) <= 0 { return none }
  for container in [slot.parent, slot.inside, none] {
    if edit @removed.get((shape, container)) is some(unclaimed)
        and unclaimed.pop() is some(source) {
      return :removed_slot(source)
    }
  }

  // If the whole document is overwritten, nothing old is left for its parts to be copied from.
  if id != 0 and slots[0].fate is not :edited { return none }
  twin = try @twins[shape]
  if outline.nodes[twin].pointer_size < saving(outline, slot) {
    :old_node(twin, @holders[twin])
  } else {
    none
  }
}

// Returns the longest source path that would pay. Fetching a part of a written value takes an
// operation that otherwise wouldn't be there.
fn saving(outline: Outline, slot: Slot) -> Int {
  node = outline.nodes[slot.new_id()]
  node.size - if slot.fate is :included { empty_fetch_cost + node.pointer_size } else { 0 }
}
