// Decides what happens to each part of the document, without yet writing any operations.

import ./alignment { Row }
import ./outline { NodeId, Outline }
import ./sources { Source, Sources, empty_fetch_cost }

pub type SlotId = Size

pub type Fate =
  | same
  | edited  // A list or an object, whose children have slots of their own.
  | removed
  | written  // The patch carries the new value, which overwrites the old one if there is one.
  | included  // A part of a written value.
  | fetched(Source)  // The new value is taken from elsewhere, and overwrites any old one.

// A spot in the document, and the old and new values that it holds.
//
// A container has a row of places, which is in order for both its old and its new children. So a
// child's index, at any point in the patch, is the number of filled places before its own.
pub data Slot {
  parent: SlotId?,
  before: NodeId?,
  after: NodeId?,
  fate: Fate,
  old_place: Size = 0,
  new_place: Size = 0,
  first_child: SlotId = 0,
  child_count: Size = 0,
  place_count: Size = 0,
}

pub fn Slot.old_id(self) -> NodeId { @before else panic("the slot has an old value") }

pub fn Slot.new_id(self) -> NodeId { @after else panic("the slot has a new value") }

pub fn Slot.is_displaced(self) -> Bool { @old_place != @new_place }

// Returns true if the slot's old value doesn't survive there.
pub fn Slot.loses_old_value(self) -> Bool { @before is not none and @fate is not :same | :edited }

// The choices that earlier plans showed to be too long, by new node. A value that's shorter than
// `margin` isn't fetched either.
pub data Lessons {
  not_edited: Set<NodeId> = Set(),
  not_fetched: Set<NodeId> = Set(),
  margin: Size = 0,
}

// Slot 0 is the whole document, and a parent comes before its children. `order` lists the slots
// that have something to do, in the order of the document.
pub data Plan { slots: List<Slot>, order: List<SlotId> = [], with_tests: Bool }

pub fn Plan.new(outline: Outline, lessons: Lessons, with_tests: Bool) -> Plan {
  var plan = Plan { slots: [new_slot(outline, lessons, none, 0, outline.new_root)], with_tests }
  var id = 0
  while id < plan.slots.size {
    if plan.slots[id].fate is :edited { plan.add_aligned_children(outline, lessons, id) }
    id += 1
  }

  var sources = Sources.new(outline, plan.slots, with_tests), pending: List<SlotId> = [0]
  while pending.pop() is some(next) {
    if plan.slots[next].fate is :written | :included {
      plan.choose_arrival(outline, lessons, edit sources, next)
    }

    slot = plan.slots[next]
    if slot.fate is :same and not slot.is_displaced() { continue }
    plan.order.push(next)
    for child in reverse slot.first_child..slot.first_child + slot.child_count {
      pending.push(child)
    }
  }

  plan
}

// Fetches a new value if it can. Otherwise gives its children slots, so that they may be fetched.
fn Plan.choose_arrival(
  edit self,
  outline: Outline,
  lessons: Lessons,
  edit sources: Sources,
  id: SlotId,
) {
  new_id = @slots[id].new_id()
  node = outline.nodes[new_id]
  may_fetch = node.size >= lessons.margin and not lessons.not_fetched.has(new_id)
  if may_fetch and sources.claim_one(outline, @slots, id) is some(source) {
    @slots[id].fate = :fetched(source)
    return
  }

  sources.add_written(node.shape, id)
  if node.size <= empty_fetch_cost { return }
  count = outline.children(node).size
  @slots[id] = Slot {
    ..@slots[id],
    first_child: @slots.size,
    child_count: count,
    place_count: count,
  }

  for at in 0..count {
    @slots.push(Slot {
      parent: id,
      before: none,
      after: node.first_child + at,
      fate: :included,
      old_place: at,
      new_place: at,
    })
  }
}

fn new_slot(
  outline: Outline,
  lessons: Lessons,
  parent: SlotId?,
  before: NodeId?,
  after: NodeId?,
) -> Slot {
  Slot { parent, before, after, fate: fate_of(outline, lessons, before, after) }
}

fn fate_of(outline: Outline, lessons: Lessons, before: NodeId?, after: NodeId?) -> Fate {
  new_id = after else return :removed
  old_node = outline.nodes[before else return :written]
  new_node = outline.nodes[new_id]
  if old_node.shape == new_node.shape { return :same }
  if lessons.not_edited.has(new_id) { return :written }
  if old_node.can_become(new_node) { :edited } else { :written }
}

fn Plan.add_aligned_children(edit self, outline: Outline, lessons: Lessons, id: SlotId) {
  old_node = outline.nodes[@slots[id].old_id()]
  new_node = outline.nodes[@slots[id].new_id()]
  rows = alignment.align(outline, old_node, new_node)
  var vacated_places = Map<Size, Size>()
  for place, row in rows {
    if row is :vacated(at) { vacated_places[at] = place }
  }

  first_child = @slots.size
  for place, row in rows {
    if row is :vacated(_) { continue }
    before: NodeId? = if row is :removed(at) | :kept(at, _) | :displaced(at, _) {
      old_node.first_child + at
    } else {
      none
    }

    after: NodeId? = if row is :added(at) | :kept(_, at) | :displaced(_, at) {
      new_node.first_child + at
    } else {
      none
    }

    old_place = if row is :displaced(at, _) { vacated_places[at] } else { place }
    @slots.push(Slot {
      ..new_slot(outline, lessons, id, before, after),
      old_place,
      new_place: place,
    })
  }

  @slots[id] = Slot {
    ..@slots[id],
    first_child,
    child_count: @slots.size - first_child,
    place_count: rows.size,
  }
}
