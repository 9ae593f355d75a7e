// Decides what happens to each part of the document, without yet writing any operations.

import ../core/value { Value }
import ./alignment { Row }
import ./costs { empty_fetch_cost }
import ./outline { NodeId, Outline }
import ./shifts
import ./sources { Source, Sources }

pub type SlotId = Size

pub type Fate =
  | same
  | edited  // A list or an object, whose children have slots of their own.
  | removed
  | moved_away  // Its old value leaves, but another slot fetches it, so it needs no remove.
  | written  // The patch carries the new value, which overwrites the old one if there is one.
  | included  // A part of a written value.
  | fetched(Source)  // The new value is taken from elsewhere, and overwrites any old one.

// One part of the document, and the old and new values that it holds.
//
// A container has a row of places, which is in order for both its old and its new children. So a
// child's index, at any point in the patch, is the number of filled places before its own. If
// member order is ignored, an object's row only says in what order its members are visited.
//
// A fetched slot is relocated if the old value that it fetches, `relocated_from`, is only like its
// new one. Then its children have slots as an edited one's do. For those and all below them,
// `inside` is the nearest relocated slot.
//
// A pinned item isn't fetched. A reserved member arrives as null with the rest of its object, for
// a copy to overwrite. Both keep a patch quick, as shifts.stet decides.
pub data Slot {
  parent: SlotId?,
  before: NodeId?,
  after: NodeId?,
  fate: Fate,
  relocated_from: NodeId? = none,
  inside: SlotId? = none,
  is_pinned: Bool = false,
  is_reserved: Bool = false,
  old_place: Size = 0,
  new_place: Size = 0,
  first_child: SlotId = 0,
  child_count: Size = 0,
  place_count: Size = 0,
}

pub fn Slot.old_id(self) -> NodeId { @before else panic("the slot has an old value") }

pub fn Slot.new_id(self) -> NodeId { @after else panic("the slot has a new value") }

pub fn Slot.container(self) -> SlotId { @parent else panic("the slot is a child") }

pub fn Slot.is_displaced(self) -> Bool { @old_place != @new_place }

pub fn Slot.is_kept_but_displaced(self) -> Bool { @is_displaced() and not @loses_old_value() }

// Returns true if the slot's new value is moved out of another slot.
pub fn Slot.is_moved(self) -> Bool { @fate is :fetched(:removed_slot(_)) }

fn Slot.is_changed(self) -> Bool { @before is not none and @fate is :edited | :written }

fn Slot.is_copied(self) -> Bool { @fate is :fetched(:old_node(_, _) | :earlier_slot(_)) }

// Returns true if the slot's old value doesn't survive there.
pub fn Slot.loses_old_value(self) -> Bool { @before is not none and @fate is not :same | :edited }

// Returns true if the slot's old value is equal to this one.
pub fn Slot.starts_as(self, outline: Outline, old_id: NodeId) -> Bool {
  @before is some(own) and outline.nodes[own].shape == outline.nodes[old_id].shape
}

// A proposal to make a new value by fetching a similar old one and editing it. `instead_of` is the
// old value in its place, if that would otherwise be edited. To be kept, it has to save more than
// `rival_saving` bytes on sending the value whole.
pub data Relocation { old_id: NodeId, instead_of: NodeId?, rival_saving: Int }

// The choices that earlier plans showed to be too long: edits by old and new node, and fetches by
// new node. A value that's shorter than `margin` isn't fetched either. `relocations` has those that
// no plan has yet shown to be too long.
pub data Lessons {
  not_edited: Set<(NodeId, NodeId)> = Set(),
  not_fetched: Set<NodeId> = Set(),
  margin: Size = 0,
  relocations: Map<NodeId, Relocation> = Map(),
}

pub fn Lessons.rules_out_editing(self, slot: Slot) -> Bool {
  slot.fate is :edited and @not_edited.has((slot.old_id(), slot.new_id()))
}

// Returns true if a new value is to be relocated, rather than made by editing this old one.
pub fn Lessons.relocates_over(self, old_id: NodeId, new_id: NodeId) -> Bool {
  @relocations.get(new_id) is some(relocation) and relocation.instead_of == old_id
}

// Slot 0 is the whole document, and a parent comes before its children. `order` lists the slots
// that have something to do, in the order of the document.
pub data Plan { slots: List<Slot>, order: List<SlotId> = [], with_tests: Bool }

pub fn Plan.new(outline: Outline, lessons: Lessons, with_tests: Bool) -> Plan {
  var plan = Plan { slots: [new_slot(outline, lessons, none, 0, outline.new_root)], with_tests }
  if plan.slots[0].fate is :edited { plan.add_edits(outline, lessons, 0) }

  var sources = Sources.new(outline, plan.slots, with_tests), pending: List<SlotId> = [0]
  while pending.pop() is some(next) {
    if plan.slots[next].fate is :written | :included {
      plan.choose_arrival(outline, lessons, edit sources, next)
    }

    slot = plan.slots[next]
    if slot.fate is :same and not slot.is_displaced() { continue }
    plan.order.push(next)
    for child in reverse slot.first_child..slot.first_child + slot.child_count {
      pending.push(child)
    }
  }

  for id in 0..plan.slots.size { plan.reserve_members(outline, id) }
  plan
}

// Returns true if the slot is a part of a written value.
pub fn Plan.is_part(self, id: SlotId) -> Bool {
  @slots[id].parent is some(parent) and @slots[parent].fate is :written | :included
}

// Returns the written slot that this one is a part of, or else the slot itself.
pub fn Plan.outermost_written(self, id: SlotId) -> SlotId {
  var at = id
  while @is_part(at) and @slots[at].parent is some(parent) { at = parent }
  at
}

// Returns a written slot's new value, without the parts that will be fetched into it. A reserved
// one is null.
pub fn Plan.carried_value(self, outline: Outline, id: SlotId) -> Value {
  slot = @slots[id]
  whole = outline.nodes[slot.new_id()].value
  if slot.child_count == 0 { return whole }

  var names = List<Text>(), values = List<Value>()
  for child in slot.first_child..slot.first_child + slot.child_count {
    is_included = @slots[child].fate is :included
    if not (is_included or @slots[child].is_reserved) { continue }
    if whole is :object(_) { names.push(outline.nodes[@slots[child].new_id()].name) }

    // allow(may-not-terminate): each call goes one level further into the new document.
    values.push(if is_included { @carried_value(outline, child) } else { :null })
  }

  if whole is :list(_) {
    :list(values)
  } else {
    Value.of_members(names, values) else panic("an object's names are distinct")
  }
}

// Fetches a new value if it can. Otherwise gives its children slots, so that they may be fetched.
fn Plan.choose_arrival(
  edit self,
  outline: Outline,
  lessons: Lessons,
  edit sources: Sources,
  id: SlotId,
) {
  new_id = @slots[id].new_id()
  node = outline.nodes[new_id]
  may_fetch = node.size >= lessons.margin and not @slots[id].is_pinned
  if may_fetch
      and not lessons.not_fetched.has(new_id)
      and sources.claim_one(outline, @slots, id) is some(source) {
    @fetch(id, source)
    return
  }

  sources.add_written(node.shape, id)
  if may_fetch
      and lessons.relocations.get(new_id) is some(relocation)
      and sources.claim_old(outline, @slots, id, outline.nodes[relocation.old_id].shape)
        is some(source) {
    @fetch(id, source)
    @slots[id].relocated_from = relocation.old_id
    first_edit = @slots.size
    @add_edits(outline, lessons, id)
    sources.add_removed(outline, @slots, first_edit)
    return
  }

  if node.size <= empty_fetch_cost { return }
  count = outline.children(node).size
  @slots[id] = Slot {
    ..@slots[id],
    first_child: @slots.size,
    child_count: count,
    place_count: count,
  }

  for at in 0..count {
    @slots.push(Slot {
      parent: id,
      before: none,
      after: node.first_child + outline.child_index(node, at),
      fate: :included,
      inside: @slots[id].inside,
      old_place: at,
      new_place: at,
    })
  }

  if node.value is :list(_) { @pin_parts(outline, lessons, id) }
}

fn Plan.fetch(edit self, id: SlotId, source: Source) {
  @slots[id].fate = :fetched(source)
  if source is :removed_slot(vacated) { @slots[vacated].fate = :moved_away }
}

// Reserves the members that are copied into a written object, if inserting them would be slow.
fn Plan.reserve_members(edit self, outline: Outline, id: SlotId) {
  if @slots[id].fate is not :written | :included { return }
  (first, count) = (@slots[id].first_child, @slots[id].child_count)
  if not shifts.reserves_members(count, count) { return }  // It's quick even if all are copied.
  if outline.nodes[@slots[id].new_id()].value is :list(_) { return }

  edit members = @slots[first..first + count]
  if not shifts.reserves_members(members.count(slot => slot.is_copied()), count) { return }
  for edit slot in members { slot.is_reserved = slot.is_copied() }
}

// Pins the repeats of a list that's written because its edits were too long, if they're to be sent
// with it.
fn Plan.pin_parts(edit self, outline: Outline, lessons: Lessons, id: SlotId) {
  list = outline.nodes[@slots[id].new_id()]
  items = outline.children(list)
  if not shifts.may_send_repeats_with_list(items.size) { return }
  outer = @slots[@outermost_written(id)]
  if not lessons.not_edited.has((outer.before else return, outer.new_id())) { return }

  repeats = shifts.short_repeats(items)
  copies = List.filled_by(items.size, at => at).filter(at => {
    repeats.has(items[at].shape)
      and items[at].size > empty_fetch_cost + 2 * items[at].pointer_size
      and not lessons.not_fetched.has(list.first_child + at)
  })

  if not shifts.sends_repeats_with_list(copies.size, items.size) { return }
  first_child = @slots[id].first_child
  for at in copies { @slots[first_child + at].is_pinned = true }
}

// Pins the repeats of a list that's edited, if they're to change in place.
fn Plan.pin_changed_items(edit self, outline: Outline, id: SlotId) {
  list = @slots[id]
  edit items = @slots[list.first_child..list.first_child + list.child_count]
  changed_count = items.count(slot => slot.is_changed())
  if not shifts.changes_repeats_in_place(changed_count, items.size) { return }
  repeats = shifts.short_repeats(outline.children(outline.nodes[list.new_id()]))
  for edit slot in items {
    slot.is_pinned = slot.is_changed() and repeats.has(outline.nodes[slot.new_id()].shape)
  }
}

fn new_slot(
  outline: Outline,
  lessons: Lessons,
  parent: SlotId?,
  before: NodeId?,
  after: NodeId?,
) -> Slot {
  Slot { parent, before, after, fate: fate_of(outline, lessons, before, after) }
}

fn fate_of(outline: Outline, lessons: Lessons, before: NodeId?, after: NodeId?) -> Fate {
  new_id = after else return :removed
  old_id = before else return :written
  old_node = outline.nodes[old_id]
  new_node = outline.nodes[new_id]
  if old_node.shape == new_node.shape { return :same }
  is_ruled_out = lessons.not_edited.has((old_id, new_id)) or lessons.relocates_over(old_id, new_id)
  if old_node.can_become(new_node) and not is_ruled_out { :edited } else { :written }
}

// Gives slots to the children of an edited or relocated slot, and so on for each that's edited.
fn Plan.add_edits(edit self, outline: Outline, lessons: Lessons, top: SlotId) {
  var id = @slots.size
  @add_aligned_children(outline, lessons, top)
  while id < @slots.size {
    if @slots[id].fate is :edited { @add_aligned_children(outline, lessons, id) }
    id += 1
  }
}

fn Plan.add_aligned_children(edit self, outline: Outline, lessons: Lessons, id: SlotId) {
  old_node = outline.nodes[@slots[id].relocated_from else @slots[id].old_id()]
  inside: SlotId? = if @slots[id].relocated_from is none { @slots[id].inside } else { id }
  new_node = outline.nodes[@slots[id].new_id()]
  rows = alignment.align(outline, old_node, new_node)
  var vacated_places = Map<Size, Size>()
  for place, row in rows {
    if row is :vacated(at) { vacated_places[at] = place }
  }

  first_child = @slots.size
  for place, row in rows {
    if row is :vacated(_) { continue }
    before: NodeId? = if row is :removed(at) | :kept(at, _) | :displaced(at, _) {
      old_node.first_child + at
    } else {
      none
    }

    after: NodeId? = if row is :added(at) | :kept(_, at) | :displaced(_, at) {
      new_node.first_child + at
    } else {
      none
    }

    old_place = if row is :displaced(at, _) { vacated_places[at] } else { place }
    @slots.push(Slot {
      ..new_slot(outline, lessons, id, before, after),
      inside,
      old_place,
      new_place: place,
    })
  }

  @slots[id] = Slot {
    ..@slots[id],
    first_child,
    child_count: @slots.size - first_child,
    place_count: rows.size,
  }

  if new_node.value is :list(_) { @pin_changed_items(outline, id) }
}
