// Writes the operations, and any tests, for one change to one slot. Its layout follows along.
//
// A test goes right before the operation that drops its value, and has the same path. An earlier
// one wouldn't do: the receiver may have an object where we have a list, or the reverse, and then
// an insertion or a removal shifts the indexes on just one side.

import ../core/guarding
import ../core/patch { Operation }
import ../core/paths { Path }
import ../core/value { Value }
import ./layout { Layout }
import ./measuring
import ./outline { Outline }
import ./plan { Plan, SlotId }
import ./script { Script }
import ./shifts

pub data Editor { outline: read Outline, plan: read Plan, layout: Layout, script: Script }

pub fn Editor.remove(edit self, id: SlotId, payer: SlotId) {
  path = @layout.path(id)
  @test_held_value(id, path)
  @script.add(payer, :remove(path))
  @layout.vacate(id)
}

// Sends a written slot's new value.
pub fn Editor.write(edit self, id: SlotId) {
  operation = @writing(id, @plan.carried_value(@outline, id))
  if operation is :replace(path, _) { @test_held_value(id, path) }
  @script.add(id, operation)
  @layout.fill(id)
}

// Returns the operation that would send a value to the slot now.
pub fn Editor.writing(self, id: SlotId, take written: Value) -> Operation {
  path = @layout.path(id)
  if @layout.is_vacant(id) {
    :add(path, written, @layout.stated_position(id))
  } else {
    :replace(path, written)
  }
}

// Moves a displaced slot, whose value is kept, to its new place. Its container pays.
pub fn Editor.displace(edit self, id: SlotId) {
  slot = @plan.slots[id]
  source = @layout.path(id)
  @layout.shift(id, slot.new_place)
  operation: Operation = :move(source, @layout.path(id), @layout.position(id))
  @script.written_costs[id] = measuring.instead_of_displacing(self, id, operation)
  @script.add(slot.container(), operation)
}

// A displaced value isn't moved just to be overwritten. It's removed, and the new one is added.
pub fn Editor.must_make_way(self, id: SlotId) -> Bool {
  slot = @plan.slots[id]
  slot.is_displaced() and slot.loses_old_value() and @layout.content(id) is :old_value
}

// The container pays for this, since it's needed however the new value arrives.
pub fn Editor.make_way(edit self, id: SlotId) {
  if not @must_make_way(id) { return }
  slot = @plan.slots[id]
  path = @layout.path(id)
  @test_held_value(id, path, payer: slot.container())
  @script.add(slot.container(), :remove(path))
  @layout.vacate(id)
  @layout.shift(id, slot.new_place)
}

pub fn Editor.copy_from(edit self, take source: Path, id: SlotId) {
  @script.written_costs[id] = measuring.instead_of_copying(self, id)
  @add_copy(source, id)
}

// How a value gets from the slot that it leaves to the one that fetches it.
type MoveKind =
  | plain
  | after_removal  // The member that it would overwrite is removed first.
  | by_copy        // It's copied, and then removed.

// The source is a slot that's moved away, or a spare one.
pub fn Editor.move_from(edit self, source: SlotId, id: SlotId) {
  source_path = @layout.path(source)
  @script.written_costs[id] = measuring.instead_of_moving(self, source_path, id)

  // A move's destination is found after its source has been taken out.
  path = @layout.path(id, without: source)
  match @move_kind(source_path, path, id) {
    :plain => @add_move(source, source_path, id, path)
    :after_removal => {
      @remove(id, payer: id)
      @add_move(source, source_path, id, path)
    }
    :by_copy => {
      @add_copy(source_path, id)
      @remove(source, payer: id)
    }
  }
}

fn Editor.move_kind(self, source: [Text], path: [Text], id: SlotId) -> MoveKind {
  // If the destination shifts to the source's index, the RFC forbids the move as one into itself.
  if paths.is_inside(path, source) { return :by_copy }
  if not (@plan.with_tests and @layout.is_overwritten(id)) { return :plain }

  // Taking the source out may shift the destination, so a test only says what a move would
  // overwrite if their paths are apart.
  is_wide = @plan.slots[id].parent is some(parent)
    and shifts.overwrites_members(@plan.slots[parent].child_count)
  if is_wide and guarding.are_apart(source, path) { :plain } else { :after_removal }
}

fn Editor.add_move(edit self, source: SlotId, take source_path: Path, id: SlotId, take path: Path) {
  // A spare is a copy, and a patch with tests only copies what it tests elsewhere.
  if @plan.with_tests and @plan.slots[id].is_moved() and not @is_covered(source) {
    @test_held_value(source, source_path)
  }

  if @layout.is_overwritten(id) { @test_held_value(id, path) }
  @layout.vacate(source)
  @add_fetch(id, :move(source_path, path, @layout.stated_position(id)))
}

fn Editor.add_copy(edit self, take source: Path, id: SlotId) {
  path = @layout.path(id)
  if @layout.is_overwritten(id) { @test_held_value(id, path) }
  @add_fetch(id, :copy(source, path, @layout.stated_position(id)))
}

fn Editor.add_fetch(edit self, id: SlotId, take operation: Operation) {
  @script.add(id, operation)
  if @layout.is_item(id) and not @layout.is_vacant(id) {
    // In a list, the value was inserted in front of the one that it replaces.
    replaced = @layout.next_item_path(id)
    @test_held_value(id, replaced)
    @script.add(id, :remove(replaced))
  }

  @layout.fill(id)
}

// Tests each item that's kept but moved, before anything inside it changes. A member that only
// changes position needs no test, since it keeps its path. A relocated value is tested at its
// source.
pub fn Editor.test_displaced_items(edit self) {
  if not @plan.with_tests { return }
  for id in @plan.order {
    if @is_displaced_item(id) and not @is_covered(id) { @test_held_value(id, @layout.path(id)) }
  }
}

fn Editor.is_displaced_item(self, id: SlotId) -> Bool {
  @plan.slots[id].is_kept_but_displaced() and @layout.is_item(id)
}

// Returns true if the slot's old value is inside one that's tested whole, which a relocated value
// and a displaced item are.
fn Editor.is_covered(self, id: SlotId) -> Bool {
  if @plan.slots[id].inside is not none { return true }
  var at = id
  while @plan.slots[at].parent is some(parent) {
    if @is_displaced_item(parent) { return true }
    at = parent
  }

  false
}

// Tests that the slot's old value, or its placeholder, is at `path`, if the patch has tests.
fn Editor.test_held_value(edit self, id: SlotId, path: [Text], payer: SlotId? = none) {
  if not @plan.with_tests { return }
  held: Value = if @layout.content(id) is :placeholder {
    :null
  } else {
    @outline.nodes[@plan.slots[id].old_id()].value
  }

  @script.add(payer else id, :test(path, held))
}
