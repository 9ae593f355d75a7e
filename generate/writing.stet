// Turns a plan into operations.
//
// The copies from the old document come first, while their sources are intact. Everything else
// follows in the order of the document.

import ../core/value
import ./editor { Editor }
import ./layout { Layout }
import ./outline { Outline }
import ./plan { Plan, Slot, SlotId }
import ./script { Script }
import ./shifts

type Writer {
  outline: read Outline,
  plan: read Plan,
  editor: Editor,

  // For each slot, how many copies from its old value are still to be made.
  readers: Map<SlotId, Int> = Map(),

  // For each copy that couldn't go straight to its slot, the spare slot where it waits.
  staged: Map<SlotId, SlotId> = Map(),
  shelf: SlotId? = none,
  top_names: Set<Text> = Set(),
  next_spare_number: Int = 0,
}

pub fn write(outline: Outline, plan: Plan, room: Int) -> Script {
  var writer = write_copies(outline, plan, room, shelved: [])
  if shifts.shelves_spares(writer.staged.size) {
    shelved = writer.staged.keys().filter(id => fits_on_shelf(outline, plan.slots[id]))
    writer = write_copies(outline, plan, room, shelved)
  }

  for id in plan.order { writer.visit(id) }
  writer.remove_shelf()
  writer.editor.script
}

// Starts a script with the copies from the old document. Those for `shelved` wait on a shelf.
fn write_copies(outline: Outline, plan: Plan, room: Int, shelved: [SlotId]) -> Writer {
  from outline, plan

  spares = plan.slots.count(slot => slot.fate is :fetched(:old_node(_, _)))
  script = Script { costs: List.filled(plan.slots.size, 0), room }
  layout = Layout.new(outline, plan, spares, shelved.size)
  var writer = Writer { outline, plan, editor: Editor { outline, plan, layout, script } }
  for slot in plan.slots {
    if slot.fate is :fetched(:old_node(_, holder)) { writer.readers.increment(holder) }
  }

  writer.editor.test_displaced_items()
  if not shelved.is_empty() { writer.fill_shelf(shelved) }
  for id in plan.order {
    if plan.slots[id].fate is :fetched(:old_node(_, _)) and not writer.staged.has(id) {
      writer.copy_old(id)
    }
  }

  writer
}

fn fits_on_shelf(outline: Outline, slot: Slot) -> Bool {
  value.can_be_wrapped(outline.nodes[slot.original else slot.new_id()].value, levels: 2)
}

fn Writer.visit(edit self, id: SlotId) {
  @editor.make_way(id)
  slot = @plan.slots[id]
  if slot.is_kept_but_displaced() { @editor.displace(id) }
  if @editor.layout.has_arrived(id) { return }
  match slot.fate {
    :same | :edited | :included | :moved_away => {}
    :removed => @editor.remove(id, payer: id)
    :written => @editor.write(id)
    :fetched(:removed_slot(source)) => @editor.move_from(source, id)
    :fetched(:old_node(_, _)) => @editor.move_from(@staged[id], id)
    :fetched(:earlier_slot(source)) => @editor.copy_from(@editor.layout.path(source), id)
  }
}

// Copies a part of the old document to its slot. If that would disturb the source of a later copy,
// as when two values trade places, it's staged at the end of the document and moved from there.
fn Writer.copy_old(edit self, id: SlotId) {
  // A part of a written value has nowhere to go until that value is there.
  outer = @plan.outermost_written(id)
  if not @editor.layout.has_arrived(outer) and @can_fill_early(outer) {
    @editor.make_way(outer)
    if outer != id { @editor.write(outer) }
  }

  source = @read_old(id)
  is_ready = if outer == id {
    @can_fill_early(id) and not @editor.must_make_way(id)
  } else {
    @editor.layout.has_arrived(outer)
  }

  if is_ready {
    @editor.copy_from(source, id)
    return
  }

  @stage(id, source, @editor.layout.add_spare(@spare_name()))
}

// Returns the path that a slot's value is copied from, and counts that copy as made.
fn Writer.read_old(edit self, id: SlotId) -> List<Text> {
  :fetched(:old_node(old_id, holder)) = @plan.slots[id].fate else panic("the slot is a copy")
  @readers[holder] -= 1
  @editor.layout.path(holder) + @outline.steps(@plan.slots[holder].old_id(), old_id)
}

fn Writer.stage(edit self, id: SlotId, take source: List<Text>, spare: SlotId) {
  @staged[id] = spare
  @editor.script.add(
    id,
    :copy(source, @editor.layout.path(spare), @editor.layout.new_position(spare)),
  )
  @editor.layout.fill(spare)
}

// Stages many copies in one spare list. The first that's needed goes on last, so each is put on and
// taken off at the end, and no other has to shift.
fn Writer.fill_shelf(edit self, shelved: [SlotId]) {
  shelf = @editor.layout.add_shelf(@spare_name(), shelved.size)
  @shelf = shelf
  @editor.script.add(
    none,
    :add(@editor.layout.path(shelf), :list([]), @editor.layout.new_position(shelf)),
  )
  @editor.layout.fill(shelf)
  for place, id in shelved.reversed() {
    @stage(id, @read_old(id), @editor.layout.add_shelved(shelf, place))
  }
}

fn Writer.remove_shelf(edit self) {
  path = @editor.layout.path(@shelf else return)
  if @plan.with_tests { @editor.script.add(none, :test(path, :list([]))) }
  @editor.script.add(none, :remove(path))
}

// Returns false if the slot is inside a value that hasn't arrived, or one that's still to be copied
// from.
fn Writer.can_fill_early(self, id: SlotId) -> Bool {
  if @plan.slots[id].inside is some(relocated) and not @editor.layout.has_arrived(relocated) {
    return false
  }

  var at = id
  while (@readers.get(at) else 0) == 0 { at = @plan.slots[at].parent else return true }
  false
}

// Returns a name that no member at the top of either document has, nor any other spare slot.
fn Writer.spare_name(edit self) -> Text {
  if @top_names.is_empty() {
    for root in [0, @outline.new_root] {
      for member in @outline.children(@outline.nodes[root]) { _ = @top_names.add(member.name) }
    }
  }

  loop {
    name = "_{@next_spare_number}"
    @next_spare_number += 1
    if not @top_names.has(name) { return name }
  }
}
