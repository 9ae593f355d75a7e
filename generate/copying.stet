// Starts a script with the copies from the old document, while their sources are intact.

import ../core/paths { Path }
import ./editor { Editor }
import ./layout { Layout }
import ./outline { Outline }
import ./plan { Plan, SlotId }
import ./script { Script }
import ./spares { Spares }

pub type Copier {
  pub editor: Editor,
  pub spares: Spares,

  // For each slot, how many copies from its old value are still to be made.
  readers: Map<SlotId, Int> = Map(),
}

// Makes each copy, to its slot or to a spare place. Those for `shelved` go on a shelf.
pub fn copy_all(outline: Outline, plan: Plan, room: Int, shelved: [SlotId]) -> Copier {
  from outline, plan

  copy_count = plan.slots.count(slot => slot.fate is :fetched(:old_node(_, _)))
  layout = Layout.new(outline, plan, spares: copy_count, shelf_size: shelved.size)
  script = Script { costs: List.filled(plan.slots.size, 0), room }
  var copier = Copier { editor: Editor { outline, plan, layout, script }, spares: Spares.new() }
  for slot in plan.slots {
    if slot.fate is :fetched(:old_node(_, holder)) { copier.readers.increment(holder) }
  }

  copier.editor.test_displaced_items()
  if not shelved.is_empty() { copier.fill_shelf(shelved) }
  for id in plan.order {
    if plan.slots[id].fate is :fetched(:old_node(_, _)) and not copier.spares.staged.has(id) {
      copier.copy_one(id)
    }
  }

  copier
}

// The first that's needed goes on last, so each is put on and taken off at the end, and no other
// has to shift.
fn Copier.fill_shelf(edit self, shelved: [SlotId]) {
  @spares.add_shelf(edit @editor, shelved.size)
  for place, id in shelved.reversed() {
    source = @read_source(id)
    @spares.shelve(edit @editor, source, id, place)
  }
}

// Copies a part of the old document to its slot. If that would disturb the source of a later copy,
// as when two values trade places, it's staged at the end of the document and moved from there.
fn Copier.copy_one(edit self, id: SlotId) {
  // A part of a written value has nowhere to go until that value is there.
  outer = @editor.plan.outermost_written(id)
  if not @editor.layout.has_arrived(outer) and @can_fill_early(outer) {
    @editor.make_way(outer)
    if outer != id { @editor.write(outer) }
  }

  source = @read_source(id)
  is_ready = if outer == id {
    @can_fill_early(id) and not @editor.must_make_way(id)
  } else {
    @editor.layout.has_arrived(outer)
  }

  if is_ready { @editor.copy_from(source, id) } else { @spares.stage(edit @editor, source, id) }
}

// Returns the path that a slot's value is copied from, and counts that copy as made.
fn Copier.read_source(edit self, id: SlotId) -> Path {
  slots = @editor.plan.slots
  :fetched(:old_node(old_id, holder)) = slots[id].fate else panic("the slot is a copy")
  @readers[holder] -= 1
  @editor.layout.path(holder) + @editor.outline.steps(slots[holder].old_id(), old_id)
}

// Returns false if the slot is inside a value that hasn't arrived, or one that's still to be copied
// from.
fn Copier.can_fill_early(self, id: SlotId) -> Bool {
  slots = @editor.plan.slots
  if slots[id].inside is some(outer) and not @editor.layout.has_arrived(outer) { return false }
  var at = id
  while (@readers.get(at) else 0) == 0 { at = slots[at].parent else return true }
  false
}
