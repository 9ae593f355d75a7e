// Keeps the copies that can't go straight to their slots, until they can be moved there.
//
// Each waits at the end of the document's top level, either by itself or on the shelf, which is one
// list there for many of them.

import ../core/paths { Path }
import ../core/value
import ./editor { Editor }
import ./outline { Outline }
import ./plan { Slot, SlotId }

pub type Spares {
  // For each slot whose copy has to wait, the spare slot where it does.
  pub readonly staged: Map<SlotId, SlotId> = Map(),
  shelf: SlotId? = none,
  top_names: Set<Text> = Set(),
  next_number: Int = 0,
}

pub fn Spares.new() -> Spares { Spares {} }

// Copies a slot's value to a spare place of its own.
pub fn Spares.stage(edit self, edit editor: Editor, take source: Path, id: SlotId) {
  @copy_to(edit editor, source, id, editor.layout.add_spare(@free_name(editor.outline)))
}

// Returns false if the slot's value would be nested too deeply there.
pub fn fits_on_shelf(outline: Outline, slot: Slot) -> Bool {
  value.can_be_wrapped(outline.nodes[slot.relocated_from else slot.new_id()].value, levels: 2)
}

pub fn Spares.add_shelf(edit self, edit editor: Editor, size: Size) {
  shelf = editor.layout.add_shelf(@free_name(editor.outline), size)
  @shelf = shelf
  path = editor.layout.path(shelf)
  editor.script.add(none, :add(path, :list([]), editor.layout.new_position(shelf)))
  editor.layout.fill(shelf)
}

// Copies a slot's value to one of the shelf's places.
pub fn Spares.shelve(edit self, edit editor: Editor, take source: Path, id: SlotId, place: Size) {
  shelf = @shelf else panic("the shelf has been added")
  @copy_to(edit editor, source, id, editor.layout.add_shelved(shelf, place))
}

// Removes the shelf, if there is one. It's empty by now.
pub fn Spares.remove_shelf(self, edit editor: Editor) {
  path = editor.layout.path(@shelf else return)
  if editor.plan.with_tests { editor.script.add(none, :test(path, :list([]))) }
  editor.script.add(none, :remove(path))
}

fn Spares.copy_to(edit self, edit editor: Editor, take source: Path, id: SlotId, spare: SlotId) {
  @staged[id] = spare
  editor.script.add(id, :copy(source, editor.layout.path(spare), editor.layout.new_position(spare)))
  editor.layout.fill(spare)
}

// Returns a name that no member at the top of either document has, nor any other spare slot.
fn Spares.free_name(edit self, outline: Outline) -> Text {
  if @top_names.is_empty() {
    for root in [0, outline.new_root] {
      for member in outline.children(outline.nodes[root]) { _ = @top_names.add(member.name) }
    }
  }

  loop {
    name = "_{@next_number}"
    @next_number += 1
    if not @top_names.has(name) { return name }
  }
}
