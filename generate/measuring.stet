// Measures what it would take to send a slot's new value, where the plan gets it some other way.
// That depends on the paths at that point in the patch, so it's asked as each change is written.

import ../core/patch { Operation }
import ./costs { cost_of, cost_with }
import ./editor { Editor }
import ./plan { SlotId }

pub fn instead_of_copying(editor: Editor, id: SlotId) -> Int {
  slot = editor.plan.slots[id]
  node = editor.outline.nodes[slot.new_id()]
  if slot.is_reserved { return node.size - "null".size }
  if editor.plan.is_part(id) { return node.name.size + node.size }
  writing = editor.writing(id, :null)
  tested = if writing is :replace(path, _) { test_cost(editor, id, path) } else { 0 }
  tested + cost_with(writing, node)
}

// Without the move, its source would need a remove, unless that's a spare. A part of a written
// value gets no credit for that, or the moves into the value could add up to more than all of it.
pub fn instead_of_moving(editor: Editor, source: [Text], id: SlotId) -> Int {
  saves_removal = editor.plan.slots[id].is_moved() and not editor.plan.is_part(id)
  instead_of_copying(editor, id) + if saves_removal { cost_of(:remove(source)) } else { 0 }
}

// The container pays for the move, so that's taken off the cost of a remove and an add.
pub fn instead_of_displacing(editor: Editor, id: SlotId, moving: Operation) -> Int {
  :move(source, path, _) = moving else panic("a slot is displaced by a move")
  adding: Operation = :add(path, :null, editor.layout.new_position(id))
  test_cost(editor, id, source)
    + cost_of(:remove(source))
    + cost_with(adding, editor.outline.nodes[editor.plan.slots[id].new_id()])
    - cost_of(moving)
}

// Returns the bytes of a test of the slot's old value, if the patch has tests.
fn test_cost(editor: Editor, id: SlotId, path: [Text]) -> Int {
  if not editor.plan.with_tests { return 0 }
  cost_with(:test(path, :null), editor.outline.nodes[editor.plan.slots[id].old_id()])
}
