// Turns a plan into operations.
//
// The copies from the old document come first. Everything else follows in the order of the
// document.

import ./copying { copy_all }
import ./editor { Editor }
import ./outline { Outline }
import ./plan { Plan, SlotId }
import ./script { Script }
import ./shifts
import ./spares { Spares, fits_on_shelf }

pub fn write(outline: Outline, plan: Plan, room: Int) -> Script {
  var copied = copy_all(outline, plan, room, shelved: [])

  // Only making the copies shows which of them have to wait, but a shelf has to be filled before
  // the rest are made. So if it turns out to need one, the script is started again.
  if shifts.shelves_spares(copied.spares.staged.size) {
    shelved = copied.spares.staged.keys().filter(id => fits_on_shelf(outline, plan.slots[id]))
    copied = copy_all(outline, plan, room, shelved)
  }

  for id in plan.order { visit(edit copied.editor, copied.spares, id) }
  copied.spares.remove_shelf(edit copied.editor)
  copied.editor.script
}

fn visit(edit editor: Editor, waiting: Spares, id: SlotId) {
  slot = editor.plan.slots[id]
  editor.make_way(id)
  if slot.is_kept_but_displaced() { editor.displace(id) }
  if editor.layout.has_arrived(id) { return }
  match slot.fate {
    :same | :edited | :included | :moved_away => {}
    :removed => editor.remove(id, payer: id)
    :written => editor.write(id)
    :fetched(:removed_slot(source)) => editor.move_from(source, id)
    :fetched(:old_node(_, _)) => editor.move_from(waiting.staged[id], id)
    :fetched(:earlier_slot(source)) => editor.copy_from(editor.layout.path(source), id)
  }
}
