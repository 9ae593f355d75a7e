// Proposes the values that might be fetched from a similar old one, and then edited.

import ../core/value { max_document_depth }
import ./costs { replace_cost }
import ./likeness
import ./outline { NodeId, Outline }
import ./plan { Lessons, Plan, Relocation, Slot }
import ./rounds { Attempt }
import ./script { Script }
import ./sources

// Returns the lessons for another try at the patch, or none if there's nothing to relocate.
//
// The `first` plan edits all that it can, and `lessons` are what it taught.
pub fn propose(outline: Outline, first: Attempt, lessons: Lessons) -> Lessons? {
  draft = first.draft
  alike = likeness.find(outline, changed_nodes(outline, draft))
  if alike.is_empty() { return none }
  holders = sources.find_holders(outline, draft.slots)
  (depths, heights) = depths_and_heights(outline)
  savings = rival_savings(outline, draft, first.written, first.findings.costs)

  var next = Lessons {}, has_relocation = List.filled(draft.slots.size, false)
  for id in reverse draft.order {
    slot = draft.slots[id]
    new_id = slot.after else continue
    if slot.fate is :edited | :written | :included and alike.get(new_id) is some(old_id) {
      holder = draft.slots[holders[old_id]]
      has_left = holder.loses_old_value()
        or lessons.rules_out_editing(holder)
        or (lessons.rules_out_editing(slot) and is_drained(outline, holder))

      // The old value arrives before its edits, so it has to be within the limit on nesting too.
      fits = depths[new_id] + heights[old_id] <= max_document_depth
      node = outline.nodes[new_id]
      if old_id != 0
          and has_left
          and not slot.is_pinned
          and fits
          and node.size > node.pointer_size
          and not slot.starts_as(outline, old_id) {
        instead_of: NodeId? = if slot.fate is :edited { slot.before } else { none }
        next.relocations[new_id] = Relocation { old_id, instead_of, rival_saving: savings[id] }
        has_relocation[id] = true
      }
    }

    // What's around a relocation may be worth editing after all.
    if has_relocation[id] {
      if slot.parent is some(parent) { has_relocation[parent] = true }
    } else if lessons.rules_out_editing(slot) {
      _ = next.not_edited.add((slot.old_id(), new_id))
    }
  }

  if next.relocations.is_empty() { none } else { next }
}

// Returns true if a slot's edits leave less than half of its value. They may only look short
// because another slot pays for moving the parts out.
fn is_drained(outline: Outline, slot: Slot) -> Bool {
  slot.fate is :edited and 2 * outline.nodes[slot.new_id()].size < outline.nodes[slot.old_id()].size
}

// Marks the old values that don't stay as they are, and the new ones that aren't there already. The
// parts of a new value are left out if it's fetched, or if a patch without tests can copy it whole.
fn changed_nodes(outline: Outline, draft: Plan) -> List<Bool> {
  var is_changed = List.filled(outline.nodes.size, false), is_all_changed = copy is_changed
  for slot in draft.slots {
    if slot.fate is :same { continue }
    if slot.before is some(old_id) {
      is_changed[old_id] = true
      is_all_changed[old_id] = slot.loses_old_value()
    }

    new_id = slot.after else continue
    if outline.nodes[new_id].parent is some(parent) and can_be_copied(outline, draft, parent) {
      continue
    }

    is_changed[new_id] = true
    is_all_changed[new_id] =
      slot.fate is :written | :included and not can_be_copied(outline, draft, new_id)
  }

  for id, node in outline.nodes {
    if not is_changed[id] and node.parent is some(parent) and is_all_changed[parent] {
      is_changed[id] = true
      is_all_changed[id] = true
    }
  }

  is_changed
}

fn can_be_copied(outline: Outline, draft: Plan, new_id: NodeId) -> Bool {
  not draft.with_tests and outline.is_in_both[outline.nodes[new_id].shape]
}

// For each node, how many lists and objects are around it, and how many levels of them it has.
fn depths_and_heights(outline: Outline) -> (List<Int>, List<Int>) {
  var depths = List.filled(outline.nodes.size, 0)
  var heights = outline.nodes.map(node => if node.value is :list(_) | :object(_) { 1 } else { 0 })
  for id, node in outline.nodes {
    if node.parent is some(parent) { depths[id] = depths[parent] + 1 }
  }

  for id, node in reverse outline.nodes {
    if node.parent is some(parent) { heights[parent] = max(heights[parent], heights[id] + 1) }
  }

  (depths, heights)
}

// For each slot, how much shorter the draft makes it than sending its value whole.
fn rival_savings(outline: Outline, draft: Plan, written: Script, costs: [Int]) -> List<Int> {
  var savings = List.filled(draft.slots.size, 0)
  for id in reverse draft.order {
    slot = draft.slots[id]
    if slot.fate is :edited {
      savings[id] =
        replace_cost(outline, slot.old_id(), slot.new_id(), draft.with_tests) - costs[id]
    } else if slot.fate is :fetched(_) {
      savings[id] = written.written_costs[id] - costs[id]
    }

    if slot.parent is some(parent) { savings[parent] += savings[id] }
  }

  savings
}
