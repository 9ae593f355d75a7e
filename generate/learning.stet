// Weighs each choice in a plan against its alternative, and rules out those that are longer.

import ./costs { replace_cost, staged_cost }
import ./outline { Outline }
import ./plan { Lessons, Plan, Slot, SlotId }
import ./script { Script }

// `costs` has what each slot should take from now on, with all that's inside it.
pub data Findings { costs: List<Int>, has_learned: Bool }

// How a plan can make a new value without sending it.
type Choice = edits | relocation | fetch

// A choice that's too long, and what its slot should take without it.
data Rejection { choice: Choice, cost: Int }

type Review {
  outline: read Outline,
  draft: read Plan,
  written: read Script,
  copy_savings: [Int],
  costs: List<Int>,

  // For each slot, how much shorter replacing it gets by relocating its parts, as the draft does.
  relocation_savings: Map<SlotId, Int> = Map(),
}

// Adds what a draft teaches to the lessons. `costs` has what each slot's own operations take, and
// `copy_savings` is from `savings_by_copying`.
//
// It goes from the inside out, so that a slot is judged with its parts at their best.
pub fn learn(
  edit lessons: Lessons,
  outline: Outline,
  copy_savings: [Int],
  draft: Plan,
  written: Script,
  take costs: List<Int>,
) -> Findings {
  var review = Review { outline, draft, written, copy_savings, costs }, has_learned = false
  for id in reverse draft.order {
    // The next plan may need no shelf, so only one that's otherwise accepted is charged for it.
    if id == 0 and not has_learned { review.costs[id] += written.shelf_cost }

    slot = draft.slots[id]
    var is_unmeasured = false
    if review.judge(lessons, id) is some(rejection) {
      rule_out(edit lessons, outline, slot, rejection.choice)
      has_learned = true
      review.costs[id] = rejection.cost
      is_unmeasured = waits_for_relocation(lessons, slot, rejection.choice)
    }

    review.pass_up_saving(id)
    if is_unmeasured { review.costs[id] = 0 }
    if slot.parent is some(parent) { review.costs[parent] += review.costs[id] }
  }

  Findings { costs: review.costs, has_learned }
}

// Returns none if the slot's choice stands.
fn Review.judge(self, lessons: Lessons, id: SlotId) -> Rejection? {
  (fate, cost) = (@draft.slots[id].fate, @costs[id])
  if fate is :edited {
    unedited = @cost_without_edits(id)
    return if unedited < cost { Rejection { choice: :edits, cost: unedited } } else { none }
  }

  if @is_failed_relocation(lessons, id) {
    return Rejection { choice: :relocation, cost: @written.written_costs.get(id) else cost }
  }

  if fate is not :fetched(_) { return none }
  sent = @written.written_costs[id]
  if sent < cost { Rejection { choice: :fetch, cost: sent } } else { none }
}

// Returns what it would take to replace an edited slot, and fetch what can be fetched into it.
fn Review.cost_without_edits(self, id: SlotId) -> Int {
  slot = @draft.slots[id]
  var cost = replace_cost(@outline, slot.old_id(), slot.new_id(), @draft.with_tests)
  if @written.written_costs.get(id) is some(resent) { cost = min(cost, resent) }
  may_copy = not (@draft.with_tests or slot.is_pinned)
  copy_saving = if may_copy { @copy_savings[slot.new_id() - @outline.new_root] } else { 0 }
  cost - max(copy_saving, @relocation_savings.get(id) else 0)
}

// Returns true if a relocation is no shorter than its rival, or kept a slot from being edited and
// then found no source.
fn Review.is_failed_relocation(self, lessons: Lessons, id: SlotId) -> Bool {
  slot = @draft.slots[id]
  relocation = lessons.relocations.get(slot.after else return false) else return false
  if slot.relocated_from is not none and @written.written_costs.get(id) is some(whole) {
    return whole - @costs[id] <= max(relocation.rival_saving, 0)
  }

  slot.fate is :written
    and slot.before is some(old_id)
    and lessons.relocates_over(old_id, slot.new_id())
}

fn rule_out(edit lessons: Lessons, outline: Outline, slot: Slot, choice: Choice) {
  new_id = slot.new_id()
  match choice {
    :fetch => _ = lessons.not_fetched.add(new_id)
    :relocation => _ = lessons.relocations.swap_remove(new_id)
    :edits => {
      _ = lessons.not_edited.add((slot.old_id(), new_id))

      // The same edits would be too long after a move.
      if lessons.relocations.get(new_id) is some(relocation)
          and slot.starts_as(outline, relocation.old_id) {
        _ = lessons.relocations.swap_remove(new_id)
      }
    }
  }
}

// Returns true if the next round may relocate this value or its parts, now that a choice is ruled
// out. While rounds are free, that's waited for before its cost can count against what's around it.
fn waits_for_relocation(lessons: Lessons, slot: Slot, ruled_out: Choice) -> Bool {
  if lessons.margin > 0 { return false }
  match ruled_out {
    :edits => lessons.relocations.has(slot.new_id())
    :relocation => true
    :fetch => false
  }
}

// Adds what relocating saves in a slot to its parent's saving. The whole document gets none, since
// nothing can be copied into it once it's overwritten.
fn Review.pass_up_saving(edit self, id: SlotId) {
  slot = @draft.slots[id]
  parent = slot.parent else return
  if parent == 0 { return }
  saving = if slot.relocated_from is some(old_id) {
    @outline.nodes[slot.new_id()].size - @costs[id] - staged_cost(@outline, old_id, slot.new_id())
  } else {
    @relocation_savings.get(id) else 0
  }

  if saving > 0 { @relocation_savings.get_or_insert(parent, 0) += saving }
}
