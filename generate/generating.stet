// Generates a patch by planning it, measuring it, and planning again without the choices that
// turned out longer than sending the value whole.

import ../core/patch { Patch }
import ../core/value { Value }
import ./outline { NodeId, Outline }
import ./plan { Lessons, Plan }
import ./script { Script }
import ./sources { empty_fetch_cost }

const empty_replace_cost = `{"op":"replace","path":,"value":},`.size
const empty_remove_cost = `{"op":"remove","path":},`.size
const empty_test_cost = `{"op":"test","path":,"value":},`.size

// About what a staged copy adds to each of its two operations.
const spare_cost = `"/_00","position":0`.size

// Most documents settle in two or three rounds. But replacing one subtree can spoil a move into the
// next, and so on down a chain, with a round for each. So after this many, a move or a copy has to
// pay by a margin, which doubles with each round. Spoiling one costs about an operation or two, so
// the chain ends when the margin covers that, and longer values are still fetched.
const free_rounds = 6
const first_margin = 16

pub fn generate(before: Value, after: Value, with_tests: Bool) -> Patch {
  outline = Outline.new(before, after)
  room = replace_cost(outline, outline.new_root)
    + if with_tests { test_cost(outline, 0, outline.new_root) } else { 0 }
  var lessons = Lessons {}, savings = savings_by_copying(outline, margin: 0), round = 0
  loop {
    round += 1
    draft = Plan.new(outline, lessons, with_tests)
    written = script.write(outline, draft, room)
    if not learn(edit lessons, outline, savings, draft, written, written.costs) {
      if written.room < 0 {
        panic("an accepted plan is no longer than replacing the document")
      }

      return Patch { operations: written.operations }
    }

    // What a new margin will upset is ruled out now. If the next round had to find that, it would
    // look like more of the chain, and the margin would grow until nothing was fetched.
    if round >= free_rounds {
      lessons.margin = max(first_margin, 2 * lessons.margin)
      savings = savings_by_copying(outline, lessons.margin)
      costs = costs_if_spoiled(outline, draft, written.costs, lessons.margin)
      _ = learn(edit lessons, outline, savings, draft, written, costs)
    }
  }
}

// Adds the margin to each move and copy, and a removal for each value that's now moved away.
fn costs_if_spoiled(
  outline: Outline,
  draft: Plan,
  take costs: List<Int>,
  margin: Size,
) -> List<Int> {
  for id, slot in draft.slots {
    if slot.fate is :fetched(_) { costs[id] += margin }
    if slot.fate is :fetched(:removed_slot(source)) {
      costs[source] += empty_remove_cost + outline.nodes[draft.slots[source].old_id()].pointer_size
    }
  }

  costs
}

// Rules out each choice that's longer than its alternative, and returns true if there was one.
fn learn(
  edit lessons: Lessons,
  outline: Outline,
  savings: [Int],
  draft: Plan,
  written: Script,
  take costs: List<Int>,
) -> Bool {
  var has_learned = false
  for id in reverse draft.order {
    slot = draft.slots[id]
    if slot.fate is :edited {
      var cost = replace_cost(outline, slot.new_id())
      if draft.with_tests {
        cost += test_cost(outline, slot.old_id(), slot.new_id())
      } else {
        cost -= savings[slot.new_id() - outline.new_root]
      }

      if cost < costs[id] {
        costs[id] = cost
        _ = lessons.not_edited.add(slot.new_id())
        has_learned = true
      }
    } else if written.written_costs.get(id) is some(cost) and cost < costs[id] {
      costs[id] = cost
      _ = lessons.not_fetched.add(slot.new_id())
      has_learned = true
    }

    if slot.parent is some(parent) { costs[parent] += costs[id] }
  }

  has_learned
}

fn replace_cost(outline: Outline, id: NodeId) -> Int {
  empty_replace_cost + outline.nodes[id].pointer_size + outline.nodes[id].size
}

// An old value is tested at the path of the new one that replaces it.
fn test_cost(outline: Outline, old_id: NodeId, new_id: NodeId) -> Int {
  empty_test_cost + outline.nodes[new_id].pointer_size + outline.nodes[old_id].size
}

// For each new node, a cautious guess at how much shorter replacing it gets by copying it, or its
// parts, from the old document. It's what shows that a wrapped or unwrapped value is better copied
// than edited member by member.
fn savings_by_copying(outline: Outline, margin: Size) -> List<Int> {
  root = outline.new_root
  twins = outline.old_twins(_ => true)
  var savings = List.filled(outline.nodes.size - root, 0)
  for id in reverse root..outline.nodes.size {
    node = outline.nodes[id]
    if twins[node.shape] is some(twin) {
      staged_cost =
        2 * (empty_fetch_cost + spare_cost) + outline.nodes[twin].pointer_size + node.pointer_size
      savings[id - root] = max(savings[id - root], node.size - staged_cost - margin)
    }

    // The whole document's parts can't be copied into it once it's overwritten.
    if node.parent is some(parent) and parent != root {
      savings[parent - root] += savings[id - root]
    }
  }

  savings
}
