// Generates a patch by planning it, measuring it, and planning again without the choices that
// turned out longer than sending the value whole.

import ../core/patch { Patch }
import ../core/value { Value }
import ./outline { NodeId, Outline }
import ./plan { Lessons, Plan }
import ./script { Script }
import ./sources { empty_fetch_cost }

const empty_replace_cost = `{"op":"replace","path":,"value":},`.size
const empty_test_cost = `{"op":"test","path":,"value":},`.size

// About what a staged copy adds to each of its two operations.
const spare_cost = `"/_00","position":0`.size

// Most documents settle in two or three rounds. But replacing one subtree can spoil a move into the
// next, and so on down a chain, with a round for each. So after this many, each round stops
// fetching values of twice the size, which ends any chain.
const free_rounds = 6

pub fn generate(before: Value, after: Value, with_tests: Bool) -> Patch {
  outline = Outline.new(before, after)
  room = replace_cost(outline, outline.new_root)
    + if with_tests { test_cost(outline, 0, outline.new_root) } else { 0 }
  savings = savings_by_copying(outline)
  var lessons = Lessons {}, round = 0
  loop {
    round += 1
    if round > free_rounds {
      lessons.min_fetched_size = max(32, 2 * lessons.min_fetched_size)
    }

    draft = Plan.new(outline, lessons, with_tests)
    written = script.write(outline, draft, room)
    if learn(edit lessons, outline, savings, draft, written) { continue }
    if written.room < 0 {
      panic("an accepted plan is no longer than replacing the document")
    }

    return Patch { operations: written.operations }
  }
}

// Rules out each choice that's longer than its alternative, and returns true if there was one.
fn learn(
  edit lessons: Lessons,
  outline: Outline,
  savings: [Int],
  draft: Plan,
  written: Script,
) -> Bool {
  var costs = written.costs, has_learned = false
  for id in reverse draft.order {
    slot = draft.slots[id]
    if slot.fate is :edited {
      var cost = replace_cost(outline, slot.new_id())
      if draft.with_tests {
        cost += test_cost(outline, slot.old_id(), slot.new_id())
      } else {
        cost -= savings[slot.new_id() - outline.new_root]
      }

      if cost < costs[id] {
        costs[id] = cost
        _ = lessons.not_edited.add(slot.new_id())
        has_learned = true
      }
    } else if written.written_costs.get(id) is some(cost) and cost < costs[id] {
      costs[id] = cost
      _ = lessons.not_fetched.add(slot.new_id())
      has_learned = true
    }

    if slot.parent is some(parent) { costs[parent] += costs[id] }
  }

  has_learned
}

fn replace_cost(outline: Outline, id: NodeId) -> Int {
  empty_replace_cost + outline.nodes[id].pointer_size + outline.nodes[id].size
}

// An old value is tested at the path of the new one that replaces it.
fn test_cost(outline: Outline, old_id: NodeId, new_id: NodeId) -> Int {
  empty_test_cost + outline.nodes[new_id].pointer_size + outline.nodes[old_id].size
}

// For each new node, a cautious guess at how much shorter replacing it gets by copying it, or its
// parts, from the old document. It's what shows that a wrapped or unwrapped value is better copied
// than edited member by member.
fn savings_by_copying(outline: Outline) -> List<Int> {
  root = outline.new_root
  var savings = List.filled(outline.nodes.size - root, 0)
  for id in reverse root..outline.nodes.size {
    node = outline.nodes[id]
    if outline.old_twin(node) is some(twin) {
      staged_cost =
        2 * (empty_fetch_cost + spare_cost) + outline.nodes[twin].pointer_size + node.pointer_size
      savings[id - root] = max(savings[id - root], node.size - staged_cost)
    }

    // The whole document's parts can't be copied into it once it's overwritten.
    if node.parent is some(parent) and parent != root {
      savings[parent - root] += savings[id - root]
    }
  }

  savings
}
