// What operations take as JSON, each with its comma.
//
// An operation that's been written is measured. The rest are worked out from the paths in the two
// documents, though an index may be another by the time that a patch gets there.

import ../core/patch { Operation }
import ./outline { Node, NodeId, Outline }

// What each kind takes without its paths and its value. A fetch is a move or a copy.
const empty_replace_cost = `{"op":"replace","path":,"value":},`.size
const empty_remove_cost = `{"op":"remove","path":},`.size
const empty_test_cost = `{"op":"test","path":,"value":},`.size
pub const empty_fetch_cost = `{"op":"move","from":,"path":},`.size

// About what any operation takes with its paths, apart from a value.
pub const typical_operation_cost = 48

// About what a staged copy adds to each of its two operations.
const spare_cost = `"/_00","position":0`.size

pub fn cost_of(operation: Operation) -> Size { operation.json().size + 1 }

// Returns the cost of an operation that has null in place of the node's value.
pub fn cost_with(operation: Operation, node: Node) -> Int {
  cost_of(operation) - "null".size + node.size
}

// An old value is tested at the path of the new one that replaces it.
pub fn replace_cost(outline: Outline, old_id: NodeId, new_id: NodeId, with_tests: Bool) -> Int {
  node = outline.nodes[new_id]
  test_cost = empty_test_cost + node.pointer_size + outline.nodes[old_id].size
  empty_replace_cost + node.pointer_size + node.size + if with_tests { test_cost } else { 0 }
}

pub fn remove_cost(outline: Outline, old_id: NodeId) -> Int {
  empty_remove_cost + outline.nodes[old_id].pointer_size
}

// Returns about what it takes to copy an old value to a spare place, and move it on from there.
pub fn staged_cost(outline: Outline, old_id: NodeId, new_id: NodeId) -> Int {
  pointer_sizes = outline.nodes[old_id].pointer_size + outline.nodes[new_id].pointer_size
  2 * (empty_fetch_cost + spare_cost) + pointer_sizes
}

// For each new node, a cautious guess at how much shorter replacing it gets by copying it, or its
// parts, from the old document. It's what shows that a wrapped or unwrapped value is better copied
// than edited member by member.
pub fn savings_by_copying(outline: Outline, margin: Size) -> List<Int> {
  root = outline.new_root
  twins = outline.old_twins(_ => true)
  var savings = List.filled(outline.nodes.size - root, 0)
  for id in reverse root..outline.nodes.size {
    node = outline.nodes[id]
    if twins[node.shape] is some(twin) {
      saving = node.size - staged_cost(outline, twin, id) - margin
      savings[id - root] = max(savings[id - root], saving)
    }

    // The whole document's parts can't be copied into it once it's overwritten.
    if node.parent is some(parent) and parent != root {
      savings[parent - root] += savings[id - root]
    }
  }

  savings
}
