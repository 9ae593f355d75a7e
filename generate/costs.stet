// What operations take as JSON, each with its comma, going by the paths in the two documents.

import ./outline { NodeId, Outline }

const empty_replace_cost = `{"op":"replace","path":,"value":},`.size
const empty_remove_cost = `{"op":"remove","path":},`.size
const empty_test_cost = `{"op":"test","path":,"value":},`.size

// An old value is tested at the path of the new one that replaces it.
pub fn replace_cost(outline: Outline, old_id: NodeId, new_id: NodeId, with_tests: Bool) -> Int {
  node = outline.nodes[new_id]
  test_cost = empty_test_cost + node.pointer_size + outline.nodes[old_id].size
  empty_replace_cost + node.pointer_size + node.size + if with_tests { test_cost } else { 0 }
}

pub fn remove_cost(outline: Outline, old_id: NodeId) -> Int {
  empty_remove_cost + outline.nodes[old_id].pointer_size
}
