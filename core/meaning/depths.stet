// Why the limit on nesting refuses just what it should, and keeps undo patches readable.

part of applying

// In a document that's within the limit, an operation is refused for its depth exactly when it
// would take the document past the limit.
pub proof fn the_limit_is_exact(document: Value, operation: Operation) {
  require fits(document, 0)

  claim if after_at_any_depth(document, operation) is some(next) {
    keeps_to_limit(document, operation) == fits(next, 0)
  }

  match operation {
    :add(path, new, position) => a_change_nests(document, 9_998, path, :add(position), new)
    :remove(path) => a_change_nests(document, 9_998, path, :remove, :null)
    :replace(path, new) => a_change_nests(document, 9_998, path, :replace, new)
    :copy(source, path, position) =>
      a_change_nests(document, 9_998, path, :add(position), value_at(document, source) else :null)
    :move(source, path, position) => if changed(document, source, :remove, :null) is some(taken) {
      removal_is_added_back(document, source, :null)
      what_a_change_drops(document, source, :remove, :null)
      a_change_nests(document, 9_998, source, :remove, :null)
      a_change_nests(taken.node, 9_998, path, :add(position), taken.held)
    }
    :test(_, _) => {}
  }
}

proof fn a_change_nests(node: Value, levels: Int, path: [Text], action: Action, given: Value) {
  require is_within(node, levels)
  decreases path.size

  claim if changed(node, path, action, given) is some(done) {
    is_within(done.held, levels - path.size)
      and is_within(done.node, levels)
        == (action is :remove or is_within(given, levels - path.size))
  }

  if path.size > 0 and node.position_of(path[0]) is some(at) {
    a_change_nests(node.children()[at], levels - 1, path[1..], action, given)
  }
}

// True if each value that the operations add is shallow enough to be read from a patch's JSON.
pub spec fn carries_readable_values(operations: [Operation]) -> Bool {
  every operation in operations {
    if operation is :add(_, carried, _) | :replace(_, carried) { fits(carried, 0) }
  }
}

pub proof fn what_applies_stays_readable(document: Value, operations: [Operation]) {
  decreases operations.size

  claim if after_all(document, operations) is some(end) {
    carries_readable_values(operations) and (not fits(document, 0) or fits(end, 0))
  }

  if operations.size > 0 and after(document, operations[0]) is some(next) {
    if fits(document, 0) { the_limit_is_exact(document, operations[0]) }
    what_applies_stays_readable(next, operations[1..])
  }
}
