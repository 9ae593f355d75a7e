// What an operation destroys, and why a guarded patch destroys only what it has tested.

part of guarding

// The value that an operation removes or overwrites, if it applies and there is one.
pub spec fn dropped(document: Value, operation: Operation) -> Value? {
  match operation {
    :add(path, added, position) => dropped_by(document, path, :add(position), added)
    :remove(path) => dropped_by(document, path, :remove, :null)
    :replace(path, new) => dropped_by(document, path, :replace, new)
    :move(source, path, position) => {
      taken = try changed(document, source, :remove, :null)
      dropped_by(taken.node, path, :add(position), taken.held)
    }
    :copy(source, path, position) =>
      dropped_by(document, path, :add(position), try value_at(document, source))
    :test(_, _) => none
  }
}

// A change drops nothing if a removal is all that it takes to reverse it.
spec fn dropped_by(document: Value, path: [Text], action: Action, given: Value) -> Value? {
  done = try changed(document, path, action, given)
  if done.reversal.action is :remove { none } else { done.held }
}

// True if each value that the operations drop from the document, as far as they apply, matches the
// test just before the one that drops it.
pub spec fn drops_only_tested_values(document: Value, operations: [Operation]) -> Bool {
  every index in 0..operations.size { drops_only_a_tested_value(document, operations, index) }
}

pub spec fn drops_only_a_tested_value(
  document: Value,
  operations: [Operation],
  index: Size,
) -> Bool {
  require index < operations.size

  reached = after_all(document, operations[..index]) else return true
  lost = dropped(reached, operations[index]) else return true
  index > 0 and operations[index - 1] is :test(_, expected) and are_alike(lost, expected)
}

proof fn guards_protect(document: Value, operations: [Operation]) {
  require every index in 0..operations.size { has_guard(operations, index) }

  claim drops_only_tested_values(document, operations)

  prove every index in 0..operations.size {
    drops_only_a_tested_value(document, operations, index)
  } by {
    a_guard_protects(document, operations, index)
  }
}

proof fn a_guard_protects(document: Value, operations: [Operation], index: Size) {
  require index < operations.size, has_guard(operations, index)

  claim drops_only_a_tested_value(document, operations, index)

  if index > 0 { applying.last_applies(document, operations[..index]) }
}

proof fn what_a_change_drops(node: Value, path: [Text], action: Action, given: Value) {
  decreases path.size

  about dropped_by

  claim if dropped_by(node, path, action, given) is some(lost) {
    identical(value_at(node, path), some(lost)) and (action is not :add(some(_)) or path.is_empty())
  }

  if path.size > 0 and node.position_of(path[0]) is some(at) {
    what_a_change_drops(node.children()[at], path[1..], action, given)
  }
}
