// Why a guarded patch destroys only what it has tested.

part of guarding

// True if each value that the operations drop from the document, as far as they apply, matches the
// test just before the one that drops it.
pub spec fn drops_only_tested_values(document: Value, operations: [Operation]) -> Bool {
  every index in 0..operations.size { drops_only_a_tested_value(document, operations, index) }
}

pub spec fn drops_only_a_tested_value(
  document: Value,
  operations: [Operation],
  index: Size,
) -> Bool {
  require index < operations.size

  reached = after_all(document, operations[..index]) else return true
  lost = dropped(reached, operations[index]) else return true
  index > 0 and operations[index - 1] is :test(_, expected) and are_alike(lost, expected)
}

proof fn guards_protect(document: Value, operations: [Operation]) {
  require every index in 0..operations.size { has_guard(operations, index) }

  claim drops_only_tested_values(document, operations)

  prove every index in 0..operations.size {
    drops_only_a_tested_value(document, operations, index)
  } by {
    a_guard_protects(document, operations, index)
  }
}

proof fn a_guard_protects(document: Value, operations: [Operation], index: Size) {
  require index < operations.size, has_guard(operations, index)

  claim drops_only_a_tested_value(document, operations, index)

  if index > 0 { applying.last_applies(document, operations[..index]) }
  if operations[index] is :move(source, path, _)
      and after_all(document, operations[..index]) is some(reached) {
    a_removal_apart_changes_nothing(reached, source, path)
  }
}

proof fn a_removal_apart_changes_nothing(node: Value, source: [Text], path: [Text]) {
  decreases source.size

  claim if are_apart(source, path) and changed(node, source, :remove, :null) is some(taken) {
    identical(value_at(taken.node, path), value_at(node, path))
  }

  if source.size > 1 and path.size > 0 and node.position_of(source[0]) is some(at) {
    a_removal_apart_changes_nothing(node.children()[at], source[1..], path[1..])
  }
}
