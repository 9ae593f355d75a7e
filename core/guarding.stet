// Checks that a patch can't destroy a value that it hasn't tested, whatever it's applied to.

part meaning/losses

import ./applying { after_all, dropped }
import ./change { changed }
import ./patch { Operation }
import ./value { Value, are_alike, value_at }

// Returns true if each operation that could drop a value comes right after a test of its path.
pub fn is_guarded(operations: [Operation]) -> Bool {
  claim if result {
    every receiver: Value { drops_only_tested_values(receiver, operations) }
  }

  for index in 0..operations.size {
    if not has_guard(operations, index) { return false }
  }

  prove every receiver: Value { drops_only_tested_values(receiver, operations) } by {
    guards_protect(receiver, operations)
  }

  true
}

fn has_guard(operations: [Operation], index: Size) -> Bool {
  operation = operations[index]
  is_tested = index > 0 and operations[index - 1] is :test(tested, _) and tested == operation.path()
  match operation {
    :test(_, _) => true
    :remove(_) | :replace(_, _) => is_tested
    :add(path, _, position) | :copy(_, path, position) => is_tested or only_inserts(path, position)
    :move(source, path, position) =>
      (is_tested and are_apart(source, path)) or only_inserts(path, position)
  }
}

// Taking a move's source out may shift or change its destination, and then a test of that path
// shows nothing. It can't if the paths part ways before the source's last step.
pub fn are_apart(source: [Text], path: [Text]) -> Bool {
  decreases source.size

  // allow(deep-input): the paths are a generated patch's, so they're no deeper than its documents.
  source.size > 1 and path.size > 0 and (source[0] != path[0] or are_apart(source[1..], path[1..]))
}

fn only_inserts(path: [Text], position: Size?) -> Bool {
  position is not none and not path.is_empty()
}
