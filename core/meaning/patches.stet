// What a patch means.

part of applying

// The document after an operation, or none if the operation can't apply.
pub spec fn after(document: Value, operation: Operation) -> Value? {
  match operation {
    :add(path, added, position) => changed(document, path, :add(position), added)?.node
    :remove(path) => changed(document, path, :remove, :null)?.node
    :replace(path, new) => changed(document, path, :replace, new)?.node
    :move(source, path, position) => after_move(document, source, path, position)
    :copy(source, path, position) =>
      changed(document, path, :add(position), try value_at(document, source))?.node
    :test(path, expected) => if are_alike(try value_at(document, path), expected) {
      document
    } else {
      none
    }
  }
}

spec fn after_move(document: Value, source: [Text], path: [Text], position: Size?) -> Value? {
  if is_inside(path, source) { return none }
  if source.is_empty() { return document }
  taken = try changed(document, source, :remove, :null)
  changed(taken.node, path, :add(position), taken.held)?.node
}

pub spec fn after_all(document: Value, operations: [Operation]) -> Value? {
  decreases operations.size

  if operations.is_empty() { return document }
  after_all(try after(document, operations[0]), operations[1..])
}

pub spec fn has_no_tests(operations: [Operation]) -> Bool {
  every operation in operations { operation is not :test(_, _) }
}

// True if the operations, in order, are sure to turn `document` into `original`.
pub spec fn restores(operations: [Operation], document: Value, original: Value) -> Bool {
  has_no_tests(operations) and identical(after_all(document, operations), some(original))
}

// True if the operations before this one apply, and this one can't.
pub spec fn stops_at(document: Value, operations: [Operation], index: Size) -> Bool {
  index < operations.size
    and after_all(document, operations[..index]) is some(reached)
    and after(reached, operations[index]) is none
}

proof fn one_after_another(first: [Operation], second: [Operation], start: Value, middle: Value) {
  require identical(after_all(start, first), some(middle))
  decreases first.size

  claim identical(after_all(start, first + second), after_all(middle, second))

  if first.size > 0 and after(start, first[0]) is some(next) {
    one_after_another(first[1..], second, next, middle)
  }
}
