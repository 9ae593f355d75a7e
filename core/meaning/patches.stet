// What a patch means.

part of applying

// The document after an operation, or none if the operation can't apply.
pub spec fn after(document: Value, operation: Operation) -> Value? {
  if keeps_to_limit(document, operation) { after_at_any_depth(document, operation) } else { none }
}

pub spec fn after_at_any_depth(document: Value, operation: Operation) -> Value? {
  match operation {
    :add(path, added, position) => changed(document, path, :add(position), added)?.node
    :remove(path) => changed(document, path, :remove, :null)?.node
    :replace(path, new) => changed(document, path, :replace, new)?.node
    :move(source, path, position) => after_move(document, source, path, position)
    :copy(source, path, position) =>
      changed(document, path, :add(position), try value_at(document, source))?.node
    :test(path, expected) => if are_alike(try value_at(document, path), expected) {
      document
    } else {
      none
    }
  }
}

spec fn after_move(document: Value, source: [Text], path: [Text], position: Size?) -> Value? {
  if is_inside(path, source) { return none }
  if source.is_empty() { return document }
  taken = try changed(document, source, :remove, :null)
  changed(taken.node, path, :add(position), taken.held)?.node
}

// The value that an operation removes or overwrites, if it applies and there is one.
pub spec fn dropped(document: Value, operation: Operation) -> Value? {
  match operation {
    :add(path, added, position) => dropped_by(document, path, :add(position), added)
    :remove(path) => dropped_by(document, path, :remove, :null)
    :replace(path, new) => dropped_by(document, path, :replace, new)
    :move(source, path, position) => {
      taken = try changed(document, source, :remove, :null)
      dropped_by(taken.node, path, :add(position), taken.held)
    }
    :copy(source, path, position) =>
      dropped_by(document, path, :add(position), try value_at(document, source))
    :test(_, _) => none
  }
}

// True if what the operation puts in is within the limit on nesting. What it takes out has to be
// too, or its undo would be refused. A move that stays on one level and drops nothing is exempt, so
// that it needn't look through its value.
pub spec fn keeps_to_limit(document: Value, operation: Operation) -> Bool {
  lost = dropped(document, operation)
  match operation {
    :add(path, new, _) | :replace(path, new) =>
      fits(new, path.size) and fits(lost else :null, path.size)
    :remove(path) => fits(lost else :null, path.size)
    :copy(source, path, _) =>
      fits(value_at(document, source) else :null, path.size) and fits(lost else :null, path.size)
    :move(source, path, _) => {
      moved = value_at(document, source) else :null
      (source.size == path.size and lost is none)
        or (fits(moved, source.size)
          and fits(moved, path.size)
          and fits(lost else :null, path.size))
    }
    :test(_, _) => true
  }
}

pub spec fn after_all(document: Value, operations: [Operation]) -> Value? {
  decreases operations.size

  if operations.is_empty() { return document }
  after_all(try after(document, operations[0]), operations[1..])
}

pub spec fn has_no_tests(operations: [Operation]) -> Bool {
  every operation in operations { operation is not :test(_, _) }
}

// True if the operations, in order, are sure to turn `document` into `original`.
pub spec fn restores(operations: [Operation], document: Value, original: Value) -> Bool {
  has_no_tests(operations) and identical(after_all(document, operations), some(original))
}

// True if the failure names an operation that can't be applied, after all those before it were.
pub spec fn stops_at(document: Value, operations: [Operation], failure: Failure) -> Bool {
  failure.index < operations.size
    and after_all(document, operations[..failure.index]) is some(reached)
    and after(reached, operations[failure.index]) is none
    and describes(failure, operations[failure.index])
}

// This doesn't use `Operation.kind` or `Operation.path`, so that a slip in those is caught too.
spec fn describes(failure: Failure, operation: Operation) -> Bool {
  match operation {
    :add(path, _, _) => failure.kind == "add" and failure.path == path
    :remove(path) => failure.kind == "remove" and failure.path == path
    :replace(path, _) => failure.kind == "replace" and failure.path == path
    :move(_, path, _) => failure.kind == "move" and failure.path == path
    :copy(_, path, _) => failure.kind == "copy" and failure.path == path
    :test(path, _) => failure.kind == "test" and failure.path == path
  }
}

proof fn one_after_another(first: [Operation], second: [Operation], start: Value, middle: Value) {
  require identical(after_all(start, first), some(middle))
  decreases first.size

  claim identical(after_all(start, first + second), after_all(middle, second))

  if first.size > 0 and after(start, first[0]) is some(next) {
    one_after_another(first[1..], second, next, middle)
  }
}

pub proof fn last_applies(document: Value, operations: [Operation]) {
  require operations.size > 0
  decreases operations.size

  claim if after_all(document, operations) is some(end) {
    after_all(document, operations[..operations.size - 1]) is some(reached)
      and identical(after(reached, operations[operations.size - 1]), some(end))
  }

  if operations.size > 1 and after(document, operations[0]) is some(next) {
    last_applies(next, operations[1..])
  }
}
