// Applies patches, and records how to undo them.

part meaning/depths, meaning/patches

import json
import ./change {
  Action, Outcome, Reason, Reversal, change, changed, dropped_by, leads_back, removal_is_added_back,
  reversal_reverses, take_back, what_a_change_drops,
}
import ./finder { Finder }
import ./patch { Operation, Patch }
import ./paths { Path, is_inside }
import ./value { Value, are_alike, fits, is_within, value_at }

// The operation that stopped a patch: its index from 0, its "op" and its "path".
pub data Failure { index: Size, kind: Text, path: Path, reason: Reason }

Failure is Shown {
  fn text(self) -> Text {
    "operation {@index} ({@kind} {json.quote(paths.pointer(@path))}) failed: {@reason}"
  }
}

// Applies a patch and returns the one that undoes it, or fails and leaves the document as it was.
pub fn apply_in_place(edit document: Value, patch: Patch) -> Patch fails Failure {
  claim if succeeds {
    identical(after_all(old document, patch.operations), some(document))
  }

  claim if succeeds { restores(result.operations, document, old document) }
  claim if fails { identical(document, old document) }
  claim if fails failure { stops_at(old document, patch.operations, failure) }
  claim fails == (after_all(old document, patch.operations) is none)

  var undo = List<Operation>(), search = Finder.new()
  for index, operation in patch.operations {
    invariant identical(
      after_all(document, patch.operations[index..]),
      after_all(old document, patch.operations),
    )
    invariant identical(after_all(old document, patch.operations[..index]), some(document))
    invariant restores(undo.reversed(), document, old document)

    spec earlier = document
    var steps = apply_operation(edit document, operation, edit search) catch reason {
      roll_back(edit document, undo.reversed()) catch _ {
        prove false  // So a rollback can't end in this panic.
        panic("an undo operation always applies")
      }

      fail Failure { index, kind: operation.kind(), path: operation.path(), reason }
    }

    proof one_after_another(patch.operations[..index], [operation], old document, earlier)
    proof one_after_another(steps, undo.reversed(), document, earlier)
    proof reversed_join(undo, steps.reversed())
    proof reversed_twice(steps)
    steps.reverse()
    undo.append(steps)
  }

  undo.reverse()
  Patch { operations: undo }
}

fn roll_back(edit document: Value, undo: [Operation]) fails Reason {
  claim if after_all(old document, undo) is some(original) {
    succeeds and identical(document, original)
  }

  var search = Finder.new()
  for operation in undo { _ = apply_operation(edit document, operation, edit search) }
}

// Returns the operations that undo this one, or fails and changes nothing.
fn apply_operation(
  edit document: Value,
  operation: Operation,
  edit search: Finder,
) -> List<Operation> fails Reason {
  claim if succeeds { identical(after(old document, operation), some(document)) }
  claim if succeeds { restores(result, document, old document) }
  claim if fails { identical(document, old document) }
  claim if fails { after(old document, operation) is none }

  match operation {
    :add(path, added, position) => [
      perform(edit document, path, :add(position), added, edit search),
    ]
    :remove(path) => [perform(edit document, path, :remove, :null, edit search)]
    :replace(path, new) => [perform(edit document, path, :replace, new, edit search)]
    :move(source, path, position) => move(edit document, source, path, position, edit search)
    :copy(source, path, position) => {
      copied: Value = document.get_with(source, edit search) else fail :source_not_found
      [perform(edit document, path, :add(position), copied, edit search)]
    }
    :test(path, expected) => {
      actual = document.get_with(path, edit search) else fail :not_found
      if not actual.matches(expected) { fail :test_failed }
      []
    }
  }
}

// Makes one change, and returns the operation that undoes it.
fn perform(
  edit document: Value,
  path: [Text],
  action: Action,
  take given: Value,
  edit search: Finder,
) -> Operation fails Reason {
  proved require if action is :remove { given is :null }
  claim match changed(old document, path, action, old given) {
    some(done)
      if fits(old given, path.size)
        and fits(dropped_by(old document, path, action, old given) else :null, path.size) =>
          succeeds and identical(document, done.node)
    else => fails
  }

  claim if succeeds { restores([result], document, old document) }
  claim if fails { identical(document, old document) }

  given_fits = given.fits_at(path)
  var held = given
  reversal = change(edit document, path, action, edit held, edit search)
  back = changed_path(path, reversal)
  proof reversal_reverses(
    old document,
    path,
    action,
    old given,
    Outcome { node: document, held, reversal },
    back,
  )

  // An undo patch that carried a value past the limit might not be read back from its JSON.
  if not (given_fits and held.fits_at(path)) {
    take_back(edit document, back, reversal.action, edit held, edit search)
    fail :too_deep
  }

  as_operation(reversal.action, back, held)
}

fn move(
  edit document: Value,
  source: [Text],
  path: [Text],
  position: Size?,
  edit search: Finder,
) -> List<Operation> fails Reason {
  claim identical(
    after(old document, :move(source, path, position)),
    if succeeds { some(document) } else { none },
  )
  claim if succeeds { restores(result, document, old document) }
  claim if fails { identical(document, old document) }

  if is_inside(path, source) { fail :moves_into_itself }
  if source.is_empty() { return [] }  // The whole document is moved to where it is.

  var held = Value.null
  taken = change(edit document, source, :remove, edit held, edit search) catch _ {
    fail :source_not_found
  }

  spec lifted = Outcome { node: document, held, reversal: taken }
  proof removal_is_added_back(old document, source, :null)
  proof what_a_change_drops(old document, source, :remove, :null)
  proof reversal_reverses(old document, source, :remove, :null, lifted, source)

  placed = change(edit document, path, :add(position), edit held, edit search) catch reason {
    take_back(edit document, source, taken.action, edit held, edit search)
    fail reason
  }

  destination = changed_path(path, placed)
  proof reversal_reverses(
    lifted.node,
    path,
    :add(position),
    lifted.held,
    Outcome { node: document, held, reversal: placed },
    destination,
  )
  prove identical(value_at(old document, source), some(lifted.held))
  prove identical(
    dropped(old document, :move(source, path, position)),
    if placed.action is :remove { none } else { some(held) },
  )

  // The value is only measured where `keeps_to_limit` asks, so renaming a large one stays quick.
  if source.size != path.size or placed.action is not :remove {
    arrived = document.get_with(destination, edit search) else panic("the value was just put there")
    deeper = if source.size > path.size { source } else { path }
    if not (arrived.fits_at(deeper) and held.fits_at(path)) {
      take_back(edit document, destination, placed.action, edit held, edit search)
      take_back(edit document, source, taken.action, edit held, edit search)
      fail :too_deep
    }
  }

  prove keeps_to_limit(old document, :move(source, path, position))
  if placed.action is :remove
      and taken.action is :add(was_at)
      and not is_inside(source, destination) {
    prove identical(after_move(document, destination, source, was_at), some(old document))
    return [:move(destination, source, was_at)]
  }

  // Moving the value back would leave out what it overwrote, or would look like a move into itself.
  moved = document.get_with(destination, edit search) else panic("the value was just put there")
  put_back = as_operation(taken.action, source, moved)
  prove fits(moved, source.size) and fits(moved, path.size) and fits(held, path.size)
  prove identical(
    after(document, as_operation(placed.action, destination, held)),
    some(lifted.node),
  )
  prove identical(after(lifted.node, put_back), some(old document))
  [as_operation(placed.action, destination, held), put_back]
}

// Returns the path with its final "-" turned into an index, if it appended to a list.
fn changed_path(path: [Text], reversal: Reversal) -> Path {
  claim leads_back(result, path, reversal)

  var back = copy path
  if reversal.appended_at is some(index) { back[path.size - 1] = paths.step_of(index) }
  back
}

fn as_operation(action: Action, take path: Path, take held: Value) -> Operation {
  match action {
    :add(position) => :add(path, held, position)
    :remove => :remove(path)
    :replace => :replace(path, held)
  }
}
