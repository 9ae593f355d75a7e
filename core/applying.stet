// Applies patches, and records how to undo them.

import ./change { Action, Reason, Reversal, change }
import ./patch { Operation, Patch }
import ./paths { Path, is_inside }
import ./value { Value }

// The operation that stopped a patch: its index from 0, its "op" and its "path".
pub data Failure { index: Size, kind: Text, path: Path, reason: Reason }

Failure is Shown {
  fn text(self) -> Text {
    "operation {@index} ({@kind} \"{paths.pointer(@path)}\") failed: {@reason}"
  }
}

// Applies a patch and returns the one that undoes it, or fails and leaves the document as it was.
pub fn apply_in_place(edit document: Value, patch: Patch) -> Patch fails Failure {
  var undo = List<Operation>(), near = List<Size>()
  for index, operation in patch.operations {
    apply_operation(edit document, operation, edit undo, edit near) catch reason {
      roll_back(edit document, undo)
      fail Failure { index, kind: operation.kind(), path: operation.path(), reason }
    }
  }

  undo.reverse()
  Patch { operations: undo }
}

fn roll_back(edit document: Value, undo: [Operation]) {
  var redo = List<Operation>(), near = List<Size>()
  for operation in reverse undo {
    apply_operation(edit document, operation, edit redo, edit near) catch _ {
      panic("an undo operation always applies")
    }
  }
}

// Pushes what undoes the operation onto `undo`, which is a stack, or fails and changes nothing.
fn apply_operation(
  edit document: Value,
  operation: Operation,
  edit undo: List<Operation>,
  edit near: List<Size>,
) fails Reason {
  near.grow_to(operation.path().size, 0)
  if operation is :move(source, _, _) | :copy(source, _, _) { near.grow_to(source.size, 0) }

  match operation {
    :add(path, added, position) => {
      undo.push(perform(edit document, path, :add(position), added, edit near))
    }
    :remove(path) => undo.push(perform(edit document, path, :remove, :null, edit near))
    :replace(path, new) => undo.push(perform(edit document, path, :replace, new, edit near))
    :move(source, path, position) => {
      move(edit document, source, path, position, edit undo, edit near)
    }
    :copy(source, path, position) => {
      copied: Value = document.get_near(source, edit near) else fail :source_not_found
      undo.push(perform(edit document, path, :add(position), copied, edit near))
    }
    :test(path, expected) => {
      actual = document.get_near(path, edit near) else fail :not_found
      if not actual.matches(expected) { fail :test_failed }
    }
  }
}

// Makes one change, and returns the operation that undoes it.
fn perform(
  edit document: Value,
  path: [Text],
  action: Action,
  take given: Value,
  edit near: [Size],
) -> Operation fails Reason {
  var held = given
  reversal = change(edit document, path, action, edit held, edit near)
  as_operation(reversal.action, changed_path(path, reversal), held)
}

fn move(
  edit document: Value,
  source: [Text],
  path: [Text],
  position: Size?,
  edit undo: List<Operation>,
  edit near: [Size],
) fails Reason {
  if is_inside(path, source) { fail :moves_into_itself }
  if source.is_empty() { return }  // The whole document is moved to where it is.

  var held = Value.null
  taken = change(edit document, source, :remove, edit held, edit near) catch _ {
    fail :source_not_found
  }

  placed = change(edit document, path, :add(position), edit held, edit near) catch reason {
    _ = change(edit document, source, taken.action, edit held, edit near) catch _ {
      panic("a value can always be put back")
    }

    fail reason
  }

  destination = changed_path(path, placed)
  if placed.action is :remove
      and taken.action is :add(was_at)
      and not is_inside(source, destination) {
    undo.push(:move(destination, source, was_at))
    return
  }

  // Moving the value back would leave out what it overwrote, or would look like a move into itself.
  moved = document.get_near(destination, edit near) else panic("the value was just put there")
  undo.push(as_operation(taken.action, source, moved))
  undo.push(as_operation(placed.action, destination, held))
}

// Returns the path with its final "-" turned into an index, if it appended to a list.
fn changed_path(path: [Text], reversal: Reversal) -> Path {
  var changed = copy path
  if reversal.appended_at is some(index) { changed[path.size - 1] = "{index}" }
  changed
}

fn as_operation(action: Action, take path: Path, take held: Value) -> Operation {
  match action {
    :add(position) => :add(path, held, position)
    :remove => :remove(path)
    :replace => :replace(path, held)
  }
}
