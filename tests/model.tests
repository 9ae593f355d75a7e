// Compares applying with a slow model of RFC 6902 that works on std's trees.

import json { Tree }
import pathpatch { Failure, Operation, Patch, Reason, Value }
import random
import ./samples

// A list's items or an object's members, each with the step that leads to it.
fn entries(tree: Tree) -> List<(Text, Tree)> {
  match tree {
    :list(items) => List.filled_by(items.size, at => ("{at}", items[at]))
    :object(fields) =>
      List.filled_by(fields.names.size, at => (fields.names[at], fields.values[at]))
    else => []
  }
}

fn rebuilt(like: Tree, all: [(Text, Tree)]) -> Tree {
  if like is :list(_) { return :list(all.map(entry => entry.1)) }
  var object = json.from_members([])
  for (name, member) in all { _ = object.put(name, member) }
  object
}

fn got(tree: Tree, path: [Text]) -> Tree? {
  if path.is_empty() { return tree }
  all = entries(tree)
  got(all[try all.find_where(entry => entry.0 == path[0])].1, path[1..])
}

fn replaced(tree: Tree, path: [Text], new: Tree) -> Tree? {
  if path.is_empty() { return new }
  var all = entries(tree)
  at = try all.find_where(entry => entry.0 == path[0])
  all[at].1 = try replaced(all[at].1, path[1..], new)
  rebuilt(tree, all)
}

fn removed(tree: Tree, path: [Text]) -> Tree? {
  step = try path.last()
  parent = try got(tree, path[..path.size - 1])
  _ = try got(parent, [step])
  kept = entries(parent).filter(entry => entry.0 != step)
  replaced(tree, path[..path.size - 1], rebuilt(parent, kept))
}

fn added(tree: Tree, path: [Text], new: Tree, position: Size?) -> Tree? {
  step = path.last() else return new
  parent = try got(tree, path[..path.size - 1])
  var all = entries(parent)
  existing = all.find_where(entry => entry.0 == step)
  at: Size = match parent {
    :list(_) => if step == "-" or step == "{all.size}" { all.size } else { try existing }
    :object(_) if existing is none => position else all.size
    :object(_) if position is none => return replaced(tree, path, new)
    else => return none
  }

  if at > all.size { return none }
  all.insert(at, (step, new))
  replaced(tree, path[..path.size - 1], rebuilt(parent, all))
}

// The samples spell just one number in two ways, and no string of theirs has "1.0" in it.
fn canonical(take tree: Tree) -> Text {
  tree.sort()
  tree.json().replace("1.0", "1")
}

fn is_under(path: [Text], outer: [Text]) -> Bool {
  pathpatch.pointer(path).starts_with(pathpatch.pointer(outer) + "/")
}

fn after(tree: Tree, operation: Operation) -> Tree? {
  match operation {
    :add(path, new, position) => added(tree, path, new.tree(), position)
    :remove(path) => removed(tree, path)
    :replace(path, new) => replaced(tree, path, new.tree())
    :copy(source, path, position) => added(tree, path, try got(tree, source), position)
    :move(source, path, position) => {
      if is_under(path, source) { return none }
      if source.is_empty() { return tree }
      added(try removed(tree, source), path, try got(tree, source), position)
    }
    :test(path, expected) => {
      if canonical(try got(tree, path)) == canonical(expected.tree()) { tree } else { none }
    }
  }
}

// Says why the model couldn't apply an operation.
fn reason(tree: Tree, operation: Operation) -> Reason {
  match operation {
    :add(path, _, position) => reason_not_added(tree, path, position)
    :remove([]) => :removes_document
    :remove(_) | :replace(_, _) => :not_found
    :test(path, _) => if got(tree, path) is none { :not_found } else { :test_failed }
    :copy(source, path, position) => if got(tree, source) is none {
      :source_not_found
    } else {
      reason_not_added(tree, path, position)
    }
    :move(source, path, position) => {
      if is_under(path, source) { return :moves_into_itself }
      reason_not_added(removed(tree, source) else return :source_not_found, path, position)
    }
  }
}

fn reason_not_added(tree: Tree, path: [Text], position: Size?) -> Reason {
  if position is none or got(tree, path[..path.size - 1]) is not some(:object(_)) {
    return :not_found
  }

  if got(tree, path) is none { :position_past_end } else { :already_exists }
}

test "applying agrees with the model, and is undone or rolled back exactly" (seed: u64) {
  var rng = random.new(seed)
  original = samples.random_value(edit rng, 3)
  var model = original.tree(), patch = Patch { operations: [] }
  for _ in 0..20 {
    operation = samples.random_operation(edit rng, Value.of_tree(model))
    patch.operations.push(operation)

    var document = copy original
    if after(model, operation) is some(next) {
      model = next
      undo = pathpatch.apply_in_place(edit document, patch)
      expect document.json() == model.json()
      redo = pathpatch.apply_in_place(edit document, Patch.parse(undo.json()))
      expect pathpatch.apply(document, redo).document.json() == model.json()
    } else {
      var failed_at: Size? = none
      _ = pathpatch.apply_in_place(edit document, patch) catch failure {
        failed_at = failure.index
        expect failure.path == operation.path()
        expect failure.reason == reason(model, operation)
      }

      expect failed_at == patch.operations.size - 1
      _ = patch.operations.pop()
    }

    expect document.json() == original.json()
  }
}
