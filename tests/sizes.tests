// Checks that the edits inside a subtree are never longer than replacing it. An item may have
// several paths in the course of a patch, so the patch is replayed on a tree that keeps the costs.

import pathpatch { Operation, Patch, Path, Value }
import random
import ./samples

// A subtree, with the value that it started as, and the bytes of the operations inside it.
type Part { start: Value, is_old: Bool, names: List<Text>, parts: List<Part>, cost: Int = 0 }

fn Part.new(start: Value, is_old: Bool) -> Part {
  Part {
    start,
    is_old,
    names: if start is :object(members) { members.names } else { [] },
    parts: start.children().map(child => Part(child, is_old)),
  }
}

fn Part.position(self, step: Str) -> Size? {
  if @start is :list(_) {
    Size.of(try step.to_int())
  } else {
    @names.find_where(name => name == step)
  }
}

fn Part.existing(self, step: Str) -> Size { @position(step) else panic("the path is there") }

// Adds to the cost of each subtree that the path leads through.
fn Part.charge(edit self, path: [Text], cost: Int) {
  if path.size > 0 { @cost += cost }
  if path.size > 1 { @parts[@existing(path[0])].charge(path[1..], cost) }
}

fn Part.lift(edit self, path: [Text]) -> Part {
  at = @existing(path[0])
  if path.size > 1 { return @parts[at].lift(path[1..]) }
  if @start is :object(_) { _ = @names.remove(at) }
  @parts.remove(at)
}

fn Part.put(edit self, path: [Text], take part: Part, is_add: Bool) {
  if path.is_empty() {
    self = part
  } else if path.size == 1 and is_add and @start is :list(_) {
    @parts.insert(@existing(path[0]), part)
  } else if @position(path[0]) is some(at) {
    @parts[at].put(path[1..], part, is_add)
  } else {
    @names.push(path[0])
    @parts.push(part)
  }
}

fn cost_of(operation: Operation) -> Int { operation.json().size + 1 }

fn replayed(before: Value, patch: Patch) -> Part {
  var top = Part(before, is_old: true), document = copy before
  for operation in patch.operations {
    moved: Part? = if operation is :move(source, _, _) { top.lift(source) } else { none }
    top.charge(operation.path(), cost_of(operation))
    match operation {
      :add(path, added, _) => top.put(path, Part(added, is_old: false), is_add: true)
      :remove(path) => _ = top.lift(path)
      :replace(path, new) => top.put(path, Part(new, is_old: false), is_add: false)
      :move(_, path, _) => top.put(path, moved else panic("it was lifted"), is_add: true)
      :copy(source, path, _) => {
        copied = document.get(source) else panic("the source is there")

        // A copy of the whole document stands in for it, and is held to the same rule.
        top.put(path, Part(copied, is_old: source.is_empty()), is_add: true)
      }
      :test(_, _) => {}
    }

    _ = pathpatch.apply_in_place(edit document, Patch { operations: [operation] })
  }

  top
}

fn expect_no_long_edits(part: Part, after: Value, path: [Text], with_tests: Bool) {
  if part.is_old {
    tested = if with_tests { cost_of(:test(path, part.start)) } else { 0 }
    expect part.cost <= tested + cost_of(:replace(path, after))
  } else {
    // The patch brought this subtree, so it could have brought all of it at once.
    expect part.start.json().size + part.cost <= after.json().size
  }

  for at, inner in part.parts {
    step: Text = if after is :list(_) { "{at}" } else { part.names[at] }
    child = after.get([step]) else panic("the replay ends with the new document")
    expect_no_long_edits(inner, child, path + [step], with_tests)
  }
}

test "no subtree's edits are longer than replacing it, in a list or out of one" (
  seed: u64,
  with_tests: Bool,
) {
  var rng = random.new(seed)
  for _ in 0..20 {
    (before, after) = samples.random_pair(edit rng)
    patch = pathpatch.diff(before, after, with_tests)
    top: Path = if patch.operations is [:copy([], path, _), ..] { path } else { [] }
    expect_no_long_edits(replayed(before, patch), after, top, with_tests)
  }
}

// Random edits are seldom within a byte of their replacement, so this passes through the tie. The
// item has a longer or a shorter index when the patch is done with it.
test "an item that shifts is replaced as soon as that's a byte shorter" {
  with_tests = each(false, true)
  (old_count, new_count) = each((9, 10), (10, 9), (10, 10))
  var has_edited = false, has_replaced = false
  for length in 0..120 {
    filler = "x".repeat(length)
    before = Value.parse(padded(old_count, "[1,\"{filler}\",2,3]"))
    after = Value.parse(padded(new_count, "[4,\"{filler}\",5,6]"))
    patch = pathpatch.diff(before, after, with_tests)
    top = replayed(before, patch)
    expect_no_long_edits(top, after, [], with_tests)
    if top.parts[new_count].is_old { has_edited = true } else { has_replaced = true }
  }

  expect has_edited and has_replaced
}

fn padded(count: Size, last: Str) -> Text {
  "[{List.filled_by(count, at => "\"{at.zero_pad(60)}\",").join("")}{last}]"
}
