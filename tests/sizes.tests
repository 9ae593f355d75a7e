// Checks that the edits inside a subtree are never longer than replacing it, and that a move and
// edits are never longer than sending it. An item may have several paths in the course of a patch,
// so the patch is replayed on a tree that keeps the costs.

import pathpatch { Operation, Patch, Path, Value }
import random
import ./forms { parsed }
import ./samples

// A subtree, with the value that it started as, and the bytes of the operations inside it.
//
// If it was moved or copied, `fare` is what that took, less what it would take to send a value of
// no length and drop any original.
type Part {
  start: Value,
  is_old: Bool,
  names: List<Text>,
  parts: List<Part>,
  cost: Int = 0,
  is_tested: Bool = false,
  fare: Int? = none,
  copy_cost: Int? = none,
}

fn Part.new(start: Value, is_old: Bool) -> Part {
  Part {
    start,
    is_old,
    names: if start is :object(members) { members.names } else { [] },
    parts: start.children().map(child => Part(child, is_old)),
  }
}

fn Part.position(self, step: Str) -> Size? {
  if @start is :list(_) {
    Size.of(try step.to_int())
  } else {
    @names.find_where(name => name == step)
  }
}

fn Part.existing(self, step: Str) -> Size { @position(step) else panic("the path is there") }

// Adds to the cost of each subtree that the path leads through.
fn Part.charge(edit self, path: [Text], cost: Int) {
  if path.size > 0 { @cost += cost }
  if path.size > 1 { @parts[@existing(path[0])].charge(path[1..], cost) }
}

fn Part.mark_tested(edit self, path: [Text]) {
  if path.is_empty() {
    @is_tested = true
  } else {
    @parts[@existing(path[0])].mark_tested(path[1..])
  }
}

fn Part.lift(edit self, path: [Text]) -> Part {
  at = @existing(path[0])
  if path.size > 1 { return @parts[at].lift(path[1..]) }
  if @start is :object(_) { _ = @names.remove(at) }
  @parts.remove(at)
}

fn Part.put(edit self, path: [Text], take part: Part, is_add: Bool) {
  if path.is_empty() {
    expect @fare is none  // A value isn't moved just to be overwritten.
    self = part
  } else if path.size == 1 and is_add and @start is :list(_) {
    @parts.insert(@existing(path[0]), part)
  } else if @position(path[0]) is some(at) {
    @parts[at].put(path[1..], part, is_add)
  } else {
    @names.push(path[0])
    @parts.push(part)
  }
}

fn cost_of(operation: Operation) -> Int { operation.json().size + 1 }

// Returns the bytes of an operation that sends a value where this one puts it, without the value.
fn sending_cost(document: Value, path: [Text], position: Size?) -> Int {
  is_overwrite = position is none
    and document.get(path) is not none
    and (path.is_empty() or document.get(path[..path.size - 1]) is some(:object(_)))
  sending: Operation = if is_overwrite {
    :replace(path, :null)
  } else {
    :add(path, :null, position)
  }

  cost_of(sending) - "null".size
}

fn replayed(before: Value, patch: Patch, with_tests: Bool) -> Part {
  var top = Part(before, is_old: true), document = copy before
  for operation in patch.operations {
    moved: Part? = if operation is :move(source, _, _) { top.lift(source) } else { none }
    top.charge(operation.path(), cost_of(operation))
    match operation {
      :add(path, added, _) => top.put(path, Part(added, is_old: false), is_add: true)
      :remove(path) => _ = top.lift(path)
      :replace(path, new) => top.put(path, Part(new, is_old: false), is_add: false)
      :move(source, path, position) => {
        var part = moved else panic("it was lifted")
        var dropping_cost = cost_of(:remove(source))
        if with_tests and not part.is_tested { dropping_cost += cost_of(:test(source, part.start)) }

        // A copy that waited in a spare place is no original, and was paid for too.
        if part.copy_cost is some(cost) { dropping_cost = -cost }
        lifted = pathpatch.apply(document, Patch { operations: [:remove(source)] }).document

        // A move to the top only ends a patch that worked in a copy of the whole document.
        if not path.is_empty() {
          part.fare = cost_of(operation) - dropping_cost - sending_cost(lifted, path, position)
        }

        top.put(path, part, is_add: true)
      }
      :copy(source, path, position) => {
        copied = document.get(source) else panic("the source is there")

        // A copy may be edited as its original could. One of the whole document stands in for it.
        var part = Part(copied, is_old: true)
        if not source.is_empty() {
          part.copy_cost = cost_of(operation)
          part.fare = cost_of(operation) - sending_cost(document, path, position)
        }

        top.put(path, part, is_add: true)
      }
      :test(path, _) => top.mark_tested(path)
    }

    _ = pathpatch.apply_in_place(edit document, Patch { operations: [operation] })
  }

  top
}

fn expect_no_long_edits(part: Part, after: Value, path: [Text], with_tests: Bool) {
  if part.fare is some(fare) and part.cost > 0 { expect fare + part.cost <= after.json().size }

  if part.is_old {
    tested = if with_tests { cost_of(:test(path, part.start)) } else { 0 }
    expect part.cost <= tested + cost_of(:replace(path, after))
  } else {
    // The patch brought this subtree, so it could have brought all of it at once.
    expect part.start.json().size + part.cost <= after.json().size
  }

  for at, inner in part.parts {
    step: Text = if after is :list(_) { "{at}" } else { part.names[at] }
    child = after.get([step]) else panic("the replay ends with the new document")
    expect_no_long_edits(inner, child, path + [step], with_tests)
  }
}

test "no subtree's edits are longer than replacing it, in a list or out of one" (
  seed: u64,
  with_tests: Bool,
) {
  ignore_member_order = each(false, true)
  var rng = random.new(seed)
  for _ in 0..20 {
    (before, after) = samples.random_pair(edit rng, is_shuffled: ignore_member_order)
    patch = pathpatch.diff(before, after, with_tests, ignore_member_order)
    top: Path = if patch.operations is [:copy([], path, _), ..] { path } else { [] }
    expect_no_long_edits(replayed(before, patch, with_tests), after, top, with_tests)
  }
}

test "nor are they when many values are passed between records" (seed: u64, with_tests: Bool) {
  var rng = random.new(seed)
  ignore_member_order = rng.below(2) == 0
  (before, after) = samples.wide_pair(edit rng, is_shuffled: ignore_member_order)
  patch = pathpatch.diff(before, after, with_tests, ignore_member_order)
  top: Path = if patch.operations is [:copy([], path, _), ..] { path } else { [] }
  expect_no_long_edits(replayed(before, patch, with_tests), after, top, with_tests)
}

// In these forms, K stands for a long string that keeps the rest worth editing.
test "a member isn't copied over a null in a wide object if sending it is a byte shorter" {
  with_tests = each(false, true)
  members = List.filled_by(9_000, at => {
    "\"k{at}\":\"{"x".repeat(if at < 8_000 { 150 } else { at % 125 })}\""
  })

  before = parsed(`{"z":K}`)
  after = parsed(`{"z":K,"a":{#}}`, [("#", members.join(","))])
  patch = pathpatch.diff(before, after, with_tests)
  expect patch.json().contains(`"k1":null`)
  expect_no_long_edits(replayed(before, patch, with_tests), after, [], with_tests)

  copied = patch.operations.filter(operation => operation is :copy(_, _, _))
  for operation in copied {
    path = operation.path()
    tested = if with_tests { cost_of(:test(path, :null)) } else { 0 }
    expect after.get(path) is some(member)
      and "null".size + tested + cost_of(operation) <= member.json().size
  }
}

// Random edits are seldom within a byte of their replacement, so this passes through the tie. The
// item has a longer or a shorter index when the patch is done with it.
test "an item that shifts is replaced as soon as that's a byte shorter" {
  with_tests = each(false, true)
  (old_count, new_count) = each((9, 10), (10, 9), (10, 10))
  var has_edited = false, has_replaced = false
  for length in 0..120 {
    filler = "x".repeat(length)
    before = Value.parse(padded(old_count, "[1,\"{filler}\",2,3]"))
    after = Value.parse(padded(new_count, "[4,\"{filler}\",5,6]"))
    patch = pathpatch.diff(before, after, with_tests)
    top = replayed(before, patch, with_tests)
    expect_no_long_edits(top, after, [], with_tests)
    if top.parts[new_count].is_old { has_edited = true } else { has_replaced = true }
  }

  expect has_edited and has_replaced
}

test "a value that changes place is sent whole as soon as that's a byte shorter" {
  with_tests = each(false, true)
  (old_form, new_form) = each(
    (`{"a":#,"z":K}`, `{"z":K,"b":#}`),
    (`{"a":[#,K],"b":[K]}`, `{"a":[K],"b":[K,#]}`),
    ("[#,K,K]", "[K,K,#]"),
    (`{"a":#,"y":K,"z":K}`, `{"y":K,"z":K,"a":#}`),
  )
  var has_moved = false, has_sent = false
  for length in 0..300 {
    // One long string could be copied into the new value, which would be shorter than a move.
    filler = "{"\"seven\",".repeat(length / 8)}\"{"x".repeat(length % 8)}\""
    before = parsed(old_form, [("#", "[1,{filler},2,3]")])
    after = parsed(new_form, [("#", "[4,{filler},5,6]")])
    patch = pathpatch.diff(before, after, with_tests)
    expect_no_long_edits(replayed(before, patch, with_tests), after, [], with_tests)
    if patch.json().contains(`"move"`) { has_moved = true } else { has_sent = true }
  }

  expect has_moved and has_sent
}

fn padded(count: Size, last: Str) -> Text {
  "[{List.filled_by(count, at => "\"{at.zero_pad(60)}\",").join("")}{last}]"
}
