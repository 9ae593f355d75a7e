// Patches at the limit on nesting, where a patch or its undo could be too deep to read back.

import pathpatch { Operation, Patch, Path, Value }

const limit = 9_998

// Returns this many lists, one inside the other, with null in the last.
fn nested(depth: Size) -> Value {
  var whole = Value.null
  for _ in 0..depth { whole = :list([whole]) }
  whole
}

fn down(steps: Size) -> Path { List.filled(steps, "0") }

// Returns "applied" or the failure. The document and the undo patch have to read back from JSON.
fn outcome(original: Value, operations: [Operation]) -> Text {
  var document = copy original
  patch = Patch.parse(Patch { operations }.json())
  undo = pathpatch.apply_in_place(edit document, patch) catch failure {
    expect document == original
    return "{failure.index} {failure.reason.name}"
  }

  expect pathpatch.apply(Value.parse(document.json()), Patch.parse(undo.json())).document
    == original
  "applied"
}

test "a patch can't go past the limit and back, which would leave an undo that can't be read" {
  ending = each(Operation.remove(["0"]), Operation.replace([], :null))
  expect outcome(nested(limit), [:replace(down(limit), nested(limit)), ending]) == "0 too_deep"
  expect outcome(nested(5_000), [:copy([], down(5_000), none), ending]) == "0 too_deep"
}

test "each operation can reach the limit, and none can pass it" {
  extra = each(0, 1)
  deep = nested(limit - 3 + extra)
  document = Value.list([nested(2), deep])
  operation = each(
    Operation.add(down(3), deep, none),
    Operation.add(["0", "0", "-"], deep, none),
    Operation.replace(down(3), deep),
    Operation.copy(["1"], down(3), none),
    Operation.move(["1"], down(3), none),
  )

  wanted = if extra == 0 { "applied" } else { "1 too_deep" }
  expect outcome(document, [:add(["-"], :null, none), operation, :replace([], :null)]) == wanted
}

test "a move that's too deep gives back the member that it would have overwritten" {
  document = Value.parse("\{\"a\":{nested(limit - 1).json()},\"b\":\{\"c\":1\}\}")
  expect outcome(document, [:move(["a"], ["b", "c"], none)]) == "0 too_deep"
  expect outcome(document, [:move(["a"], ["b"], none)]) == "applied"
}

test "a path that isn't there is reported as that, however long it is" {
  expect outcome(nested(1), [:remove(down(limit + 1))]) == "0 not_found"
}

test "a generated patch between the deepest documents reads back" {
  (before, after) = (nested(limit), Value.list([:null, nested(limit - 1)]))
  with_tests = each(false, true)
  expect outcome(before, pathpatch.diff(before, after, with_tests).operations) == "applied"
  expect outcome(before, pathpatch.diff(before, :null, with_tests).operations) == "applied"
  expect outcome(:null, pathpatch.diff(:null, before, with_tests).operations) == "applied"
}

test "a document is only patched in a copy of itself if that's within the limit" {
  (old_depth, new_depth) = each((limit - 1, limit - 1), (limit, limit - 1), (limit - 1, limit))
  shared = Value.text("x".repeat(1_000))
  before = Value.list([shared, nested(old_depth - 1)])
  after = Value.of_members(["a", "b"], [shared, nested(new_depth - 1)]) else panic("distinct")
  operations = pathpatch.diff(before, after).operations
  expect outcome(before, operations) == "applied"
  expect (operations[0] is :copy([], _, _)) == (max(old_depth, new_depth) < limit)
}

test "a value isn't moved and edited if it would pass the limit before its edits" {
  extra = each(0, 1)
  long = "\"{"x".repeat(30_000)}\""
  before = Value.parse("\{\"a\":[{long},{nested(limit - 3 + extra).json()}],\"b\":[]\}")
  operations = pathpatch.diff(before, Value.parse("\{\"b\":[[{long}]]\}")).operations
  expect outcome(before, operations) == "applied"
  expect (operations[0] is :move(["a"], _, _)) == (extra == 0)
}

// Such a document can't be parsed, but a program can build one.
test "a part that's already too deep isn't taken out, since it couldn't be put back" {
  document = Value.list([nested(limit), :null])
  expect outcome(document, [:remove(["0"])]) == "0 too_deep"
  expect outcome(document, [:replace([], :null)]) == "0 too_deep"
  expect outcome(document, [:move(["0", "0"], ["1"], none)]) == "0 too_deep"

  applied =
    pathpatch.apply(document, Patch { operations: [:move(["0"], ["1"], none), :remove(["0"])] })
  expect pathpatch.apply(applied.document, Patch.parse(applied.undo.json())).document == document
}
