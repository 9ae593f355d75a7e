// Checks patches that ignore the order of members. In them, T stands for a long string, and D for
// an object that has it.

import pathpatch { Operation, Patch, SealedPatch, Value, diff_sealed, fingerprint }
import random
import ./forms { parsed }
import ./samples { shuffled, sorted_json }

// Returns the patch as its receiver reads it.
fn sent(before: Value, after: Value, with_tests: Bool = false) -> Patch {
  Patch.parse(pathpatch.diff(before, after, with_tests, ignore_member_order: true).json())
}

fn changes(before: Str, after: Str, with_tests: Bool = false) -> Text {
  sent(parsed(before), parsed(after), with_tests).json()
}

fn received(before: Str, after: Str, with_tests: Bool = false) -> Value {
  pathpatch.apply(parsed(before), sent(parsed(before), parsed(after), with_tests)).document
}

test "documents that differ only in member order need no operations" {
  before = `{"a":1,"b":{"x":1,"y":[{"p":1,"q":2}]}}`
  after = `{"b":{"y":[{"q":2,"p":1}],"x":1},"a":1}`
  expect changes(before, after, with_tests: each(false, true)) == "[]"
}

test "a member is edited where it is" {
  after = `{"draft":2,"title":T}`
  expect changes("D", after) == `[{"op":"replace","path":"/draft","value":2}]`
  expect received("D", after) == parsed(`{"title":T,"draft":2}`)
  expect changes("D", after, with_tests: true)
    == `[{"op":"test","path":"/draft","value":1},{"op":"replace","path":"/draft","value":2}]`
}

test "a new member goes last" {
  after = `{"by":"ann","draft":1,"title":T}`
  expect changes("D", after) == `[{"op":"add","path":"/by","value":"ann"}]`
  applied = pathpatch.apply(parsed("D"), sent(parsed("D"), parsed(after)))
  expect applied.document == parsed(`{"title":T,"draft":1,"by":"ann"}`)
  expect pathpatch.apply(applied.document, applied.undo).document == parsed("D")

  expect received("[D,D]", `[{"z":1,"draft":1,"a":2,"title":T},D]`, with_tests: each(false, true))
    == parsed(`[{"title":T,"draft":1,"z":1,"a":2},D]`)
}

test "with tests, a new member still has a position, so that it can't overwrite one" {
  patch = sent(parsed("D"), parsed(`{"by":"ann","draft":1,"title":T}`), with_tests: true)
  expect patch.json() == `[{"op":"add","path":"/by","value":"ann","position":2}]`
  expect pathpatch.apply(
    parsed(`{"title":T,"draft":1,"by":"eve"}`),
    patch,
  ) fails pathpatch.Failure { reason: :already_exists, .. }
}

test "a number's spelling and a list's order still matter" {
  expect changes("D", `{"draft":1.0,"title":T}`) == `[{"op":"replace","path":"/draft","value":1.0}]`
  expect received("[1,2]", "[2,1]") == parsed("[2,1]")
}

test "a value that reappears with its members shuffled is moved or copied" {
  expect changes(`{"p":D,"v":1}`, `{"v":1,"q":{"draft":1,"title":T}}`)
    == `[{"op":"move","from":"/p","path":"/q"}]`
  expect changes(`{"p":D}`, `{"q":{"draft":1,"title":T},"p":D}`)
    == `[{"op":"copy","from":"/p","path":"/q"}]`
  expect changes(`[D,T,T]`, `[T,T,{"draft":1,"title":T}]`)
    == `[{"op":"move","from":"/0","path":"/2"}]`
  expect changes(`{"p":{"a":[D,T],"n":1}}`, `{"q":{"n":2,"a":[{"draft":1,"title":T},T]}}`)
    == `[{"op":"move","from":"/p","path":"/q"},{"op":"replace","path":"/q/n","value":2}]`
}

// Lists of digits have no rare parts, so only their order can tell them apart.
test "values with no rare parts are moved and edited, though the members around them are shuffled" (
  seed: u64,
) {
  var rng = random.new(seed)
  digits = List.filled_by(8, _ => List.filled_by(200, _ => "{rng.below(10)}").join(","))
  before = List.filled_by(8, at => "\"k{at}\":\{\"a\":[0,{digits[at]}]\}")
  after = List.filled_by(8, at => "\"k{at}\":\{\"b\":[1,{digits[at]}]\}")
  (held, wanted) = (parsed("\{{before.join(",")}\}"), parsed("\{{after.join(",")}\}"))
  expect sent(shuffled(edit rng, held), shuffled(edit rng, wanted)).json().size
    == pathpatch.diff(held, wanted).json().size
}

test "a value that's sent keeps its order, and what's copied into it goes last" {
  expect received(`{"p":D}`, `{"q":{"z":1,"m":D,"a":2,"y":3},"p":D}`)
    == parsed(`{"p":D,"q":{"z":1,"a":2,"y":3,"m":D}}`)
}

test "members are edited in the receiver's order" {
  expect changes(`{"z":1,"t":[D,D],"a":1,"m":1}`, `{"a":2,"m":2,"t":[D,D],"z":2}`)
    == `[{"op":"replace","path":"/z","value":2},{"op":"replace","path":"/a","value":2},`
      + `{"op":"replace","path":"/m","value":2}]`
}

test "a document that's shuffled and wrapped isn't sent again" {
  before = `{"a":[D,D,D],"b":[T,T,T]}`
  after = `[{"b":[T,T,T],"a":[D,{"draft":1,"title":T},D]}]`
  expect received(before, after) == parsed("[{before}]")
  expect not changes(before, after).contains("report")
}

test "records are told apart in a list, though their members are reversed" {
  name = List.filled_by(1_000, id => "\"name\":\"Product number {id} in the catalog\"")
  before = List.filled_by(1_000, id => "\{\"id\":{id},{name[id]},\"stock\":5\}")
  after = List.filled_by(1_000, id => {
    "\{\"stock\":{if id == 500 { 4 } else { 5 }},{name[id]},\"id\":{id}\}"
  })

  expect changes("[{before.join(",")}]", "[{after[1..].join(",")}]")
    == `[{"op":"remove","path":"/0"},{"op":"replace","path":"/499/stock","value":4}]`
}

test "order is ignored down to the limit on nesting" {
  before = `{"a":1,"b":`.repeat(9_998) + "1" + "}".repeat(9_998)
  after = `{"b":`.repeat(9_998) + "2" + `,"a":1}`.repeat(9_998)
  expect sent(Value.parse(before), Value.parse(after), with_tests: each(false, true)).operations
      .count(operation => operation is not :test(_, _))
    == 1
}

test "a shuffled document needs no operations" (seed: u64, with_tests: Bool) {
  var rng = random.new(seed)
  document = samples.random_pair(edit rng).0
  expect sent(document, shuffled(edit rng, document), with_tests).operations == []
}

test "two documents are equal in any order just if they're equal once sorted" (seed: u64) {
  var rng = random.new(seed)
  for _ in 0..20 {
    (first, second) = samples.random_pair(edit rng, is_shuffled: true)
    expect first.equals_in_any_order(second) == (sorted_json(first) == sorted_json(second))
    expect first.equals_in_any_order(shuffled(edit rng, first))
  }
}

// Expects that the operation doesn't move a member within its object, and only has a position if
// the patch has tests. Then that has to put a member last.
fn expect_nothing_for_order(operation: Operation, patched: Value, with_tests: Bool) {
  if operation is :move(source, path, _) { expect source != path }
  :add(path, _, some(position)) | :move(_, path, some(position)) | :copy(_, path, some(position)) =
    operation else return
  expect with_tests
  if patched.get(path[..path.size - 1]) is some(:object(members)) {
    expect position == members.names.size - 1
  }
}

test "a patch makes the new document apart from order, and its undo exactly the old one" (
  seed: u64,
  with_tests: Bool,
) {
  var rng = random.new(seed)
  for _ in 0..20 {
    (before, after) = samples.random_pair(edit rng, is_shuffled: true)
    patch = sent(before, after, with_tests)
    applied = pathpatch.apply(before, patch)
    expect sorted_json(applied.document) == sorted_json(after)
    expect pathpatch.apply(applied.document, applied.undo).document == before

    var document = copy before
    for operation in patch.operations {
      _ = pathpatch.apply_in_place(edit document, Patch { operations: [operation] })
      expect_nothing_for_order(operation, document, with_tests)
    }
  }
}

test "a sealed patch is the same as without the option, if no member is out of order" {
  (before, after) = (parsed("D"), parsed(`{"title":T,"draft":2}`))
  expect diff_sealed(before, after, ignore_member_order: true) == diff_sealed(before, after)
}

test "the next sealed patch has to start from the receiver's order, and not the sender's" {
  (first, second, third) =
    (parsed(`{"t":T,"n":1}`), parsed(`{"n":2,"t":T}`), parsed(`{"n":3,"t":T}`))
  held =
    pathpatch.apply_sealed(first, diff_sealed(first, second, ignore_member_order: true)).document
  expect held == parsed(`{"t":T,"n":2}`)

  var refusal: pathpatch.SealedFailure? = none
  from_sender = diff_sealed(second, third, ignore_member_order: true)
  _ = pathpatch.apply_sealed(held, from_sender) catch failure { refusal = failure }
  expect refusal == some(:wrong_version(fingerprint(held)))

  from_receiver = diff_sealed(held, third, ignore_member_order: true)
  expect pathpatch.apply_sealed(held, from_receiver).document == parsed(`{"t":T,"n":3}`)
}

test "a seal names the document that its patch gives, in the receiver's order" (seed: u64) {
  var rng = random.new(seed)
  for _ in 0..10 {
    (before, after) = samples.random_pair(edit rng, is_shuffled: true)
    patch = SealedPatch.parse(diff_sealed(before, after, ignore_member_order: true).json())
    expect patch.operations == sent(before, after).operations
    applied = pathpatch.apply_sealed(before, patch)
    expect sorted_json(applied.document) == sorted_json(after)
    expect pathpatch.apply_sealed(applied.document, applied.undo).document == before

    same = fingerprint(before)
    expect diff_sealed(before, shuffled(edit rng, before), ignore_member_order: true)
      == SealedPatch { before: same, after: same, operations: [] }
  }
}
