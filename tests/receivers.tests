// Applies patches with tests to documents that aren't what their sender thought.

import pathpatch { Operation, Patch, Path, Value }
import random { Rng }
import ./samples

// Returns a value that no sender has, and that its number can be searched for by.
fn private_value(edit rng: Rng, number: Int) -> Value {
  forms: List<Text> = [`"#"`, `#`, `[#]`, `{"0":#}`]
  Value.parse(forms[rng.below(forms.size)].replace("#", private_mark(number))) catch _ {
    panic("not JSON")
  }
}

fn private_mark(number: Int) -> Text { "777{number.zero_pad(3)}" }

// Returns an object in place of a list, or the reverse, in which indexes lead where they did.
fn other_container(container: Value) -> Value? {
  match container {
    :list(items) => Value.of_members(List.filled_by(items.size, at => "{at}"), items)
    :object(members) =>
      Value.list(List.filled_by(members.names.size + 2, at => container.get(["{at}"]) else :null))
    else => none
  }
}

// Returns an operation that makes one more difference in the receiver's document.
fn difference(edit rng: Rng, held: Value, number: Int) -> Operation? {
  path = samples.nearby_path(edit rng, held)
  parent: Path = path[..max(0, path.size - 1)]
  match rng.below(6) {
    0 => :add(path, private_value(edit rng, number), none)
    1 | 2 => :replace(path, private_value(edit rng, number))
    3 => :remove(path)
    4 => :replace(path, samples.random_value(edit rng, 0))
    else => :replace(parent, try other_container(try held.get(parent)))
  }
}

// Returns true if some path leads to a list in one document and to an object in the other.
fn types_differ(a: Value, b: Value) -> Bool {
  steps = match (a, b) {
    (:list(items), :list(_)) => List.filled_by(items.size, at => "{at}")
    (:object(members), :object(_)) => copy members.names
    (:list(_), :object(_)) | (:object(_), :list(_)) => return true
    else => return false
  }

  steps.any(step => a.get([step]) is some(x) and b.get([step]) is some(y) and types_differ(x, y))
}

fn patched(document: Value, operations: [Operation]) -> Value? {
  (pathpatch.apply(document, Patch { operations }) catch _ { return none }).document
}

// Returns the value that an operation would drop from the document, if it applied.
fn dropped(document: Value, operation: Operation) -> Value? {
  match operation {
    :test(_, _) => none
    :remove(path) | :replace(path, _) => document.get(path)
    :add(path, _, _) | :copy(_, path, _) => overwritten(document, path)
    :move(source, path, _) => overwritten(try patched(document, [:remove(source)]), path)
  }
}

fn overwritten(document: Value, path: [Text]) -> Value? {
  if path.size > 0 and document.get(path[..path.size - 1]) is some(:list(_)) { return none }
  document.get(path)
}

// Follows a patch that applies on both sides, and expects the receiver to lose only what the sender
// does, at the same operation. If their types agree, it has to move and copy the same values too.
fn expect_the_same_effects(patch: Patch, take sender: Value, take receiver: Value) {
  types_agree = not types_differ(sender, receiver)
  for operation in patch.operations {
    if types_agree
        and operation is :move(source, path, _) | :copy(source, path, _)
        and source != path {
      expect receiver.get(source) is some(taken)
        and sender.get(source) is some(expected)
        and taken.matches(expected)
    }

    if dropped(receiver, operation) is some(lost) {
      expect dropped(sender, operation) is some(expected) and lost.matches(expected)
    }

    sender = patched(sender, [operation]) else panic("the patch applies")
    receiver = patched(receiver, [operation]) else panic("the patch applies")
  }
}

test "a tested patch destroys nothing unexpected, however the receiver differs" (
  seed: u64,
  may_change_types: Bool,
) {
  ignore_member_order = each(false, true)
  var rng = random.new(seed)
  for _ in 0..5 {
    (before, after) = samples.random_pair(edit rng, is_shuffled: ignore_member_order)
    patch = Patch.parse(
      pathpatch.diff(before, after, with_tests: true, ignore_member_order: ignore_member_order)
        .json()
    )

    // A difference is kept only if the patch overlooks it, so that those pile up.
    var held = copy before, got = copy after
    for number in 0..40 {
      change = difference(edit rng, held, number) else continue
      next = patched(held, [change]) else continue
      if not may_change_types and types_differ(before, next) { continue }
      got = patched(next, patch.operations) else continue
      held = next
    }

    expect_the_same_effects(patch, before, held)
    (held_text, got_text) = (held.json(), got.json())
    for number in 0..40 {
      mark = private_mark(number)
      expect got_text.contains(mark) == held_text.contains(mark)
      if not types_differ(before, held) { expect got_text.count(mark) == held_text.count(mark) }
    }
  }
}

test "nor does one that passes many values between records" (seed: u64, ignore_member_order: Bool) {
  var rng = random.new(seed)
  (before, after) = samples.wide_pair(edit rng, is_shuffled: ignore_member_order)
  patch = pathpatch.diff(before, after, with_tests: true, ignore_member_order: ignore_member_order)
  for number in 0..10 {
    held = patched(before, [difference(edit rng, before, number) else continue]) else continue
    got = patched(held, patch.operations) else continue
    expect got.json().contains(private_mark(number)) == held.json().contains(private_mark(number))
  }
}

// Returns what the receiver ends up with, or why it refuses. # stands for a long string, which
// keeps the patch from replacing everything.
fn received(before: Str, after: Str, held: Str) -> Text {
  long = "\"{"x".repeat(200)}\""
  sender = Value.parse(before.replace("#", long))
  patch = pathpatch.diff(sender, Value.parse(after.replace("#", long)), with_tests: true)
  receiver = Value.parse(held.replace("#", long))
  applied = pathpatch.apply(receiver, patch) catch failure { return failure.reason.name }

  applied.document.json().replace(long, "#")
}

test "an insertion into a list doesn't overwrite an object's member" {
  expect received(`[#]`, `[1,#]`, `{"0":"mine"}`) == "already_exists"
  expect received(`[#]`, `[#,1]`, `{"0":#,"1":"mine"}`) == "already_exists"
  expect received(`[[#,1],#,#]`, `[#,#,[#,1]]`, `{"0":[#,1],"2":"mine"}`) == "already_exists"
}

test "an index is tested where it leads after a removal, which shifts a list but not an object" {
  expect received(`[1,#,2]`, `[#,3]`, `{"0":1,"1":"mine","2":2}`) == "test_failed"
  expect received(`{"0":1,"1":2,"z":#}`, `{"1":3,"z":#}`, `[1,2,"mine"]`) == "test_failed"
}

test "a tested patch applies to a document that differs only where it doesn't touch" {
  expect received(`[1,#,2]`, `[#,3]`, `[1,"mine",2,"too"]`) == `["mine",3,"too"]`
  expect received(`{"a":1,"z":#}`, `{"z":#,"b":2}`, `{"z":[],"a":1.0}`) == `{"z":[],"b":2}`
}
