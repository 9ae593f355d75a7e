// Checks the rules of generated patches on random documents.

import pathpatch { Operation, Patch, Value }
import random
import ./samples

const pairs_per_seed = 20

test "a sent patch makes exactly the new document, and its undo the old one" (
  seed: u64,
  with_tests: Bool,
) {
  var rng = random.new(seed)
  for _ in 0..pairs_per_seed {
    (before, after) = samples.random_pair(edit rng)
    applied = pathpatch.apply(before, Patch.parse(pathpatch.diff(before, after, with_tests).json()))
    expect applied.document.json() == after.json()
    expect pathpatch.apply(applied.document, applied.undo).document.json() == before.json()
  }
}

fn encoded_size(take operations: List<Operation>) -> Size { Patch { operations }.json().size }

fn replacement(path: [Text], before: Value, after: Value, with_tests: Bool) -> List<Operation> {
  if with_tests { [:test(path, before), :replace(path, after)] } else { [:replace(path, after)] }
}

// Looks at each subtree that both documents have under the same names. It stops at a list, where
// one item may have several paths in the course of a patch. sizes.tests follows those.
fn expect_no_long_edits(patch: Patch, before: Value, after: Value, path: [Text], with_tests: Bool) {
  inside = patch.operations.filter(operation => {
    operation.path().size > path.size and operation.path()[..path.size] == path
  })

  expect encoded_size(inside) <= encoded_size(replacement(path, before, after, with_tests))

  if before is :object(_) and after is :object(members) {
    for at, name in members.names {
      earlier = before.get([name]) else continue
      expect_no_long_edits(patch, earlier, members.values[at], path + [name], with_tests)
    }
  }
}

test "the edits in a subtree are never longer than replacing it" (seed: u64, with_tests: Bool) {
  ignore_member_order = each(false, true)
  var rng = random.new(seed)
  for _ in 0..pairs_per_seed {
    (before, after) = samples.random_pair(edit rng, is_shuffled: ignore_member_order)
    patch = pathpatch.diff(before, after, with_tests, ignore_member_order)
    expect patch.json().size <= encoded_size(replacement([], before, after, with_tests))
    expect_no_long_edits(patch, before, after, [], with_tests)
  }
}

test "a tested patch never destroys or spreads a value that its sender didn't expect" (seed: u64) {
  ignore_member_order = each(false, true)
  var rng = random.new(seed)
  for _ in 0..pairs_per_seed {
    (before, after) = samples.random_pair(edit rng, is_shuffled: ignore_member_order)
    patch =
      pathpatch.diff(before, after, with_tests: true, ignore_member_order: ignore_member_order)
    for _ in 0..10 {
      // The receiver has one value that the sender has never seen.
      :add(path, _, _) = samples.random_operation(edit rng, before) else continue
      surprise: Operation = if rng.below(2) == 0 {
        :add(path, :text("mine"), none)
      } else {
        :replace(path, :text("mine"))
      }

      held =
        (pathpatch.apply(before, Patch { operations: [surprise] }) catch _ { continue }).document
      applied = pathpatch.apply(held, patch) catch _ { continue }
      expect applied.document.json().count("mine") == 1
    }
  }
}

fn without_position(operation: Operation) -> Operation {
  match operation {
    :add(path, added, _) => :add(path, added, none)
    :move(source, path, _) => :move(source, path, none)
    :copy(source, path, _) => :copy(source, path, none)
    :remove(_) | :replace(_, _) | :test(_, _) => operation
  }
}

test "a receiver that ignores positions gets all but the order of members" (
  seed: u64,
  with_tests: Bool,
) {
  var rng = random.new(seed)
  for _ in 0..pairs_per_seed {
    (before, after) = samples.random_pair(edit rng)
    operations = pathpatch.diff(before, after, with_tests).operations.map(without_position)
    got = pathpatch.apply(before, Patch { operations }).document
    expect samples.sorted_json(got) == samples.sorted_json(after)
  }
}
