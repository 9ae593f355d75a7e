// Checks the rules of generated patches on random documents.

import pathpatch { Operation, Patch, Value }
import random
import ./samples

const pairs_per_seed = 20

test "a sent patch makes exactly the new document, and its undo the old one" (seed: u64) {
  var rng = random.new(seed)
  for _ in 0..pairs_per_seed {
    (before, after) = samples.random_pair(edit rng)
    applied = pathpatch.apply(before, Patch.parse(pathpatch.diff(before, after).json()))
    expect applied.document.json() == after.json()
    expect pathpatch.apply(applied.document, applied.undo).document.json() == before.json()
  }
}

fn encoded_size(take operations: List<Operation>) -> Size { Patch { operations }.json().size }

// Looks at each subtree that both documents have under the same names. It stops at a list, where
// one item may have several paths in the course of a patch.
fn expect_no_long_edits(patch: Patch, before: Value, after: Value, path: [Text]) {
  inside = patch.operations.filter(operation => {
    operation.path().size > path.size and operation.path()[..path.size] == path
  })

  expect encoded_size(inside) <= encoded_size([:replace(path, after)])

  if before is :object(_) and after is :object(members) {
    for at, name in members.names {
      earlier = before.get([name]) else continue
      expect_no_long_edits(patch, earlier, members.values[at], path + [name])
    }
  }
}

test "the edits in a subtree are never longer than replacing it" (seed: u64) {
  var rng = random.new(seed)
  for _ in 0..pairs_per_seed {
    (before, after) = samples.random_pair(edit rng)
    patch = pathpatch.diff(before, after)
    expect patch.json().size <= encoded_size([:replace([], after)])
    expect_no_long_edits(patch, before, after, [])
  }
}
