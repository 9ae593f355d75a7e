// Checks that a sealed patch applies only to its own version, and says why when it doesn't.

import pathpatch { Patch, SealedFailure, SealedPatch, Value, diff_sealed, fingerprint }
import random
import ./forms { parsed }
import ./samples

// Returns the patch as its receiver reads it.
fn sent(patch: SealedPatch) -> SealedPatch { SealedPatch.parse(patch.json()) }

// Returns the failure, if any. Both ways of applying have to agree, and so does the undo patch.
fn outcome(original: Value, patch: SealedPatch) -> SealedFailure? {
  var document = copy original
  undo = pathpatch.apply_sealed_in_place(edit document, patch) catch failure {
    expect document == original
    _ = pathpatch.apply_sealed(original, patch) catch same {
      expect same == failure
      return failure
    }

    panic("it only failed in place")
  }

  applied = pathpatch.apply_sealed(original, patch)
  expect applied.document == document and applied.undo == undo
  expect fingerprint(document) == patch.after
  expect undo.before == patch.after and undo.after == patch.before
  expect pathpatch.apply_sealed(document, sent(undo)).document == original
  none
}

fn report(draft: Int) -> Value { parsed(`{"title":T,"draft":#}`, [("#", "{draft}")]) }

const second_draft =
  `[{"before":"88959e68a1c1e71382a6e66b3b46fb863b9b58cb69c43cfb636657cea04b4090",`
    + `"after":"228296c63147474e86978cfa7945e06d4a3b84a9a1885110fa53d0d1725ca33e"},`
    + `{"op":"replace","path":"/draft","value":2}]`

test "a sealed patch gives the new document, and its undo is sealed the other way" {
  expect diff_sealed(report(1), report(2)).json() == second_draft
  applied = pathpatch.apply_sealed(report(1), SealedPatch.parse(second_draft))
  expect applied.document == report(2)
  expect applied.undo == diff_sealed(report(2), report(1))
  expect pathpatch.apply_sealed(report(2), applied.undo).document == report(1)
  expect outcome(report(1), applied.undo) == some(:repeat)
}

test "an insertion isn't made twice, or in a list that has shifted" {
  (before, after) = (Value.parse(`["ann"]`), Value.parse(`["ann","bob"]`))
  shifted = Value.parse(`["eve","ann"]`)
  patch = diff_sealed(before, after)
  expect outcome(before, patch) is none
  expect outcome(after, patch) == some(:repeat)
  expect outcome(shifted, patch) == some(:wrong_version(fingerprint(shifted)))
}

test "a patch that gives another document is damaged, and is taken back" {
  changed = second_draft.replace(`"value":2`, each(`"value":3`, `"value":2.0`, `"value":1`))
  expect outcome(report(1), SealedPatch.parse(changed)) == some(:damaged)
}

test "an operation fails as it does in a plain patch, and its index doesn't count the seal" {
  patch = SealedPatch.parse(second_draft.replace("}]", `},{"op":"remove","path":"/missing"}]`))
  failure = pathpatch.Failure { index: 1, kind: "remove", path: ["missing"], reason: :not_found }
  expect outcome(report(1), patch) == some(:operation(failure))

  // The seal is looked at first.
  expect outcome(report(2), patch) == some(:repeat)
  expect outcome(report(3), patch) == some(:wrong_version(fingerprint(report(3))))
}

test "a patch between equal documents applies, and isn't a repeat" {
  patch = diff_sealed(report(1), report(1))
  expect patch.operations.is_empty()
  expect outcome(report(1), patch) is none
}

test "an old patch applies again once the document has come back to its \"before\"" {
  (first, second) = (Value.parse(`{"n":1}`), Value.parse(`{"n":2}`))
  patch = diff_sealed(first, second)
  var document = copy first
  _ = pathpatch.apply_sealed_in_place(edit document, patch)
  expect outcome(document, patch) == some(:repeat)

  _ = pathpatch.apply_sealed_in_place(edit document, diff_sealed(second, first))
  _ = pathpatch.apply_sealed_in_place(edit document, patch)
  expect document == second
}

fn printed(failure: SealedFailure) -> Text { "{failure}" }

test "each failure prints as a sentence" {
  failure = pathpatch.Failure { index: 1, kind: "remove", path: ["a"], reason: :not_found }
  expect printed(:operation(failure))
    == `operation 1 (remove "/a") failed: the path isn't in the document`
  expect printed(:damaged)
    == "the patch is damaged, since its result isn't the version that its seal names"
  expect printed(:repeat)
    == "the patch is a repeat, since the document is already the version that it gives"
  expect printed(:wrong_version(fingerprint(report(1))))
    == "the patch is for another version, and the document's fingerprint is "
      + "88959e68a1c1e71382a6e66b3b46fb863b9b58cb69c43cfb636657cea04b4090"
}

test "the deepest document can be sent in a sealed patch, and in its undo" {
  (shallow, deepest) = (Value.parse("1"), Value.parse("[".repeat(9_998) + "]".repeat(9_998)))
  (before, after) = if each(false, true) { (deepest, shallow) } else { (shallow, deepest) }
  patch = sent(diff_sealed(before, after))
  expect outcome(before, patch) is none
  expect pathpatch.apply_sealed(before, patch).document == after
}

// Returns a document with the numbers 0 to 49,999 under this name.
fn numbers(name: Str, seventh: Int = 7, version: Int = 1) -> Value {
  items = List.filled_by(50_000, at => "{if at == 7 { seventh } else { at }}")
  Value.parse("\{\"{name}\":[{items.join(",")}],\"v\":{version}\}")
}

test "a seal covers the whole document, in far fewer bytes than tests take" {
  (before, after) = (numbers("p"), numbers("q"))
  patch = diff_sealed(before, after)
  expect patch.json().size == 205
  expect pathpatch.diff(before, after, with_tests: true).json().size == 288_978
  expect outcome(before, patch) is none
  for other in [numbers("p", seventh: 8), numbers("p", version: 2)] {
    expect outcome(other, patch) == some(:wrong_version(fingerprint(other)))
  }
}

// README.md's table of what a seal finds, with whole documents in place of their fingerprints.
fn modeled(held: Value, before: Value, after: Value, plain: Patch) -> SealedFailure? {
  if held == before {
    applied = pathpatch.apply(held, plain) catch failure { return :operation(failure) }
    return if applied.document == after { none } else { :damaged }
  }

  if held == after { :repeat } else { :wrong_version(fingerprint(held)) }
}

test "any receiver gets the model's answer, whether or not the patch was altered" (seed: u64) {
  var rng = random.new(seed)
  for _ in 0..10 {
    (before, after) = samples.random_pair(edit rng)
    var patch = sent(diff_sealed(before, after))
    expect patch.operations == pathpatch.diff(before, after).operations
    expect pathpatch.apply_sealed(before, patch).document == after

    for _ in 0..3 {
      plain = Patch { operations: patch.operations }
      for held in [before, after, samples.mutated(edit rng, before)] {
        expect outcome(held, patch) == modeled(held, before, after, plain)
      }

      at = rng.below(patch.operations.size + 1)
      if at < patch.operations.size and rng.below(2) == 0 {
        _ = patch.operations.remove(at)
      } else {
        patch.operations.insert(at, samples.random_operation(edit rng, before))
      }
    }
  }
}
