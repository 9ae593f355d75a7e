// Generates, applies and reverses patches to JSON values.

pub module

part history

import ./core/applying { after_all, restores, stops_at }
import ./core/change
import ./core/fingerprints
import ./core/guarding { drops_only_tested_values, is_guarded }
import ./core/patch
import ./core/paths
import ./core/sealed
import ./core/unsealing { is_refused, leads }
import ./core/value { differ_only_in_order }
import ./generate/generating

pub type Value = value.Value
pub type Members = value.Members
pub type Path = paths.Path
pub type Operation = patch.Operation
pub type Patch = patch.Patch
pub type Failure = applying.Failure
pub type Reason = change.Reason
pub type Fingerprint = fingerprints.Fingerprint
pub type SealedPatch = sealed.SealedPatch
pub type SealedFailure = unsealing.SealedFailure

// Returns a patch that turns `before` into exactly `after`.
//
// With `with_tests`, it tests each value that it removes, overwrites, moves or copies, and it won't
// add a member over one that exists.
//
// With `ignore_member_order`, it spends nothing on the order of members, so what it gives may have
// them in another order than `after` does.
//
// It may panic if a document was built by hand, and is nested more than 9,998 deep.
pub fn diff(
  before: Value,
  after: Value,
  with_tests: Bool = false,
  ignore_member_order: Bool = false,
) -> Patch {
  claim after_all(before, result.operations) is some(reached)
    and stands_for(reached, after, ignore_member_order)
  claim if with_tests {
    every receiver: Value { drops_only_tested_values(receiver, result.operations) }
  }

  checked_diff(before, after, with_tests, ignore_member_order).patch
}

// True if `held` is the document that's wanted: exactly, or else apart from the order of members.
pub spec fn stands_for(held: Value, wanted: Value, ignore_member_order: Bool) -> Bool {
  if ignore_member_order { differ_only_in_order(held, wanted) } else { identical(held, wanted) }
}

// The patch of `diff`, and the document that it gives.
data Diff { patch: Patch, reached: Value }

fn checked_diff(before: Value, after: Value, with_tests: Bool, ignore_member_order: Bool) -> Diff {
  claim identical(after_all(before, result.patch.operations), some(result.reached))
  claim stands_for(result.reached, after, ignore_member_order)
  claim if with_tests {
    every receiver: Value { drops_only_tested_values(receiver, result.patch.operations) }
  }

  generated = generating.generate(before, after, with_tests, ignore_member_order)

  // The generator isn't proved, and a wrong patch would silently damage each receiver's document.
  applied = apply(before, generated) catch failure {
    if failure.reason is :too_deep { panic("a document is nested more than 9,998 deep") }
    panic("a generated patch failed to apply")
  }

  if not are_same(applied.document, after, ignore_member_order) {
    panic("a generated patch made the wrong document")
  }

  if with_tests and not is_guarded(generated.operations) { panic("a generated patch lacks a test") }
  Diff { patch: generated, reached: applied.document }
}

fn are_same(a: Value, b: Value, ignore_member_order: Bool) -> Bool {
  claim result == stands_for(a, b, ignore_member_order)

  if ignore_member_order { a.equals_in_any_order(b) } else { a == b }
}

// A patched document, and the patch that turns it back into the original.
pub data Applied { document: Value, undo: Patch }

// Applies a patch. If you go on using `document`, it's copied first.
pub fn apply(take document: Value, changes: Patch) -> Applied fails Failure {
  claim fails == (after_all(old document, changes.operations) is none)
  claim if succeeds {
    identical(after_all(old document, changes.operations), some(result.document))
  }

  claim if succeeds {
    restores(result.undo.operations, result.document, old document)
  }

  claim if fails failure { stops_at(old document, changes.operations, failure) }

  undo = apply_in_place(edit document, changes)
  Applied { document, undo }
}

// Applies a patch without copying the document, and returns the patch that undoes it. If it fails,
// the document is left as it was.
pub fn apply_in_place(edit document: Value, changes: Patch) -> Patch fails Failure {
  claim fails == (after_all(old document, changes.operations) is none)
  claim if succeeds {
    identical(after_all(old document, changes.operations), some(document))
  }

  claim if succeeds { restores(result.operations, document, old document) }
  claim if fails { identical(document, old document) }
  claim if fails failure { stops_at(old document, changes.operations, failure) }

  applying.apply_in_place(edit document, changes)
}

// Returns the SHA-256 of the document's JSON, as 64 lowercase hex digits.
pub fn fingerprint(document: Value) -> Fingerprint { fingerprints.fingerprint(document) }

// Returns the operations of `diff`, sealed with the fingerprints of `before` and of what they give.
//
// With `ignore_member_order`, what they give may not have the fingerprint of `after`. So make the
// next patch from what this one gives, as a history does.
pub fn diff_sealed(before: Value, after: Value, ignore_member_order: Bool = false) -> SealedPatch {
  claim after_all(before, result.operations) is some(reached)
    and leads(result, before, reached)
    and stands_for(reached, after, ignore_member_order)

  sealed_diff(before, fingerprint(before), after, ignore_member_order).patch
}

// The patch of `diff_sealed`, and the document that it gives.
data SealedDiff { patch: SealedPatch, reached: Value }

// `version` is the fingerprint of `before`, which a history already has.
fn sealed_diff(
  before: Value,
  version: Fingerprint,
  after: Value,
  ignore_member_order: Bool,
) -> SealedDiff {
  proved require version == fingerprint(before)
  claim leads(result.patch, before, result.reached)
  claim stands_for(result.reached, after, ignore_member_order)

  checked = checked_diff(before, after, with_tests: false, ignore_member_order: ignore_member_order)
  with_seal = SealedPatch {
    before: version,
    after: fingerprint(checked.reached),
    operations: take checked.patch.operations,
  }

  SealedDiff { patch: with_seal, reached: checked.reached }
}

// A patched document, and the sealed patch that turns it back into the original.
pub data SealedApplied { document: Value, undo: SealedPatch }

// Applies a sealed patch. If you go on using `document`, it's copied first.
pub fn apply_sealed(take document: Value, changes: SealedPatch) -> SealedApplied
    fails SealedFailure {
  claim if succeeds { leads(changes, old document, result.document) }
  claim if succeeds { leads(result.undo, result.document, old document) }
  claim if fails failure { is_refused(changes, old document, failure) }

  undo = apply_sealed_in_place(edit document, changes)
  SealedApplied { document, undo }
}

// Applies a sealed patch without copying the document, and returns the sealed patch that undoes it.
// If it fails, the document is left as it was.
pub fn apply_sealed_in_place(edit document: Value, changes: SealedPatch) -> SealedPatch
    fails SealedFailure {
  claim if succeeds { leads(changes, old document, document) }
  claim if succeeds { leads(result, document, old document) }
  claim if fails { identical(document, old document) }
  claim if fails failure { is_refused(changes, old document, failure) }

  unsealing.apply_in_place(edit document, changes)
}

// Returns the path as a JSON Pointer, such as "/users/0/name".
pub fn pointer(path: [Text]) -> Text { paths.pointer(path) }

// Reads a JSON Pointer, or returns none if the text isn't one.
pub fn parse_pointer(text: Str) -> Path? { paths.parse_pointer(text) }
