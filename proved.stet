// Rules that span several calls. Each function makes the real calls, and is proved to return true.

import ./core/applying { carries_readable_values, what_applies_stays_readable }
import ./core/value { differ_only_in_order, fits }
import ./pathpatch {
  Patch, SealedPatch, Value, apply, apply_in_place, apply_sealed, apply_sealed_in_place,
  diff_sealed, fingerprint,
}

pub fn undo_restores_the_original(original: Value, patch: Patch) -> ProofOnly<Bool> {
  claim result

  applied = apply(original, patch) catch _ { return proof_only(true) }
  undone = apply(applied.document, applied.undo) catch _ { return proof_only(false) }
  proof_only(identical(undone.document, original))
}

pub fn a_patch_in_place_leaves_no_trace(original: Value, patch: Patch) -> ProofOnly<Bool> {
  claim result

  var document = copy original
  undo = apply_in_place(edit document, patch) catch _ {
    return proof_only(identical(document, original))
  }

  _ = apply_in_place(edit document, undo) catch _ { return proof_only(false) }
  proof_only(identical(document, original))
}

pub fn nothing_gets_too_deep_to_read(original: Value, patch: Patch) -> ProofOnly<Bool> {
  claim result

  applied = apply(original, patch) catch _ { return proof_only(true) }
  proof what_applies_stays_readable(original, patch.operations)

  // The undo patch applies, so it keeps to the limit like any other.
  proof what_applies_stays_readable(applied.document, applied.undo.operations)
  proof_only(
    carries_readable_values(applied.undo.operations)
      and (not fits(original, 0) or fits(applied.document, 0))
  )
}

pub fn a_seal_admits_only_its_versions(original: Value, patch: SealedPatch) -> ProofOnly<Bool> {
  claim result

  var document = copy original
  _ = apply_sealed_in_place(edit document, patch) catch _ {
    return proof_only(identical(document, original))
  }

  (was, now) = (fingerprint(original), fingerprint(document))
  proof_only(was == patch.before and now == patch.after)
}

pub fn a_sealed_patch_goes_there_and_back(before: Value, after: Value) -> ProofOnly<Bool> {
  claim result

  applied = apply_sealed(before, diff_sealed(before, after)) catch _ { return proof_only(false) }
  spec reached = applied.document
  undone = apply_sealed(applied.document, applied.undo) catch _ { return proof_only(false) }
  proof_only(identical(reached, after) and identical(undone.document, before))
}

pub fn ignoring_order_never_breaks_a_seal(before: Value, after: Value) -> ProofOnly<Bool> {
  claim result

  patch = diff_sealed(before, after, ignore_member_order: true)
  applied = apply_sealed(before, patch) catch _ { return proof_only(false) }
  spec reached = applied.document
  undone = apply_sealed(applied.document, applied.undo) catch _ { return proof_only(false) }
  proof_only(differ_only_in_order(reached, after) and identical(undone.document, before))
}

pub fn a_change_is_not_made_twice_in_a_row(original: Value, patch: SealedPatch) -> ProofOnly<Bool> {
  claim result

  if patch.before == patch.after { return proof_only(true) }  // It isn't a change.
  applied = apply_sealed(original, patch) catch _ { return proof_only(true) }
  _ = apply_sealed(applied.document, patch) catch failure { return proof_only(failure is :repeat) }
  proof_only(false)
}
