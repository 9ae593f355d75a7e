// Rules that span several calls. Each function makes the real calls, and is proved to return true.

import ./core/applying { carries_readable_values, what_applies_stays_readable }
import ./core/value { fits }
import ./pathpatch { Patch, Value, apply, apply_in_place }

pub fn undo_restores_the_original(original: Value, patch: Patch) -> ProofOnly<Bool> {
  claim result

  applied = apply(original, patch) catch _ { return proof_only(true) }
  undone = apply(applied.document, applied.undo) catch _ { return proof_only(false) }
  proof_only(identical(undone.document, original))
}

pub fn a_patch_in_place_leaves_no_trace(original: Value, patch: Patch) -> ProofOnly<Bool> {
  claim result

  var document = copy original
  undo = apply_in_place(edit document, patch) catch _ {
    return proof_only(identical(document, original))
  }

  _ = apply_in_place(edit document, undo) catch _ { return proof_only(false) }
  proof_only(identical(document, original))
}

pub fn nothing_gets_too_deep_to_read(original: Value, patch: Patch) -> ProofOnly<Bool> {
  claim result

  applied = apply(original, patch) catch _ { return proof_only(true) }
  proof what_applies_stays_readable(original, patch.operations)

  // The undo patch applies, so it keeps to the limit like any other.
  proof what_applies_stays_readable(applied.document, applied.undo.operations)
  proof_only(
    carries_readable_values(applied.undo.operations)
      and (not fits(original, 0) or fits(applied.document, 0))
  )
}
