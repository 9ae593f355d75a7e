// Rules that span several calls. Each function makes the real calls, and is proved to return true.

import ./pathpatch { Patch, Value, apply, apply_in_place }

pub fn undo_restores_the_original(original: Value, patch: Patch) -> ProofOnly<Bool> {
  claim result

  applied = apply(original, patch) catch _ { return proof_only(true) }
  undone = apply(applied.document, applied.undo) catch _ { return proof_only(false) }
  proof_only(identical(undone.document, original))
}

pub fn a_patch_in_place_leaves_no_trace(original: Value, patch: Patch) -> ProofOnly<Bool> {
  claim result

  var document = copy original
  undo = apply_in_place(edit document, patch) catch _ {
    return proof_only(identical(document, original))
  }

  _ = apply_in_place(edit document, undo) catch _ { return proof_only(false) }
  proof_only(identical(document, original))
}
