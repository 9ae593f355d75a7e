// Applies sealed patches, and checks the document against the seal at both ends.

part meaning/seals

import ./applying { Failure, after_all, stops_at }
import ./fingerprints { Fingerprint, fingerprint }
import ./patch { Patch }
import ./sealed { SealedPatch }
import ./value { Value }

// Why a sealed patch wasn't applied.
pub type SealedFailure =
  | operation(Failure)          // Its index doesn't count the seal.
  | damaged                     // The operations applied, but didn't give the "after" fingerprint.
  | repeat                      // The document already has the "after" fingerprint.
  | wrong_version(Fingerprint)  // The document has this fingerprint, which is neither.

SealedFailure is Shown {
  fn text(self) -> Text {
    match self {
      :operation(failure) => "{failure}"
      :damaged => "the patch is damaged, since its result isn't the version that its seal names"
      :repeat => "the patch is a repeat, since the document is already the version that it gives"
      :wrong_version(found) =>
        "the patch is for another version, and the document's fingerprint is {found}"
    }
  }
}

// Applies a patch and returns the one that undoes it, or fails and leaves the document as it was.
pub fn apply_in_place(edit document: Value, changes: SealedPatch) -> SealedPatch
    fails SealedFailure {
  claim if succeeds { leads(changes, old document, document) }
  claim if succeeds { leads(result, document, old document) }
  claim if fails { identical(document, old document) }
  claim if fails failure { is_refused(changes, old document, failure) }

  found = fingerprint(document)
  if found != changes.before {
    if found == changes.after { fail :repeat }
    fail :wrong_version(found)
  }

  plain = Patch { operations: changes.operations }
  undo = applying.apply_in_place(edit document, plain) catch failure { fail :operation(failure) }
  if fingerprint(document) != changes.after {
    _ = applying.apply_in_place(edit document, undo) catch _ {
      prove false  // So a damaged patch can't end in this panic.
      panic("an undo patch always applies")
    }

    fail :damaged
  }

  SealedPatch { before: changes.after, after: changes.before, operations: undo.operations }
}
