// What a sealed patch means.

part of unsealing

// True if the patch fits `document`, and turns it into `patched`.
pub spec fn leads(changes: SealedPatch, document: Value, patched: Value) -> Bool {
  fingerprint(document) == changes.before
    and identical(after_all(document, changes.operations), some(patched))
    and fingerprint(patched) == changes.after
}

// True if the patch is refused on this document, for this reason.
pub spec fn is_refused(changes: SealedPatch, document: Value, failure: SealedFailure) -> Bool {
  found = fingerprint(document)
  outcome = after_all(document, changes.operations)
  match failure {
    :operation(stopped) => found == changes.before
      and outcome is none
      and stops_at(document, changes.operations, stopped)
    :damaged =>
      found == changes.before and outcome is some(patched) and fingerprint(patched) != changes.after
    :repeat => found != changes.before and found == changes.after
    :wrong_version(given) => found != changes.before and found != changes.after and given == found
  }
}
