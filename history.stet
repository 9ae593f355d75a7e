// A sender's recent versions, so that a receiver that's behind can catch up with one patch.
//
// It keeps the oldest version and the patches that were sent since, and replays them to get one in
// between. Keeping undo patches would save that one document, but an undo can carry most of the
// document even when its patch is short, as when two values trade places.

part of pathpatch

// The current document, and the versions before its latest changes.
pub type History {
  count: Size,
  oldest: Value,
  changes: Deque<Change>,
  current: Value,
  current_fingerprint: Fingerprint,
}

// A patch, and the fingerprint of the version that it was made from.
type Change { before: Fingerprint, edits: Patch }

// Starts a history that remembers the latest `count` changes.
pub fn History.new(take document: Value, count: Size) -> History {
  History {
    count,
    oldest: document,
    changes: Deque(),
    current_fingerprint: fingerprint(document),
    current: document,
  }
}

// Returns the current document.
pub fn History.document(self) -> read Value { @current }

// Returns the current document's fingerprint.
pub fn History.fingerprint(self) -> Fingerprint { @current_fingerprint }

// Makes a document current, and returns the sealed patch from the one before. If they're the same,
// the patch has no operations, and doesn't count as a change. It may panic as `diff` does.
pub fn History.record(edit self, take document: Value) -> SealedPatch {
  if document == @current { return @unchanged() }
  edits = diff(@current, document)
  sent = SealedPatch {
    before: @current_fingerprint,
    after: fingerprint(document),
    operations: edits.operations,
  }

  @changes.push_back(Change { before: sent.before, edits })
  @current = document
  @current_fingerprint = sent.after
  if @changes.size > @count { replay(edit @oldest, @changes.remove(0)) }
  sent
}

// Returns the sealed patch from the version with this fingerprint to the current one, or none if
// the history doesn't know that version. Then send the whole document.
pub fn History.patch_from(self, version: Str) -> SealedPatch? {
  if version == @current_fingerprint { return @unchanged() }
  for at, change in @changes {
    if change.before == version { return diff_sealed(@version_before(at), @current) }
  }

  none
}

fn History.unchanged(self) -> SealedPatch {
  SealedPatch { before: @current_fingerprint, after: @current_fingerprint, operations: [] }
}

fn History.version_before(self, change: Size) -> Value {
  var document = copy @oldest
  for at in 0..change { replay(edit document, @changes[at]) }
  document
}

fn replay(edit document: Value, change: Change) {
  _ = apply_in_place(edit document, change.edits) catch _ {
    panic("a change applies to the version that it was made from")
  }
}
