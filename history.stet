// A sender's recent versions, so that a receiver that's behind can catch up with one patch.
//
// It keeps the oldest version and the patches that were sent since, and replays them to get one in
// between. Keeping undo patches would save that one document, but an undo can carry most of the
// document even when its patch is short, as when two values trade places.

part of pathpatch

// The current document, and the versions before its latest changes.
pub type History {
  count: Size,
  oldest: Value,
  changes: Deque<Change>,
  current: Value,
  current_fingerprint: Fingerprint,
  // The documents that it knows, oldest first. Only proofs see them, so they take no memory.
  versions: ProofOnly<List<Value>>,
}
  claim @versions.size == @changes.size + 1 and @changes.size <= @count
  claim identical(@versions[0], @oldest) and identical(@versions[@changes.size], @current)
  claim @current_fingerprint == fingerprint(@current)
  claim every at in 0..@changes.size {
    @changes[at].before == fingerprint(@versions[at])
      and identical(
        after_all(@versions[at], @changes[at].edits.operations),
        some(@versions[at + 1]),
      )
  }

// A patch, and the fingerprint of the version that it was made from.
type Change { before: Fingerprint, edits: Patch }

// Starts a history that remembers the latest `count` changes.
pub fn History.new(take document: Value, count: Size) -> History {
  claim identical(result.versions, [old document]) and result.count == count

  History {
    count,
    versions: proof_only([document]),
    oldest: document,
    changes: Deque(),
    current_fingerprint: fingerprint(document),
    current: document,
  }
}

// Returns the current document.
pub fn History.document(self) -> read Value { @current }

// Returns the current document's fingerprint.
pub fn History.fingerprint(self) -> Fingerprint { @current_fingerprint }

// Makes a document current, and returns the sealed patch from the one before. If they're the same,
// the patch has no operations, and doesn't count as a change. It may panic as `diff` does.
pub fn History.record(edit self, take document: Value) -> SealedPatch {
  spec all = old @versions + if old document == old @current { [] } else { [old document] }

  claim identical(@versions, all[max(0, all.size - @count - 1)..]) and @count == old @count
  claim identical(@document(), old document) and @fingerprint() == result.after
  claim leads(result, old @current, @current)

  if document == @current { return @unchanged() }
  edits = diff(@current, document)
  sent = SealedPatch {
    before: @current_fingerprint,
    after: fingerprint(document),
    operations: edits.operations,
  }

  @changes.push_back(Change { before: sent.before, edits })
  @versions = proof_only(@versions + [document])
  @current = document
  @current_fingerprint = sent.after
  if @changes.size > @count {
    replay(edit @oldest, @changes.remove(0))
    @versions = proof_only(@versions[1..])
  }

  sent
}

// Returns the sealed patch from the version with this fingerprint to the current one, or none if
// the history doesn't know that version. Then send the whole document.
pub fn History.patch_from(self, version: Str) -> SealedPatch? {
  claim (result is none) == every known in @versions { fingerprint(known) != version }
  claim if result is some(changes) {
    changes.before == version and any known in @versions { leads(changes, known, @current) }
  }

  if version == @current_fingerprint { return @unchanged() }
  for at, change in @changes {
    if change.before == version { return diff_sealed(@version_before(at), @current) }
  }

  none
}

fn History.unchanged(self) -> SealedPatch {
  SealedPatch { before: @current_fingerprint, after: @current_fingerprint, operations: [] }
}

fn History.version_before(self, change: Size) -> Value {
  claim identical(result, @versions[change])

  var document = copy @oldest
  for at in 0..change {
    invariant at <= @changes.size and identical(document, @versions[at])

    replay(edit document, @changes[at])
  }

  document
}

fn replay(edit document: Value, change: Change) {
  proved require after_all(document, change.edits.operations) is not none
  claim identical(after_all(old document, change.edits.operations), some(document))

  _ = apply_in_place(edit document, change.edits) catch _ {
    prove false  // So a history can't end in this panic.
    panic("a change applies to the version that it was made from")
  }
}
