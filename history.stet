// A sender's recent versions, so that a receiver that's behind can catch up with one patch.
//
// It keeps the oldest version and the patches that were sent since, and replays them to get one in
// between. Keeping undo patches would save that one document, but an undo can carry most of the
// document even when its patch is short, as when two values trade places.

part of pathpatch

// The current document, and the versions before its latest changes.
pub type History {
  count: Size,
  ignores_member_order: Bool,
  oldest: Value,
  changes: Deque<Change>,
  current: Value,
  current_fingerprint: Fingerprint,
  // The documents that it knows, oldest first. Only proofs see them, so they take no memory.
  versions: ProofOnly<List<Value>>,
}
  claim @versions.size == @changes.size + 1 and @changes.size <= @count
  claim identical(@versions[0], @oldest) and identical(@versions[@changes.size], @current)
  claim @current_fingerprint == fingerprint(@current)
  claim every at in 0..@changes.size {
    @changes[at].before == fingerprint(@versions[at])
      and identical(
        after_all(@versions[at], @changes[at].edits.operations),
        some(@versions[at + 1]),
      )
  }

// A patch, and the fingerprint of the version that it was made from.
type Change { before: Fingerprint, edits: Patch }

// Starts a history that remembers the latest `count` changes.
//
// With `ignore_member_order`, it holds each document as its receivers do, so the members may be in
// another order than they were recorded in.
pub fn History.new(
  take document: Value,
  count: Size,
  ignore_member_order: Bool = false,
) -> History {
  claim identical(result.versions, [old document]) and result.count == count
  claim result.ignores_member_order == ignore_member_order

  History {
    count,
    ignores_member_order: ignore_member_order,
    versions: proof_only([document]),
    oldest: document,
    changes: Deque(),
    current_fingerprint: fingerprint(document),
    current: document,
  }
}

// Returns the current document.
pub fn History.document(self) -> read Value { @current }

// Returns the current document's fingerprint.
pub fn History.fingerprint(self) -> Fingerprint { @current_fingerprint }

// Makes a document current, and returns the sealed patch from the one before. If they're the same,
// or differ only in an order that's ignored, the patch has no operations, and doesn't count as a
// change. It may panic as `diff` does.
pub fn History.record(edit self, document: Value) -> SealedPatch {
  spec is_change = not stands_for(old @current, document, old @ignores_member_order)
  spec dropped = max(0, (old @versions).size - old @count)

  claim if is_change {
    identical(@versions, (old @versions + [@current])[dropped..])
  }

  claim if not is_change { identical(self, old self) and result.operations.is_empty() }
  claim @count == old @count and @ignores_member_order == old @ignores_member_order
  claim stands_for(@document(), document, @ignores_member_order) and @fingerprint() == result.after
  claim leads(result, old @current, @current)

  if are_same(@current, document, @ignores_member_order) { return @unchanged() }
  SealedDiff { patch: sent, reached } =
    sealed_diff(@current, @current_fingerprint, document, @ignores_member_order)
  @changes.push_back(Change { before: sent.before, edits: Patch { operations: sent.operations } })
  @versions = proof_only(@versions + [reached])
  @current = reached
  @current_fingerprint = sent.after
  if @changes.size > @count {
    replay(edit @oldest, @changes.remove(0))
    @versions = proof_only(@versions[1..])
  }

  sent
}

// Returns the sealed patch from the version with this fingerprint to the current one, or none if
// the history doesn't know that version. Then send the whole document.
pub fn History.patch_from(self, version: Str) -> SealedPatch? {
  claim (result is none) == every known in @versions { fingerprint(known) != version }
  claim if result is some(changes) {
    changes.before == version and any known in @versions { leads(changes, known, @current) }
  }

  if version == @current_fingerprint { return @unchanged() }
  for at, change in @changes {
    if change.before == version { return @catch_up(@version_before(at), change.before) }
  }

  none
}

fn History.catch_up(self, held: Value, version: Fingerprint) -> SealedPatch {
  proved require version == fingerprint(held)
  claim leads(result, held, @current)

  // Each receiver has to end with exactly the current document, or it would refuse the next patch.
  // So order is only ignored here if the members come out in the right order anyway.
  if @ignores_member_order {
    unordered = sealed_diff(held, version, @current, ignore_member_order: true)
    if unordered.reached == @current { return unordered.patch }
  }

  sealed_diff(held, version, @current, ignore_member_order: false).patch
}

fn History.unchanged(self) -> SealedPatch {
  SealedPatch { before: @current_fingerprint, after: @current_fingerprint, operations: [] }
}

fn History.version_before(self, change: Size) -> Value {
  claim identical(result, @versions[change])

  var document = copy @oldest
  for at in 0..change {
    invariant at <= @changes.size and identical(document, @versions[at])

    replay(edit document, @changes[at])
  }

  document
}

fn replay(edit document: Value, change: Change) {
  proved require after_all(document, change.edits.operations) is not none
  claim identical(after_all(old document, change.edits.operations), some(document))

  _ = apply_in_place(edit document, change.edits) catch _ {
    prove false  // So a history can't end in this panic.
    panic("a change applies to the version that it was made from")
  }
}
