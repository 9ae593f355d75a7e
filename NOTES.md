# Notes

## Rules that must always hold
These hold for sealed patches as well as plain ones.
1. The patch that I generate turns my old document into exactly my new one. If I ask to ignore member order, it does so apart from that order.
2. A patch applies completely, or leaves my document as it was.
3. When a patch fails, I'm told which operation failed, or else what its seal found.
4. The undo patch gives me back exactly the document that I had.
5. I never send edits to a subtree, or a move and edits, when sending it whole would be smaller, tests included.
6. A patch with tests never destroys a value that its sender didn't expect to be there.
7. A patch means the same after it's been written as JSON and read back.
8. A sealed patch applies only to a document with its "before" fingerprint, and gives only one with its "after".
9. A receiver at any version that the history knows reaches exactly the current document with one patch.
10. If I only change values inside a wide object's records, then generating, applying and undoing take time about in proportion to the sizes of the document and the patch, whatever order my receiver's members are in.
11. A printed failure has no character below U+0020, whatever the patch says, and its path reads back exactly as a JSON string.

## Other rules that a user would notice
- "Exactly" covers the order of an object's members and how a number is spelled, so both ends can compare a hash of the text.
- A patch is encoded as RFC 6902, with the optional `position`. Sizes are bytes of that JSON, with no whitespace.
- One list or object has to take a few thousand insertions and removals in a patch. More may be slow.
- A list with over 500 items removed and added may be patched with replaces in place of moves, if that takes fewer operations or much less time.
- If the edits and the replacement are the same size, the edits are kept. An edited value goes to a new name or parent by a move only if that's shorter. With tests, each side's tests count toward its size.
- A test operation compares as the RFC says, with members in any order and numbers by value. A number whose exponent has over 15 digits matches only its own spelling. `==` on values is exact.
- Tests check only the values that a patch touches, so it may still apply to a document that differs elsewhere. They needn't notice a list that has shifted, a patch that's applied twice, or an object in place of a list. Rule 6 holds even then.
- In a patch with tests, an insertion into a list has no test, but has `"position":0`, so that it can't overwrite a member if the receiver has an object there.
- A value that's moved and edited is tested whole before the move, and what's moved inside it isn't tested again. What its edits remove or overwrite is.
- A value is tested right before it's removed or overwritten. A member that only changes position isn't tested. A patch with tests removes a member before it moves another value there, except that in an object of over 200 members it only tests it, if taking the value out can't disturb that member.
- A patch with tests doesn't copy from a value that it leaves in place, since testing that value is as long as sending it.
- A `position` past the end of its object fails. In a list, or for the whole document, it's ignored.
- Moving a member to its own path with no `position` makes it the last member.
- The whole document can't be removed.
- If the document is wrapped, or its top level is replaced, a generated patch may copy it into itself (`"from":""`), patch the copy, and move that to the top. The receiver briefly holds it up to three times, and so does the undo patch. A patch with tests doesn't do this, nor does one for a document at the limit on nesting, so those may send its parts again.
- A value that leaves and is edited is copied, and not moved, if its old place is overwritten or its parent is dropped.
- When values trade places, or one is wrapped where it stands, a generated patch briefly keeps a copy at the end of the document's top level, under a free name such as "_0". If there are over 200 such copies, they're kept in one list there.
- A wide object that's sent whole may briefly have null for each member that's then copied into it.
- A document may be nested 9,998 deep, so that a patch that carries it is within the JSON reader's 10,000. An operation that would go past that fails with `too_deep`, even if a later one would come back.
- A value isn't moved and edited if it would be past that limit before its edits.
- A program can build a deeper value by hand. An operation that takes out its deep part fails with `too_deep` too, since the undo would be refused, and `diff` panics if it needs such an operation.
- The reader refuses JSON of 1 GiB or more, and a patch whose value was built by hand past the limit on nesting. So those can be written, but not read back.
- JSON with a repeated name or half a surrogate pair is refused, since it can't be kept exactly.
- A sealed patch whose fingerprints are the same applies each time, and is never a repeat.
- A seal's two members are read in either order. A sealed patch that's written by hand may have tests.
- An error in reading a sealed patch gives a place in its JSON, so it counts the seal: `[1].op` is in operation 0.
- A history's memory grows with the changes that it remembers, and not by a document for each one, even if a change wraps the document or swaps its parts.
- With member order ignored, several new members go last in the order that the patch brings them, and copies come first. A value that's sent whole has the new document's order, and one that's moved or copied keeps its own.
- With member order ignored, a patch with tests still gives a new member a `position`, and a patch that catches a receiver up may still spend operations on order. Rules 6 and 9 need those.
- With member order ignored, a patch with tests that removes a member to move another value there puts it last.
- With member order ignored, a seal's "after" and a history's current document are those of what the patch gives, whose order may not be my new document's.
