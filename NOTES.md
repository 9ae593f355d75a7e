# Notes

## Rules that must always hold
These hold for sealed patches as well as plain ones.
1. The patch that I generate turns my old document into exactly my new one. If I ask to ignore member order, it does so apart from that order.
2. A patch applies completely, or leaves my document as it was.
3. When a patch fails, I'm told which operation failed, or else what its seal found.
4. The undo patch gives me back exactly the document that I had.
5. I never send edits to a subtree, or a move and edits, when sending it whole would be smaller, tests included.
6. A patch with tests never destroys a value that its sender didn't expect to be there.
7. A patch means the same after it's been written as JSON and read back.
8. A sealed patch applies only to a document with its "before" fingerprint, and gives only one with its "after".
9. A receiver at any version that the history knows reaches exactly the current document with one patch.
10. If I only change values inside a wide object's records, then generating, applying and undoing take time about in proportion to the sizes of the document and the patch, whatever order my receiver's members are in.
11. A printed failure has no character below U+0020, whatever the patch says, and its path reads back exactly as a JSON string.

## Other rules that a user would notice
- One list or object has to take a few thousand insertions and removals in a patch. More may be slow.
- A list with over 500 items removed and added may be patched with replaces in place of moves, if that takes fewer operations or much less time.
- Sizes are bytes of a patch's JSON, with no whitespace. In a tie with sending a value whole, edits are kept, but a move to a new name or parent with edits isn't.
- A test operation compares as the RFC says, with members in any order and numbers by value. A number whose exponent has over 15 digits matches only its own spelling.
- In a patch with tests, an insertion into a list has no test, but has `"position":0`, so that it can't overwrite a member if the receiver has an object there.
- A value is tested right before it's removed or overwritten. One that's moved and edited is tested whole before the move, and what's moved inside it isn't tested again. A member that only changes position isn't tested.
- A patch with tests removes a member before it moves another value there, except that in an object of over 200 members it only tests it, if taking the value out can't disturb that member. With member order ignored, one that it removes comes back last.
- A patch with tests doesn't copy from a value that it leaves in place, since testing that value is as long as sending it.
- A `position` past the end of its object fails. In a list, or for the whole document, it's ignored.
- Moving a member to its own path with no `position` makes it the last member.
- The whole document can't be removed.
- If the document is wrapped, or its top level is replaced, a generated patch may copy it into itself (`"from":""`), patch the copy, and move that to the top. The receiver briefly holds it up to three times, and so does the undo patch. A patch with tests doesn't do this, nor does one for a document at the limit on nesting, so those may send its parts again.
- A value that leaves and is edited is copied, and not moved, if its old place is overwritten or its parent is dropped.
- When values trade places, or one is wrapped where it stands, a generated patch briefly keeps a copy at the end of the document's top level, under a free name such as "_0". If there are over 200 such copies, they're kept in one list there.
- A value isn't moved and edited if it would be past the limit on nesting before its edits.
- A program can build a value past that limit by hand. An operation that takes out its deep part fails with `too_deep`, since the undo would be refused, and `diff` panics if it needs such an operation. A patch that carries one can be written, but not read back.
- A seal's two members are read in either order. A sealed patch that's written by hand may have tests.
- An error in reading a sealed patch gives a place in its JSON, so it counts the seal: `[1].op` is in operation 0.
- With member order ignored, several new members go last in the order that the patch brings them, and copies come first. A value that's sent whole has the new document's order, and one that's moved or copied keeps its own.
