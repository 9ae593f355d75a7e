# pathpatch
This Stet package lets a service send the changes to a large JSON document without sending the document again. The sender makes a patch from its old and new versions. The receiver applies it, completely or not at all, and gets a patch that undoes it.

A patch moves or copies a value that reappears, even with edits, and replaces a value whole when that's shorter than the edits inside it. Applying and undoing are proved correct. Generating isn't, so each patch is checked before you get it.

## Which patch to choose
| Choose | When | Call |
|-|-|-|
| A plain patch | You know that the receiver has your old version. It's the shortest kind, but may apply to a wrong version unnoticed. | `diff(before, after)` |
| A patch with tests | The receiver may have changes of its own, which mustn't be lost. The patch tests each value that it removes, overwrites, moves or copies, so it carries those values, and it won't add a member over one that exists. | `diff(before, after, with_tests: true)` |
| A sealed patch | Messages may be lost or repeated. The patch applies only to the exact version that it was made from. | `diff_sealed(before, after)` |

## An example
With this package in a folder named pathpatch, make a program beside it:

    stet new example tool empty
    cd example
    stet add ../pathpatch local/pathpatch

Put this in src/main.stet:

    import local/pathpatch { Patch, Value }

    fn main() {
      before = Value.parse(`{"title":"A long report that we'd rather not send twice","draft":1}`)
      after = Value.parse(`{"title":"A long report that we'd rather not send twice","draft":2}`)

      message = pathpatch.diff(before, after).json()
      Console.print(message)

      applied = pathpatch.apply(before, Patch.parse(message))
      restored = pathpatch.apply(applied.document, applied.undo).document
      Console.print("patched: {applied.document == after}, undone: {restored == before}")
    }

Then `stet run` prints:

    [{"op":"replace","path":"/draft","value":2}]
    patched: true, undone: true

For a longer one, run `stet run demo/main.stet` in this package's folder. It shows a move, an undo, a sealed patch that's refused as a repeat, and a failed test.

## Applying a patch
| Call | What it does |
|-|-|
| `apply(document, patch)` | Returns the new `document` and an `undo` patch. |
| `apply_in_place(edit document, patch)` | Changes the document without copying it, and returns the undo patch. |
| `Patch.parse(text)`, `patch.json()` | Read and write a patch. You can also inspect or build its list of `operations`. |
| `Value.parse(text)`, `value.json()` | Read and write a document. `Value.of_tree` and `value.tree()` convert from and to a `json.Tree`, and `value.get(path)` looks inside. |

Applying fails with a `Failure`, which has the operation's `index`, `kind` and `path`, and a `reason`. It prints on one line, as in `operation 1 (test "/open/0") failed: the document has a different value there`. The printed path has JSON's escapes, and the `path` field has none.

## Sealed patches
A `SealedPatch` has the `operations` of the plain patch, and the fingerprints of the document `before` and `after` them. Apply it with `apply_sealed` or `apply_sealed_in_place`, whose undo patch is sealed with the fingerprints swapped. If it's refused, the document stays as it was, and you get a `SealedFailure`, which prints as a sentence. The first row that fits decides.

| The document's fingerprint | Failure |
|-|-|
| is "before" | `:operation(failure)` if an operation fails, with a `Failure` whose index doesn't count the seal. `:damaged` if the result's fingerprint isn't "after". Otherwise the patch applies. |
| is "after" | `:repeat` |
| is neither | `:wrong_version(fingerprint)`, with the document's own, to send back |

A sender that keeps a history can catch a receiver up with one patch. `History.new(document, count)` remembers the latest `count` changes, which may be 0. `history.record(document)` makes a document current, and returns the sealed patch from the one before. When a receiver reports `:wrong_version(version)`, send it `history.patch_from(version)`. If that's none, the history doesn't know the version, so send `history.document()` whole. `history.fingerprint()` is the current version.

## Ignoring member order
A patch reproduces the order of an object's members. If your source writes them in a different order each time, pass `ignore_member_order: true` to `diff`, `diff_sealed` or `History.new`. A receiver needs no option.

Objects with the same names and values then count as the same, at any depth, and a new member goes last. The order of a list's items and the spelling of a number still matter. The patch gives your new document apart from member order, which `value.equals_in_any_order(other)` can check, and its undo still gives back exactly the old one.

**A fingerprint still depends on member order.** So a seal's "after" is that of the document that the patch gives, which may not be your own, and your next sealed patch has to start from that document. A history does this for you, even with a count of 0. Send `history.document()`, and not your own copy, to a receiver that needs the whole document. Without a history, apply each sealed patch to a copy of your own, and make the next from that.

## The format
A patch is written as JSON Patch (RFC 6902). In Stet a path is a list of keys and indexes, such as `["users", "0", "name"]`.

A `Value` keeps the order of members and the spelling of numbers. `==` compares both, and patches reproduce both, which is what "exactly" means here. For that, an add, a move or a copy may have a `"position"`, which says that a member is new and how many come before it. If member order is ignored, only a patch with tests has positions. Other JSON Patch libraries should ignore them, and get the same document apart from member order.

A sealed patch is a list of the seal, `{"before":"…","after":"…"}`, and then the operations. `patch.json()` writes it, and `SealedPatch.parse` reads it. `Patch.parse` refuses it, so nobody skips the check by accident.

### Fingerprints
`fingerprint(document)` is the SHA-256 of `document.json()`, as 64 lowercase hex digits. To get the same in another language, hash this text, in UTF-8:
- There's no whitespace outside strings, no byte order mark and no final newline.
- Members keep their order.
- A number is spelled as it was read, so `1`, `1.0` and `1e0` all differ. Most JSON readers lose that, so have yours keep each number as text.
- In a name or a string, `"` and `\` are written `\"` and `\\`. U+0008, U+0009, U+000A, U+000C and U+000D are `\b`, `\t`, `\n`, `\f` and `\r`. The other characters below U+0020 are `\u00` and two lowercase hex digits.
- Every other character is written as itself, however it was read, and isn't normalized. That includes `/`, `<`, U+007F, U+2028 and all that's beyond ASCII.

So `{ "n": [1.50, -0, 1E+2], "s": "\u00e9\/\u000a\u001F\"" }` is written `{"n":[1.50,-0,1E+2],"s":"é/\n\u001f\""}`, and its fingerprint is `80f1cecb0ae38468feb8a622e92ea35dc0dbea565323a281127d085f20795808`.

## Limits
### What's refused
- A document may be nested 9,998 deep. An operation that would go past that fails with `too_deep`, even if a later one would come back.
- JSON with a repeated name or half a surrogate pair is refused, since it can't be kept exactly. So is JSON of 1 GiB or more.

### What a patch doesn't guard against
- Tests check only the values that a patch touches, so they may not notice a shifted list, a repeat, or an object in place of a list. If another library ignores positions, nothing stops the patch from adding a member over one that exists.
- A seal doesn't say who sent the patch. Anyone who has the document can seal one, so authenticate your messages some other way.
- An old sealed patch applies again if the document has come back to its "before". If that matters, keep a version number in the document.
- Nothing limits how large a patch can make a document, and each copy can double it. So apply a stranger's patch inside `tasks.isolated`, with limits on memory and CPU time.

### Where a patch may be longer
A patch isn't always the shortest possible. In two cases it's longer on purpose, since the shorter one would be slow to apply:
- **Repeated items that change in place in a long list are sent,** though the receiver has equal ones. That's when moving them would take over about 0.2 s, and the list has over 250 items for each of an item's bytes. It can triple the patch: changing 4% of 300,000 strings of 80 bytes takes 1.5 MB in place of 0.5 MB.
- **A wide object that's sent whole, with thousands of members copied into it, arrives with a null for each.** That can make the patch a third longer.

In a long list, a run that's inserted or removed, or a sliding window, takes about one operation for each item that comes or goes. But dozens of long runs among repeated values may not all be found, and then the list may be replaced. Among flags that are flipped too, a hundred scattered insertions can double the patch.

Which list or object was moved and edited is a guess, made by its parts, which are its items and members at any depth. A new value is matched with the old one that has its rarest parts, if they share over half the bytes of each. An item that stays in its own list only needs a part that no other changed item there has, such as an id. A wrong guess only makes the patch longer:
- A value that has lost half of its bytes, or has doubled, isn't matched, though its long parts may be. An edited string doesn't count as shared.
- Values with no rare parts, such as lists of digits, are matched in order, or by the order of their names if member order is ignored. That goes wrong if they've been shuffled, or some have come or gone.
- A changed part that happens to be what another value had can mislead it.
- It doesn't look for an edited copy of a value that stays, and may miss a value that's both edited and wrapped where it stands.
- A patch with tests carries a moved value's old version, and its new one too if it replaces the document's top level around it.

If a history ignores member order, `patch_from` may still spend operations on it, as when a member was removed and later came back last. It has to end with exactly `history.document()`.

### Time
Changing values where they stand takes time about in proportion to the document and the patch, in whatever order the patch visits them. For a 15 MB document, expect `diff` to take a second or two. It takes longer if values are moved and edited, since the patch is then also planned without those moves.
- **Many insertions or removals in one list or object are slow.** Each takes time in proportion to its length, about 1 ms at 200,000 members or 1,000,000 items, and `diff` pays that too. Adding or removing 100,000 of 200,000 members takes about a minute, and shuffling an object of 40,000 takes 15 s. Renaming members, reordering items, and moving the parts of one list or object into a new one all count. So do repeated items that are too long to be sent, however long moving them takes.
- A small patch searches an object for each operation, at up to 1 ms for 200,000 members. To check the limit on nesting, an operation also looks through the value that it adds, drops, or moves to another level.
- Applying a sealed patch writes and hashes the whole document twice, which takes 0.1 to 0.3 s for 6 MB.
- `patch_from` replays the history's patches and then calls `diff`, twice if it can't ignore member order after all. If many receivers ask for one version, keep its answer until the next change.

### Memory
- **`diff` needs far more than the documents' text.** Expect about 250 bytes for each number, string, list and object in either, and nearly twice that if they're unrelated. Two 14 MB lists of records took 0.4 GB. Two unrelated grids of 2,000 by 2,000 numbers, 16 MB each, took up to 3.7 GB and 20 s.
- A patch that keeps searching a wide object holds a copy of its names until the patch is applied.
- A history holds two documents, its oldest and its current one, and the patch for each change that it remembers.

## What's proved
These hold for every document and patch, in any call that doesn't panic, as one may if it runs out of memory or stack.
- A patch applies all of its operations in order, or fails and leaves the document exactly as it was. It fails only if an operation can't be applied, passes the limit on nesting, or is a test that doesn't match, and the failure names the first such one. The proof takes std's `Number.compare` as given.
- The undo patch, plain or sealed, always applies to the patched document, and gives back exactly the original.
- A document that's within the limit on nesting stays within it, and an operation on it is refused for its depth only if the result would be past the limit. No undo patch carries a value past the limit.
- A sealed patch applies only to a document with its "before" fingerprint, and gives only one with its "after". Otherwise the document is left as it was, and the failure is the one in the table above. If its fingerprints differ, applying it twice in a row fails as a repeat.
- A history knows just its current document, and the one before each of its latest `count` changes. Recording the current document, even in an order that's ignored, changes nothing and gives no operations.

## What's checked on every call
The generator isn't proved. So `diff`, `diff_sealed` and a history try each patch first, and panic if it's wrong. It's proved that a patch that they do return keeps these rules:
- It turns the old document into exactly the new one, apart from member order if that's ignored, and any seal fits. One from `record` or `patch_from` gives exactly the history's current document.
- A patch with tests destroys only values that match its tests, whatever document it's applied to. But if the receiver's list has shifted, that may be an equal value in another record.

## What's only tested
- `diff` passes its own checks, finds moves and copies, and never sends edits, or a move and edits, that are longer than the value. It spends nothing on an order that's ignored.
- The proofs' definitions say what the RFC does, and a failure has the right reason. Both are compared with a plain model.
- Patches and documents read back from their JSON unchanged, a bad seal is refused, and a failure prints as one line whose path reads back.
- A fingerprint is the SHA-256 of the text that's described above. That two documents don't share one is assumed.
- A sealed patch has the operations of the plain one, and a history's patch is the one that `diff_sealed` gives.
- A patch with tests doesn't move or copy a value that its sender didn't expect, so long as the receiver has lists and objects where the sender does.
- Wide objects, long lists and seals keep to limits on time and on a patch's size, and a history doesn't keep a document for each change. The figures under "Limits" were measured by hand.

## The folders
| Where | What's there |
|-|-|
| pathpatch.stet, history.stet | These have the calls that you import, and proved.stet has the laws that span several calls. |
| core/ | This reads, writes, applies and undoes patches. core/meaning/ defines what the proofs hold it to. |
| generate/ | This makes patches. Start at generating.stet. costs.stet has the sizes that it weighs, and shifts.stet says when it gives up size for speed. |
| tests/ | These test the whole package as a caller sees it. A module's own tests are in the .tests file beside it. `stet test` runs both. |
| test/ | These scripts build large documents, and check time, size and memory. `stet test --scripts` runs them too, in a few minutes. |
| demo/ | This is the demo. |

`stet prove` checks the proofs. NOTES.md has the rules that must always hold, and the finer ones that this page leaves out.
