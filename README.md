# pathpatch
A Stet package that generates, applies and reverses patches to JSON values, so that a service can send the changes to a large document without sending the document again.

    import local/pathpatch { Patch, Value }

    fn main() {
      before = Value.parse(`{"title":"A long report that we'd rather not send twice","draft":1}`)
      after = Value.parse(`{"title":"A long report that we'd rather not send twice","draft":2}`)

      message = pathpatch.diff(before, after).json()
      Console.print(message)  // [{"op":"replace","path":"/draft","value":2}]

      applied = pathpatch.apply(before, Patch.parse(message))
      restored = pathpatch.apply(applied.document, applied.undo).document
      Console.print("{applied.document == after} {restored == before}")  // true true
    }

Add it to your program with `stet add DIR local/pathpatch`, where DIR is this folder. demo/main.stet is a longer example, with a move and a failed test.

| Call | What it does |
|-|-|
| `diff(before, after)` | Returns a `Patch`. It moves or copies a subtree that reappears, even with edits, and replaces a subtree whole when that's shorter than the edits inside it. |
| `diff(before, after, with_tests: true)` | The same, but the patch tests each value that it removes, overwrites, moves or copies, and won't add a member over one that exists. It doesn't test the rest, so it may not notice a shifted list, a repeat, or an object in place of a list. To refuse a repeat or the wrong version, send a sealed patch. |
| `diff(before, after, ignore_member_order: true)` | Spends nothing on the order of an object's members, with tests or without. See "Ignoring member order". |
| `apply(document, patch)` | Returns the new `document` and an `undo` patch. |
| `apply_in_place(edit document, patch)` | Changes the document without copying it, and returns the undo patch. |
| `Patch.parse(text)`, `patch.json()` | Read and write a patch. Its `operations` are a list that you can also inspect or build. |
| `Value.parse(text)`, `value.json()` | Read and write a document. `Value.of_tree` and `value.tree()` convert from and to a `json.Tree`, and `value.get(path)` looks inside. |

Applying fails with a `Failure`, which has the operation's `index`, `kind` and `path`, and a `reason`. It prints as `operation 0 (test "/open/0") failed: the document has a different value there`. The path is printed as the patch's JSON writes it, escapes and all, so a failure is always one line. The `path` field has no escapes.

## The format
A patch is written as JSON Patch (RFC 6902). In Stet a path is a list of keys and indexes, such as `["users", "0", "name"]`.

A `Value` keeps the order of members and the spelling of numbers, and patches reproduce both. For that, an add, a move or a copy may have a `"position"`, which says that a member is new and how many come before it. Other JSON Patch libraries should ignore it, and get the same document apart from member order. But then nothing stops a patch with tests from adding a member over one that exists. If your source shuffles members, ignore their order, or the patch will reorder them too.

## Ignoring member order
If your documents come from a hash map or a database that writes members in a different order each time, pass `ignore_member_order: true` to `diff`, `diff_sealed` or `History.new`. It's off unless you ask. A receiver needs no option.

    before = Value.parse(`{"title":"A long report that we'd rather not send twice","draft":1}`)
    after = Value.parse(`{"by":"ann","draft":1,"title":"A long report that we'd rather not send twice"}`)

    patch = pathpatch.diff(before, after, ignore_member_order: true)
    Console.print(patch.json())  // [{"op":"add","path":"/by","value":"ann"}]

- Two objects with the same names and values count as the same, at any depth, so one that reappears shuffled is still moved or copied. The order of a list's items and the spelling of a number still matter.
- The patch gives your new document apart from member order, which `value.equals_in_any_order(other)` can check. Its undo still gives back exactly the old one.
- Documents that differ only in member order give a patch with no operations. In a history, that isn't a change.
- A new member goes last. It only has a `"position"` in a patch with tests, where that keeps it from overwriting a member.

**A fingerprint still depends on member order.** So a seal's "after" is that of the document that the patch gives, which may not be `fingerprint(after)`, and your next sealed patch has to start from that document. A history does this for you, even with a count of 0. `history.document()` is in its receivers' order, so send that, and not your own copy, to one that needs the whole document. Without a history, apply each sealed patch to a copy of your own, and make the next from that.

`patch_from` always leads to exactly `history.document()`. If ignoring order would end in another order, as when a member was removed and later came back last, it puts the members in order too.

## Sealed patches
Messages get lost and repeated. A sealed patch has the fingerprints of the document that it applies to and of the one that it gives, so a receiver notices. A sender that keeps a history can then catch it up with one patch.

    import local/pathpatch { History, SealedPatch, Value }

    fn report(draft: Int) -> Value {
      Value.parse("\{\"title\":\"A long report that we'd rather not send twice\",\"draft\":{draft}\}")
    }

    // The receiver applies a message, or returns its fingerprint to ask for one that fits.
    fn receive(edit document: Value, message: Str) -> Text? {
      patch = SealedPatch.parse(message)
      _ = pathpatch.apply_sealed_in_place(edit document, patch) catch failure {
        match failure {
          :repeat => return none
          :wrong_version(mine) => return mine
          :damaged | :operation(_) => fail failure
        }
      }

      none
    }

    fn main() {
      var history = History.new(report(1), 100)  // The sender's.
      var document = report(1)                   // The receiver's.

      _ = history.record(report(2))  // This message is lost.
      message = history.record(report(3)).json()

      if receive(edit document, message) is some(version) {
        match history.patch_from(version) {
          some(patch) => _ = receive(edit document, patch.json())
          none => document = Value.parse(history.document().json())  // It's too far behind.
        }
      }

      Console.print("{document == report(3)}")  // true
    }

| Call | What it does |
|-|-|
| `diff_sealed(before, after)` | Returns a `SealedPatch`, with the fingerprints `before` and `after`, and the `operations` of `diff(before, after)`. It can ignore member order too. |
| `apply_sealed(document, patch)` | Returns the new `document` and an `undo` patch, which is sealed with the fingerprints swapped. |
| `apply_sealed_in_place(edit document, patch)` | Changes the document without copying it, and returns that undo patch. |
| `SealedPatch.parse(text)`, `patch.json()` | Read and write a list of the seal, `{"before":"…","after":"…"}`, and then the operations. `Patch.parse` refuses it, so nobody skips the check by accident. |
| `History.new(document, count)` | Starts a history that remembers the latest `count` changes, which may be 0. It can ignore member order too. |
| `history.document()`, `history.fingerprint()` | Return the current document and its fingerprint. |
| `history.record(document)` | Makes the document current, and returns the sealed patch from the one before. Recording the current document isn't a change. |
| `history.patch_from(version)` | Returns the sealed patch from the version with that fingerprint to the current one. It knows the current document and the one before each change that it remembers. For any other text it returns none, and you send the whole document. |

Applying fails with a `SealedFailure`, which prints as a sentence, and leaves the document as it was. The first row that fits decides.

| The document's fingerprint | Failure |
|-|-|
| is "before" | `:operation(failure)` if an operation fails, with a `Failure` whose index doesn't count the seal. `:damaged` if the result's fingerprint isn't "after". Otherwise the patch applies. |
| is "after" | `:repeat` |
| is neither | `:wrong_version(fingerprint)`, with the document's own, to send back |

A seal has two limits:
- **It doesn't say who sent the patch.** Anyone who has the document can seal a patch to it, so authenticate your messages some other way.
- **An old patch applies again if the document has come back to its "before".** If that matters, keep a version number in the document, so that it never comes back.

## Fingerprints
`fingerprint(document)` is the SHA-256 of `document.json()`, as 64 lowercase hex digits. To get the same in another language, hash this text, in UTF-8:
- There's no whitespace outside strings, no byte order mark and no final newline.
- Members keep their order.
- A number is spelled as it was read, so `1`, `1.0` and `1e0` all differ. Most JSON readers lose that, so have yours keep each number as text.
- In a name or a string, `"` and `\` are written `\"` and `\\`. U+0008, U+0009, U+000A, U+000C and U+000D are `\b`, `\t`, `\n`, `\f` and `\r`. The other characters below U+0020 are `\u00` and two lowercase hex digits.
- Every other character is written as itself, however it was read, and isn't normalized. That includes `/`, `<`, U+007F, U+2028 and all that's beyond ASCII.

So `{ "n": [1.50, -0, 1E+2], "s": "\u00e9\/\u000a\u001F\"" }` is written `{"n":[1.50,-0,1E+2],"s":"é/\n\u001f\""}`, and its fingerprint is `80f1cecb0ae38468feb8a622e92ea35dc0dbea565323a281127d085f20795808`.

## Values that are moved and edited
When a list or an object leaves one place, and one that's mostly the same arrives at another, the patch moves it and edits it, if that's shorter than what it would otherwise send. Renaming a list of 50,000 numbers and changing one of them takes 94 bytes. With tests, the patch carries the old value and not the new one.

Which values are the same is a guess, made by their parts. A part is an item, or a member's name and value, at any depth. **A new value is matched with the old one that has its rarest parts, and they're mostly the same if what they share is over half the bytes of each.** An item that stays in its own list needs less: any part that no other changed item there has, such as an id.

A wrong guess only makes the patch longer. The rule has these limits:
- A value that's lost half of its bytes, or has doubled, isn't matched, though its long parts may be. Nor does a string that was edited count as shared.
- Values with no rare parts, such as several lists of digits, are matched in order. That goes wrong if they've been shuffled, or some have come or gone. If member order is ignored, members are taken in the order of their names.
- A changed part that happens to be what another value had can mislead it.
- It doesn't look for an edited copy of a value that stays, and may miss a value that's both edited and wrapped where it stands.
- A patch with tests sends the new value too if it replaces the document's top level around it.

## Sizes
Between two 15 MB lists of 200,000 records, 1% of them edited, `diff` took 0.6 s, and applying its 99 KB patch in place took 2 ms. Renaming and editing each of 5,000 lists in a 3 MB document took `diff` 1.6 s, since a patch with such moves is also planned without them. With member order ignored, a shuffled object of 50,000 records takes `diff` 0.5 s.

**Wide objects.** Changing values inside an object's records takes time about in proportion to the document and the patch, in whatever order the patch visits them. Changing each of 200,000 records took `diff` 1 to 2 s, and applying 0.3 s. A small patch searches the object for each operation, at up to 1 ms for 200,000 members. One that keeps searching gets an index, which holds a copy of the object's names until the patch is applied.

**Long lists.** If one run is inserted or removed, or a list loses a run at its front and gains one at its end, the patch takes about one operation for each item in those runs, even if values repeat and a few other items change. Items that change in place are replaced or edited there: flipping 4% of 1,000,000 flags took `diff` 1 s, and applying 0.1 s. The list is still replaced whole if that's smaller.

These limits remain:
- **Many real insertions or removals in one list or object are slow.** Each takes time in proportion to its length, about 1 ms at 200,000 members or 1,000,000 items, and `diff` pays that too. Adding or removing 100,000 of 200,000 members takes about a minute, and shuffling an object of 40,000 takes 15 s. Renaming members, reordering items, and moving the parts of one list or object into a new one all count.
- **Dozens of long runs in one list of repeated values may not all be found.** Then the patch is longer, and may replace the list. Among flags that are flipped too, a hundred scattered insertions can double it.
- **A repeated item may be sent though the receiver has an equal one.** That's when so many change in place that moving them would take over about 0.2 s, and the list has over 250 items for each of the item's bytes. Longer ones are still moved or copied, however long that takes. Changing 4% of 300,000 strings of 80 bytes takes 1.5 MB, where moving them would take 0.5 MB.
- **A wide object that's sent whole, with thousands of members copied into it, arrives with a null for each.** That keeps it quick to apply, but can make the patch a third longer.

**Memory.** `diff` needs far more than the documents' text. With both documents read, expect about 250 bytes for each value in either, counting every number, string, list and object, and nearly twice that if they're unrelated. Two 14 MB lists of 200,000 records took 0.4 GB, and two lists of 1,000,000 flags 0.5 GB. Two unrelated grids of 2,000 by 2,000 numbers, 16 MB each, took up to 3.7 GB, and 20 s to decide on one replace.

Applying a sealed patch writes and hashes the whole document twice, so a small one took 0.1 to 0.3 s on a 6 MB document. A history holds two documents, its oldest and its current one, and the patch for each change that it remembers. `patch_from` replays those on a copy of the oldest, and then calls `diff`, twice if it can't ignore member order after all, so if many receivers ask for one version, keep its answer until the next change.

A patch can't nest a document more than 9,998 deep. To check that, an operation looks through the value that it adds, drops, or moves to another level.

Nothing limits how large a patch can make a document, and each copy can double it. So apply a stranger's patch inside `tasks.isolated`, with limits on memory and CPU time.

## What's proved
These hold for every document and patch, in any call that doesn't panic, as one may if it runs out of memory or stack. What each operation means is defined in core/meaning/.
- A patch that fails leaves the document exactly as it was.
- A patch that succeeds has had all of its operations applied in order, and each of its tests has found a matching value. Two numbers match if they're spelled alike or std's `Number.compare` says they're equal, which the proof takes as given.
- A patch fails only if one of its operations can't be applied, passes the limit on nesting, or is a test that doesn't match. The failure has the index, kind and path of the first such operation.
- The undo patch always applies to the patched document, and gives back exactly the original (proved.stet).
- A document that's within the limit on nesting stays within it, and an operation on it is refused for its depth only if the result would be past the limit. An undo patch never carries a value that's nested more than 9,998 deep.
- A sealed patch applies only to a document with its "before" fingerprint, and gives only one with its "after". Otherwise the document is left exactly as it was, and the failure is the one in the table under "Sealed patches".
- The undo of a sealed patch applies to its result, and gives back exactly the original.
- If a sealed patch's two fingerprints differ, applying it a second time in a row fails as a repeat.
- A history knows the fingerprint of its current document, and of the one before each of its latest `count` changes. It knows no others.
- Recording the document that's already current gives a patch with no operations, and leaves the history as it was. If the history ignores member order, so does recording it in another order.

## What's checked on every call
The generator isn't proved. So `diff`, `diff_sealed` and a history try each patch before they return it, and panic if it's wrong. It's proved that a patch that they do return keeps these rules:
- It applies to the old document, and gives exactly the new one, apart from member order if that's ignored. If it's sealed, its seal fits.
- The patch from `record` turns the previous document into exactly the current one. That's the document that you recorded, apart from member order if that's ignored.
- The patch from `patch_from` turns the version that you named into exactly the current document.
- A patch with tests destroys only values that match its tests, whatever document it's applied to. But a test only sees a value, so if the receiver's list has shifted, the patch may overwrite an equal value in another record.

## What's only tested
- That core/meaning/ says what the RFC does, and that a failure has the right reason. Both are compared with a plain model.
- That a patch, sealed or plain, or a document reads back from its JSON unchanged, including at the limit on nesting, and that a bad seal is refused.
- That a fingerprint is the SHA-256 of the text that's described above. The proofs only use that a document always has the same one. That two documents don't share one is assumed of SHA-256.
- That a sealed patch has the operations of the plain one, and that a history's patch is the one that `diff_sealed` gives.
- That with member order ignored, `diff` spends no operation on it, puts new members last, finds shuffled values, and takes under 5 seconds on 50,000 shuffled records.
- That changes inside a wide object's records, and changes in place in a long list, take about as long as "Sizes" says, and that a run or a window takes about an operation for each item.
- That a failure prints as one line, with a path that reads back as a JSON string.
- That a small sealed patch applies to a 6 MB document in under a second, and that a history doesn't keep a document for each change.
- That `diff` passes its own checks, so that it doesn't panic, and that it finds moves and copies, with edits or without.
- That no subtree's edits are longer than replacing it, in lists as well as objects, and that a move and edits are never longer than sending the value. A patch isn't always the shortest possible.
- That a patch with tests doesn't move or copy a value that its sender didn't expect. That holds only if the receiver has lists and objects where the sender does, since a path can't tell an index from a name.
