# Reviews

## 2027-01-07, at 07f37ca
Tried, through a caller built with `stet build`:
- About 1.7 million diffs of random pairs, plain and with tests, with member order ignored and not. Another applier checked over a million of them. The rest were checked for the size rule in objects, and those with tests against receivers that differ in one value.
- 23,000 random histories, against a list of whole documents.
- Odd pointers, numbers, escapes, repeated names and seals.
- Large documents with a known short patch: wrapped, renamed, swapped, shifted, and edited in every record.

No patch gave a wrong document, no undo failed, and nothing panicked. The three bugs are in time and size. Times for applying include `Patch.parse`.

### Bugs
**1. Setting one field to the same value in each record of a wide object takes minutes, for the sender and for each receiver.**
- Input: the old document is an object with 200,000 members, "k0" to "k199999". Member i is `{"id":i,"name":"Product number i in the catalog","stock":5,"updated":"2027-01-06T08:00:00Z"}`. In the new one, every "updated" is `"2027-01-07T08:00:00Z"`. No options.
- Right: a second or two. No member is added, removed or reordered, so the warning about many insertions and removals doesn't cover it. If each record gets a different time, `diff` takes 1.3 s and applying 0.3 s. The same records in a list take 1.5 s and 0.3 s.
- Seen: **`diff` took 102 s, and applying its patch 83 s.** `diff` takes 1.9 s at 25,000 members, 8.7 s at 50,000 and 36 s at 100,000. With member order ignored and the members shuffled, 50,000 take 6.2 s.

**2. Swapping two fields inside each record of a wide object takes minutes.**
- Input: an object with members "k0", "k1" and so on. Member i is `{"a":X,"b":Y}`, where X is a string of 150 x's and then i, and Y is the same with y's. In the new document it's `{"a":Y,"b":X}`. No options.
- Right: a few seconds. Again no member comes or goes, and 50,000 such records in a list take 2.2 s to diff and 2.2 s to apply. NOTES.md lets many insertions be slow, but the only ones here are the patch's own spare copies.
- Seen: **at 50,000 members, `diff` took 34 s and applying 40 s.** At 100,000, generating, applying and undoing hadn't finished after 8 minutes.

**3. Adding one run of numbers to a long list can send the whole document again.**
- Input: start with x = 1. To draw a number, set x to x * 48271 % 2147483647, and take x % 1000, which gives 271, 794, 886 and so on. The old document is a list of the first n. The new one has the next 2,000 inserted together at index n / 2, and no other change.
- Right: 2,000 adds, about 82 KB. I wrote that patch by hand, and it applies. A patch needn't be the shortest, but SPEC.md's purpose is not to send the document again, and NOTES.md says that a list has to take a few thousand insertions.
- Seen: **with n = 100,000, the patch replaces the whole document, in 396,694 bytes.** With n = 1,000,000 it's 1,102,130 bytes, `diff` takes 28 s, and applying takes 24 s, where the 2,000 adds take under 3 s.
- A sliding window of readings does the same. Dropping the first 1,000 of 1,000,000 and appending the next 1,000 sends all 3.9 MB, where 70 KB would do. With 500 in place of 1,000, it sends 31 KB.

### For the owner to decide
README.md or NOTES.md names each of these gaps. I tried them, and they could hurt a user.
- **A patch with tests can change the wrong record.** One that sets bob's balance from 5 to 0 in `[ann, bob]` only tests `/1/balance`. On `[eve, ann, bob]`, where ann has 5 too, it succeeds and zeroes ann's. One that appends an item appends it again if it's repeated.
- **Wrapping an object and editing it at once is slow and long.** From an object M of 50,000 records to `{"data":M}` with one field changed, the patch is 2.6 MB, and takes 20 s to generate and 18 s to apply. The same change to a list takes 246 bytes and under a second.
- **Renaming every member is slow,** with member order ignored too: 50,000 shuffled ones take 26 s to generate and 24 s to apply.
- **A history that ignores member order can still pay for a shuffle.** Record `{"m":M}`, `{"m":{}}`, and then M again, shuffled. `patch_from` the first takes 23 s, and sends 3.4 MB to a receiver that has the same data.
- **With member order ignored, sealed patches made from the sender's own documents don't chain.** After one shuffled version, the receiver refuses the next patch as `:wrong_version`.
- **An old sealed patch applies again** once the document has come back to its "before".
- **A stranger's patch can fill memory.** 22 copies, in 793 bytes, turn `[0]` into 16 MB, and each further one doubles it.

A few random patches had a move of a list's item to its own index, which only wastes about 40 bytes.
