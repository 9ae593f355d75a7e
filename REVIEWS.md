# Reviews

## 2027-01-07, at 07f37ca
Tried, through a caller built with `stet build`:
- About 1.7 million diffs of random pairs, plain and with tests, with member order ignored and not. Another applier checked over a million of them. The rest were checked for the size rule in objects, and those with tests against receivers that differ in one value.
- 23,000 random histories, against a list of whole documents.
- Odd pointers, numbers, escapes, repeated names and seals.
- Large documents with a known short patch: wrapped, renamed, swapped, shifted, and edited in every record.

No patch gave a wrong document, no undo failed, and nothing panicked. The three bugs are in time and size. Times for applying include `Patch.parse`.

### Bugs
**1. Setting one field to the same value in each record of a wide object takes minutes, for the sender and for each receiver.**
- Input: the old document is an object with 200,000 members, "k0" to "k199999". Member i is `{"id":i,"name":"Product number i in the catalog","stock":5,"updated":"2027-01-06T08:00:00Z"}`. In the new one, every "updated" is `"2027-01-07T08:00:00Z"`. No options.
- Right: a second or two. No member is added, removed or reordered, so the warning about many insertions and removals doesn't cover it. If each record gets a different time, `diff` takes 1.3 s and applying 0.3 s. The same records in a list take 1.5 s and 0.3 s.
- Seen: **`diff` took 102 s, and applying its patch 83 s.** `diff` takes 1.9 s at 25,000 members, 8.7 s at 50,000 and 36 s at 100,000. With member order ignored and the members shuffled, 50,000 take 6.2 s.

**2. Swapping two fields inside each record of a wide object takes minutes.**
- Input: an object with members "k0", "k1" and so on. Member i is `{"a":X,"b":Y}`, where X is a string of 150 x's and then i, and Y is the same with y's. In the new document it's `{"a":Y,"b":X}`. No options.
- Right: a few seconds. Again no member comes or goes, and 50,000 such records in a list take 2.2 s to diff and 2.2 s to apply. NOTES.md lets many insertions be slow, but the only ones here are the patch's own spare copies.
- Seen: **at 50,000 members, `diff` took 34 s and applying 40 s.** At 100,000, generating, applying and undoing hadn't finished after 8 minutes.

**3. Adding one run of numbers to a long list can send the whole document again.**
- Input: start with x = 1. To draw a number, set x to x * 48271 % 2147483647, and take x % 1000, which gives 271, 794, 886 and so on. The old document is a list of the first n. The new one has the next 2,000 inserted together at index n / 2, and no other change.
- Right: 2,000 adds, about 82 KB. I wrote that patch by hand, and it applies. A patch needn't be the shortest, but SPEC.md's purpose is not to send the document again, and NOTES.md says that a list has to take a few thousand insertions.
- Seen: **with n = 100,000, the patch replaces the whole document, in 396,694 bytes.** With n = 1,000,000 it's 1,102,130 bytes, `diff` takes 28 s, and applying takes 24 s, where the 2,000 adds take under 3 s.
- A sliding window of readings does the same. Dropping the first 1,000 of 1,000,000 and appending the next 1,000 sends all 3.9 MB, where 70 KB would do. With 500 in place of 1,000, it sends 31 KB.

### For the owner to decide
README.md or NOTES.md names each of these gaps. I tried them, and they could hurt a user.
- **A patch with tests can change the wrong record.** One that sets bob's balance from 5 to 0 in `[ann, bob]` only tests `/1/balance`. On `[eve, ann, bob]`, where ann has 5 too, it succeeds and zeroes ann's. One that appends an item appends it again if it's repeated.
- **Wrapping an object and editing it at once is slow and long.** From an object M of 50,000 records to `{"data":M}` with one field changed, the patch is 2.6 MB, and takes 20 s to generate and 18 s to apply. The same change to a list takes 246 bytes and under a second.
- **Renaming every member is slow,** with member order ignored too: 50,000 shuffled ones take 26 s to generate and 24 s to apply.
- **A history that ignores member order can still pay for a shuffle.** Record `{"m":M}`, `{"m":{}}`, and then M again, shuffled. `patch_from` the first takes 23 s, and sends 3.4 MB to a receiver that has the same data.
- **With member order ignored, sealed patches made from the sender's own documents don't chain.** After one shuffled version, the receiver refuses the next patch as `:wrong_version`.
- **An old sealed patch applies again** once the document has come back to its "before".
- **A stranger's patch can fill memory.** 22 copies, in 793 bytes, turn `[0]` into 16 MB, and each further one doubles it.

A few random patches had a move of a list's item to its own index, which only wastes about 40 bytes.

## 2027-01-07, a second review, at 67f0dca
The code is the same as above, so those three bugs are still open. Tried, through a caller built with `stet build`:
- 31,500 random pairs with long strings that are moved, copied, wrapped and unwrapped. No patch without tests sent one of them again.
- 15,000 patches with member order ignored, plain and with tests, on a receiver whose members are in another order than the sender's. Each gave the right document.
- 60,000 pairs against the package as it was before that option. The patches are the same, and take the same time.
- Objects at the limit on nesting, through histories, seals and `json.Tree`, in `tasks.isolated` too. Its memory limit does stop a patch that keeps doubling the document.
- Malformed operations, huge indexes and exponents, and text that looks like half a surrogate pair.
- Flags, grids, seat maps, chains and trees, and lists that are split, merged or paged.

No patch gave a wrong document, no undo failed, and nothing panicked. Both bugs are in time. Times for applying include `Patch.parse`.

### Bugs
**1. With member order ignored, a patch that only replaces values takes a receiver minutes.** This is the use that the option was made for: the sender's order changes each time, and the receiver keeps the order that it first got.
- Input: an object of 400,000 records. Record i is `{"id":i,"name":"Product number i in the catalog","stock":5}`, and its name is the MD5 of i's digits, in hex. The receiver has them in order of i. The sender's old document has them shuffled, which costs an empty patch. Its new one has them shuffled again, with every stock 4. Apply `diff(old, new, ignore_member_order: true)` to the receiver's document.
- Right: under a second. The patch is 400,000 replaces, and applies to the sender's own old document in 0.15 s. TICKET.md says that a receiver "applies these patches as it does any other", and README.md only warns of insertions and removals.
- Seen: **applying took 107 s,** though the result is right. It takes 1.5 s at 50,000 records, and 25 s at 200,000. `diff` takes 4 s at 400,000, so the sender doesn't notice.

**2. Flipping a few percent of a long list of flags takes about a minute each to generate, apply and undo.**
- Input: start with x = 1. To draw, set x to x * 48271 % 2147483647. The old document is a list of 1,000,000 flags, each `true` if its draw is odd. Then draw once more for each flag, and flip it if x % 25 is 0. That flips 40,259, starting with items 22, 23, 32 and 65. No options.
- Right: a second or so. No item comes or goes, so the warning about many insertions and removals doesn't cover it. I wrote the 40,259 replaces by hand, and they take 1.91 MB and apply in 16 ms. If the same items are set to `null`, `diff` takes 0.75 s.
- Seen: **`diff` took 57 s, applying 51 s, and undoing 58 s.** The patch has 37,521 moves, and takes 1.83 MB.
- Flipping 1% (x % 100) takes 14 s to diff and 15 s to apply, and that patch is longer than the replaces too. Lists of 0 and 1 do the same. So do records that repeat: changing the status of 50,000 of 500,000 seats takes 18 s and 15 s.

### For the owner to decide
README.md names each of these gaps. I tried them, and each sends a large value again.
- **Dropping a row from a grid whose rows were edited.** In 500 rows of 500 random bits, flipping one in each row takes 22 KB. Dropping the first row as well takes 499 KB, of a 500 KB document.
- **Keeping an edited copy.** Adding a copy of a list of 50,000 numbers, with one of them changed, takes 289 KB.
- **Wrapping the document, with tests.** From that list to `{"data":…}` takes 578 KB, twice the document. Without tests it's 194 bytes.

No page says how much memory `diff` needs. Between two unrelated grids of 2,000 by 2,000 numbers, 14 MB each, the caller used 3.5 GB, and `diff` took 48 s to decide on one replace. The same numbers in one flat list take 7 s.
