// Generates a patch in up to four ways, and keeps the shortest.
//
// If the first plan sends values that are like ones that it drops, the patch is planned again with
// those relocated: moved or copied, and then edited. If the document is wrapped or its top level is
// replaced, both are tried again on a detour through a copy of the document.

import ../core/patch { Patch }
import ../core/value { Value }
import ./costs { empty_fetch_cost, savings_by_copying }
import ./outline { Outline }
import ./plan { Lessons }
import ./relocating
import ./rounds { Rounds }

pub fn generate(
  before: Value,
  after: Value,
  with_tests: Bool,
  ignore_member_order: Bool = false,
) -> Patch {
  outline = Outline.new(before, after, ignore_member_order)
  direct = shortest(outline, with_tests)

  // A detour ends by overwriting the whole document, and a test of that would carry both versions.
  if with_tests or not could_reuse_more(outline, direct) { return direct.patch }
  indirect = detour(before, after, ignore_member_order) else return direct.patch
  shorter(direct.patch, indirect)
}

fn shorter(take usual: Patch, take other: Patch) -> Patch {
  if other.json().size < usual.json().size { other } else { usual }
}

// A plan never copies the whole old document, nor any part of it once the top level is replaced.
// Returns true if this patch may be longer for that.
fn could_reuse_more(outline: Outline, direct: Shortest) -> Bool {
  whole = outline.nodes[0]
  if whole.size <= 2 * empty_fetch_cost { return false }
  if outline.nodes[outline.new_root + 1..].any(node => node.shape == whole.shape) { return true }
  if direct.patch.operations is not [:replace([], _), ..] | [:copy(_, [], _), _, ..] {
    return false
  }

  direct.has_tried_relocations or savings_by_copying(outline, margin: 0).any(saving => saving > 0)
}

// Returns a patch that copies the document into itself, patches the copy as it would any other
// part, and then moves it to the top. Returns none if the document has no place for a copy.
//
// The old top level stays around the copy until the end. Nothing reads it, so it's left out of the
// plan, and it doesn't matter if a copy overwrites one of its members.
fn detour(before: Value, after: Value, ignore_member_order: Bool) -> Patch? {
  if before is not :list(_) | :object(_) { return none }
  if not (value.can_be_wrapped(before) and value.can_be_wrapped(after)) { return none }
  step: Text = if before is :list(_) { "0" } else { "_0" }
  (old_top, new_top) = (wrapped(before, step, like: before), wrapped(after, step, like: before))

  var patch = shortest(Outline.new(old_top, new_top, ignore_member_order), with_tests: false).patch
  patch.operations.insert(0, :copy([], [step], none))
  patch.operations.push(:move([step], [], none))
  patch
}

fn wrapped(take only: Value, step: Str, like: Value) -> Value {
  if like is :list(_) { return :list([only]) }
  Value.of_members([step], [only]) else panic("one name isn't repeated")
}

// `has_tried_relocations` is true if some new values are like old ones that leave, whether or not
// the patch relocates them.
data Shortest { patch: Patch, has_tried_relocations: Bool }

// Each relocation is measured, but they also affect each other and the rest, so the patch without
// them is kept unless it's longer.
fn shortest(outline: Outline, with_tests: Bool) -> Shortest {
  var rounds = Rounds.new(outline, Lessons {}, with_tests)
  first = rounds.try_plan()
  proposed = relocating.propose(outline, first, rounds.lessons)
  plain = rounds.conclude(first) else rounds.settle()
  lessons = proposed else return Shortest { patch: plain, has_tried_relocations: false }

  rounds = Rounds.new(outline, lessons, with_tests)
  Shortest { patch: shorter(plain, rounds.settle()), has_tried_relocations: true }
}
