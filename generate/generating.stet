// Generates a patch by planning it, measuring it, and planning again without the choices that
// turned out longer than sending the value whole. If the first plan sends values that are like ones
// that it drops, that's done over with those relocated: moved or copied, and then edited.

import ../core/patch { Patch }
import ../core/value { Value }
import ./costs { empty_fetch_cost, remove_cost, replace_cost, savings_by_copying }
import ./learning
import ./outline { Outline }
import ./plan { Lessons, Plan }
import ./relocating
import ./script

// Most documents settle in two or three rounds. But replacing one subtree can spoil a move into the
// next, and so on down a chain, with a round for each. So after this many, a move or a copy has to
// pay by a margin, which doubles with each round. Spoiling one costs about an operation or two, so
// the chain ends when the margin covers that, and longer values are still fetched.
const free_rounds = 6
const first_margin = 16

pub fn generate(
  before: Value,
  after: Value,
  with_tests: Bool,
  ignore_member_order: Bool = false,
) -> Patch {
  outline = Outline.new(before, after, ignore_member_order)
  (direct, has_likenesses) = shortest(outline, with_tests)

  // A detour ends by overwriting the whole document, and a test of that would carry both versions.
  if with_tests or not could_reuse_more(outline, direct, has_likenesses) { return direct }
  indirect = detour(before, after, ignore_member_order) else return direct
  shorter(direct, indirect)
}

fn shorter(take usual: Patch, take other: Patch) -> Patch {
  if other.json().size < usual.json().size { other } else { usual }
}

// A plan never copies the whole old document, nor any part of it once the top level is replaced.
// Returns true if this patch may be longer for that.
fn could_reuse_more(outline: Outline, direct: Patch, has_likenesses: Bool) -> Bool {
  whole = outline.nodes[0]
  if whole.size <= 2 * empty_fetch_cost { return false }
  if outline.nodes[outline.new_root + 1..].any(node => node.shape == whole.shape) { return true }
  direct.operations is [:replace([], _), ..] | [:copy(_, [], _), _, ..]
    and (has_likenesses or savings_by_copying(outline, margin: 0).any(saving => saving > 0))
}

// Returns a patch that copies the document into itself, patches the copy as it would any other
// part, and then moves it to the top. Returns none if the document has no place for a copy.
//
// The old top level stays around the copy until the end. Nothing reads it, so it's left out of the
// plan, and it doesn't matter if a copy overwrites one of its members.
fn detour(before: Value, after: Value, ignore_member_order: Bool) -> Patch? {
  if before is not :list(_) | :object(_) { return none }
  if not (value.can_be_wrapped(before) and value.can_be_wrapped(after)) { return none }
  step: Text = if before is :list(_) { "0" } else { "_0" }
  (old_top, new_top) = (wrapped(before, step, like: before), wrapped(after, step, like: before))

  var patch = shortest(Outline.new(old_top, new_top, ignore_member_order), with_tests: false).0
  patch.operations.insert(0, :copy([], [step], none))
  patch.operations.push(:move([step], [], none))
  patch
}

fn wrapped(take only: Value, step: Str, like: Value) -> Value {
  if like is :list(_) { return :list([only]) }
  Value.of_members([step], [only]) else panic("one name isn't repeated")
}

// Returns the patch, and whether any relocations were tried. Each of those is measured, but they
// also affect each other and the rest, so the patch without them is kept unless it's longer.
fn shortest(outline: Outline, with_tests: Bool) -> (Patch, Bool) {
  (plain, proposed) = settle(outline, Lessons {}, with_tests)
  lessons = proposed else return (plain, false)
  (shorter(plain, settle(outline, lessons, with_tests).0), true)
}

// Returns the patch that these lessons lead to. If they have no relocations, it may also return
// lessons that do.
fn settle(outline: Outline, take lessons: Lessons, with_tests: Bool) -> (Patch, Lessons?) {
  room = replace_cost(outline, 0, outline.new_root, with_tests)
  is_plain = lessons.relocations.is_empty()
  var savings = savings_by_copying(outline, margin: 0), round = 0, proposed: Lessons? = none
  loop {
    round += 1
    draft = Plan.new(outline, lessons, with_tests)
    written = script.write(outline, draft, room)
    findings = learning.learn(edit lessons, outline, savings, draft, written, written.costs)
    if is_plain and round == 1 {
      proposed = relocating.propose(outline, draft, written, lessons, findings.costs)
    }

    if not findings.has_learned {
      if written.room < 0 {
        panic("an accepted plan is no longer than replacing the document")
      }

      return (Patch { operations: written.operations }, proposed)
    }

    // What a new margin will upset is ruled out now. If the next round had to find that, it would
    // look like more of the chain, and the margin would grow until nothing was fetched.
    if round >= free_rounds {
      lessons.margin = max(first_margin, 2 * lessons.margin)
      savings = savings_by_copying(outline, lessons.margin)
      costs = costs_if_spoiled(outline, draft, written.costs, lessons.margin)
      _ = learning.learn(edit lessons, outline, savings, draft, written, costs)

      // Dropping a relocation lets those inside it be tried, which could take a round for each
      // level.
      in_use = Set.of(draft.slots.filter_map(slot => slot.original.map(_ => slot.new_id())))
      lessons.relocations.retain((id, _) => in_use.has(id))
    }
  }
}

// Adds the margin to each move and copy, and a removal for each value that's now moved away.
fn costs_if_spoiled(
  outline: Outline,
  draft: Plan,
  take costs: List<Int>,
  margin: Size,
) -> List<Int> {
  for id, slot in draft.slots {
    if slot.fate is :fetched(_) { costs[id] += margin }
    if slot.fate is :fetched(:removed_slot(source)) {
      costs[source] += remove_cost(outline, draft.slots[source].old_id())
    }
  }

  costs
}
