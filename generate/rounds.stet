// Settles on a patch by planning it, measuring it, and planning again without the choices that
// turned out longer than sending the value whole.

import ../core/patch { Patch }
import ./costs { remove_cost, replace_cost, savings_by_copying }
import ./learning { Findings }
import ./outline { Outline }
import ./plan { Lessons, Plan }
import ./script { Script }
import ./writing

// Most documents settle in two or three rounds. But replacing one subtree can spoil a move into the
// next, and so on down a chain, with a round for each. So after this many, a move or a copy has to
// pay by a margin, which doubles with each round. Spoiling one costs about an operation or two, so
// the chain ends when the margin covers that, and longer values are still fetched.
const free_rounds = 6
const first_margin = 16

// `count` is how many plans have been tried, and `lessons` are what they taught.
pub type Rounds {
  outline: read Outline,
  with_tests: Bool,
  pub readonly lessons: Lessons,
  copy_savings: List<Int>,
  count: Size = 0,
}

// One round's plan, its operations, and what measuring them showed.
pub data Attempt { draft: Plan, written: Script, findings: Findings }

pub fn Rounds.new(outline: Outline, take lessons: Lessons, with_tests: Bool) -> Rounds {
  from outline

  Rounds { outline, with_tests, lessons, copy_savings: savings_by_copying(outline, margin: 0) }
}

// Tries plans until one has no choice that's too long.
pub fn Rounds.settle(edit self) -> Patch {
  loop {
    attempt = @try_plan()
    if @conclude(attempt) is some(patch) { return patch }
  }
}

// Makes a plan from the lessons so far, and learns from it.
pub fn Rounds.try_plan(edit self) -> Attempt {
  @count += 1
  draft = Plan.new(@outline, @lessons, @with_tests)
  room = replace_cost(@outline, 0, @outline.new_root, @with_tests)
  written = writing.write(@outline, draft, room)
  findings = learning.learn(edit @lessons, @outline, @copy_savings, draft, written, written.costs)
  Attempt { draft, written, findings }
}

// Returns the attempt's patch, or none if it takes another round. The attempt is used up, so that
// two plans are never in memory at once.
pub fn Rounds.conclude(edit self, take attempt: Attempt) -> Patch? {
  if attempt.findings.has_learned {
    if @count >= free_rounds { @raise_margin(attempt.draft, attempt.written) }
    return none
  }

  if attempt.written.room < 0 {
    panic("an accepted plan is no longer than replacing the document")
  }

  Patch { operations: take attempt.written.operations }
}

fn Rounds.raise_margin(edit self, draft: Plan, written: Script) {
  @lessons.margin = max(first_margin, 2 * @lessons.margin)
  @copy_savings = savings_by_copying(@outline, @lessons.margin)

  // What the new margin will upset is ruled out now. If the next round had to find that, it would
  // look like more of the chain, and the margin would grow until nothing was fetched.
  spoiled = costs_if_spoiled(@outline, draft, written.costs, @lessons.margin)
  _ = learning.learn(edit @lessons, @outline, @copy_savings, draft, written, spoiled)

  // Dropping a relocation lets those inside it be tried, which could take a round for each level.
  in_use = Set.of(draft.slots.filter_map(slot => slot.relocated_from.map(_ => slot.new_id())))
  @lessons.relocations.retain((id, _) => in_use.has(id))
}

// Adds the margin to each move and copy, and a removal for each value that's now moved away.
fn costs_if_spoiled(
  outline: Outline,
  draft: Plan,
  take costs: List<Int>,
  margin: Size,
) -> List<Int> {
  for id, slot in draft.slots {
    if slot.fate is :fetched(_) { costs[id] += margin }
    if slot.fate is :fetched(:removed_slot(source)) {
      costs[source] += remove_cost(outline, draft.slots[source].old_id())
    }
  }

  costs
}
