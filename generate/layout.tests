import random
import ./plan { Lessons }
import ../tests/samples

test "a path without another slot is the one that emptying that slot gives" (seed: u64) {
  var rng = random.new(seed)
  (before, after) = samples.random_pair(edit rng)
  outline = Outline.new(before, after)
  plan = Plan.new(outline, Lessons {}, with_tests: false)
  layout = Layout.new(outline, plan, spares: 0, shelf_size: 0)
  for gone, slot in plan.slots {
    if slot.before is none { continue }
    var emptied = copy layout
    emptied.vacate(gone)
    for id in plan.order { expect layout.path(id, without: gone) == emptied.path(id) }
  }
}
