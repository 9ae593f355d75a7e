// The operations that a plan turns into, and what each of its slots pays for them.

import ../core/patch { Operation }
import ./costs { cost_of }
import ./plan { SlotId }

// `costs` has the bytes that each slot's own operations take, each with its comma. For each fetched
// or displaced slot, `written_costs` has what it would take to send the value instead.
// `shelf_cost` is what no slot pays for: adding and removing the list in which many spare copies
// wait.
//
// A plan that's longer than `room` is sure to be rejected, so its operations stop being kept. In a
// deep document, their paths could otherwise take far more memory than the document does.
pub data Script {
  operations: List<Operation> = [],
  costs: List<Int>,
  written_costs: Map<SlotId, Int> = Map(),
  shelf_cost: Int = 0,
  room: Int,
}

// An operation on the shelf itself has no payer.
pub fn Script.add(edit self, payer: SlotId?, take operation: Operation) {
  cost = cost_of(operation)
  if payer is some(id) { @costs[id] += cost } else { @shelf_cost += cost }
  @room -= cost
  if @room >= 0 { @operations.push(operation) }
}
