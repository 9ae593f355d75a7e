// Turns a plan into operations, and measures them.

import ../core/patch { Operation }
import ./layout { Layout }
import ./outline { Outline }
import ./plan { Plan, SlotId }

// `costs` has the bytes that each slot's own operations take, each with its comma.
//
// A plan that's longer than `room` is sure to be rejected, so its operations stop being kept. In a
// deep document, their paths could otherwise take far more memory than the document does.
pub data Script { operations: List<Operation> = [], costs: List<Int>, room: Int }

type Writer { outline: read Outline, plan: read Plan, layout: Layout, script: Script }

pub fn write(outline: Outline, plan: Plan, room: Int) -> Script {
  script = Script { costs: List.filled(plan.slots.size, 0), room }
  var writer = Writer { outline, plan, layout: Layout.new(outline, plan), script }
  for id in plan.order { writer.visit(id) }
  writer.script
}

pub fn cost_of(operation: Operation) -> Size { operation.json().size + 1 }

fn Writer.emit(edit self, payer: SlotId, take operation: Operation) {
  cost = cost_of(operation)
  @script.costs[payer] += cost
  @script.room -= cost
  if @script.room >= 0 { @script.operations.push(operation) }
}

fn Writer.visit(edit self, id: SlotId) {
  if @plan.slots[id].is_displaced() { @displace(id) }
  match @plan.slots[id].fate {
    :same | :edited => {}
    :removed => @remove(id)
    :written => @write_value(id)
  }
}

// The container pays for this, since it's needed whatever happens inside the slot.
fn Writer.displace(edit self, id: SlotId) {
  slot = @plan.slots[id]
  source = @layout.path(id)
  @layout.shift(id, slot.new_place)
  container = slot.parent else panic("only a child is displaced")
  @emit(container, :move(source, @layout.path(id), @layout.position(id)))
}

fn Writer.remove(edit self, id: SlotId) {
  @emit(id, :remove(@layout.path(id)))
  @layout.vacate(id)
}

fn Writer.write_value(edit self, id: SlotId) {
  slot = @plan.slots[id]
  written = @outline.nodes[slot.new_id()].value
  if slot.before is not none { return @emit(id, :replace(@layout.path(id), written)) }
  @emit(id, :add(@layout.path(id), written, @stated_position(id)))
  @layout.fill(id)
}

// A new member goes last unless its position is given.
fn Writer.stated_position(self, id: SlotId) -> Size? {
  if @layout.is_last(id) { none } else { @layout.position(id) }
}
