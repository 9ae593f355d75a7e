// Turns a plan into operations, and measures them.
//
// The copies from the old document come first, while their sources are intact. Everything else
// follows in the order of the document.
//
// A test goes right before the operation that drops its value, and has the same path. An earlier
// one wouldn't do: the receiver may have an object where we have a list, or the reverse, and then
// an insertion or a removal shifts the indexes on just one side.

import ../core/guarding
import ../core/patch { Operation }
import ../core/paths { Path }
import ../core/value { Value }
import ./costs { cost_of, cost_with }
import ./layout { Layout }
import ./outline { Outline }
import ./plan { Plan, Slot, SlotId }
import ./shifts

// `costs` has the bytes that each slot's own operations take, each with its comma. For each fetched
// or displaced slot, `written_costs` has what it would take to send the value instead.
// `shelf_cost` is what no slot pays for: adding and removing a list of spares.
//
// A plan that's longer than `room` is sure to be rejected, so its operations stop being kept. In a
// deep document, their paths could otherwise take far more memory than the document does.
pub data Script {
  operations: List<Operation> = [],
  costs: List<Int>,
  written_costs: Map<SlotId, Int> = Map(),
  shelf_cost: Int = 0,
  room: Int,
}

type Writer {
  outline: read Outline,
  plan: read Plan,
  layout: Layout,
  script: Script,

  // For each slot, how many copies from its old value are still to be made.
  readers: Map<SlotId, Int> = Map(),

  // For each copy that couldn't go straight to its slot, the spare slot where it waits.
  staged: Map<SlotId, SlotId> = Map(),
  shelf: SlotId? = none,
  top_names: Set<Text> = Set(),
  next_spare_number: Int = 0,
}

pub fn write(outline: Outline, plan: Plan, room: Int) -> Script {
  var writer = write_copies(outline, plan, room, shelved: [])
  if shifts.shelves_spares(writer.staged.size) {
    shelved = writer.staged.keys().filter(id => fits_on_shelf(outline, plan.slots[id]))
    writer = write_copies(outline, plan, room, shelved)
  }

  for id in plan.order { writer.visit(id) }
  writer.remove_shelf()
  writer.script
}

// Starts a script with the copies from the old document. Those for `shelved` wait on a shelf.
fn write_copies(outline: Outline, plan: Plan, room: Int, shelved: [SlotId]) -> Writer {
  from outline, plan

  spares = plan.slots.count(slot => slot.fate is :fetched(:old_node(_, _)))
  script = Script { costs: List.filled(plan.slots.size, 0), room }
  layout = Layout.new(outline, plan, spares, shelved.size)
  var writer = Writer { outline, plan, layout, script }
  for slot in plan.slots {
    if slot.fate is :fetched(:old_node(_, holder)) { writer.readers.increment(holder) }
  }

  if plan.with_tests { writer.test_displaced_items() }
  if not shelved.is_empty() { writer.fill_shelf(shelved) }
  for id in plan.order {
    if plan.slots[id].fate is :fetched(:old_node(_, _)) and not writer.staged.has(id) {
      writer.copy_old(id)
    }
  }

  writer
}

fn fits_on_shelf(outline: Outline, slot: Slot) -> Bool {
  value.can_be_wrapped(outline.nodes[slot.original else slot.new_id()].value, levels: 2)
}

// An operation on the shelf itself has no payer.
fn Writer.emit(edit self, payer: SlotId?, take operation: Operation) {
  cost = cost_of(operation)
  if payer is some(id) { @script.costs[id] += cost } else { @script.shelf_cost += cost }
  @script.room -= cost
  if @script.room >= 0 { @script.operations.push(operation) }
}

// Tests each item that's kept but moved, before anything inside it changes. A member that only
// changes position needs no test, since it keeps its path. A relocated value is tested at its
// source.
fn Writer.test_displaced_items(edit self) {
  for id in @plan.order {
    if @is_displaced_item(id) and not @is_covered(id) { @test_old_value(id, @layout.path(id)) }
  }
}

fn Writer.is_displaced_item(self, id: SlotId) -> Bool {
  slot = @plan.slots[id]
  slot.is_displaced() and not slot.loses_old_value() and @layout.is_item(id)
}

// Returns true if the slot's old value is inside one that's tested whole, which a relocated value
// and a displaced item are.
fn Writer.is_covered(self, id: SlotId) -> Bool {
  if @plan.slots[id].inside is not none { return true }
  var at = id
  while @plan.slots[at].parent is some(parent) {
    if @is_displaced_item(parent) { return true }
    at = parent
  }

  false
}

// Tests that the slot's old value is at `path`, if the patch has tests.
fn Writer.test_old_value(edit self, id: SlotId, path: [Text], payer: SlotId? = none) {
  if not @plan.with_tests { return }
  held: Value = if @layout.content(id) is :placeholder {
    :null
  } else {
    @outline.nodes[@plan.slots[id].old_id()].value
  }

  @emit(payer else id, :test(path, held))
}

fn Writer.visit(edit self, id: SlotId) {
  @make_way(id)
  slot = @plan.slots[id]
  if slot.is_displaced() and not slot.loses_old_value() { @displace(id) }
  if @layout.has_arrived(id) { return }
  match slot.fate {
    :same | :edited | :included | :moved_away => {}
    :removed => @remove(id, payer: id)
    :written => @write_value(id)
    :fetched(:removed_slot(source)) => @move_from(source, id)
    :fetched(:old_node(_, _)) => @move_from(@staged[id], id)
    :fetched(:earlier_slot(source)) => @copy_from(@layout.path(source), id)
  }
}

// Copies a part of the old document to its slot. If that would disturb the source of a later copy,
// as when two values trade places, it's staged at the end of the document and moved from there.
fn Writer.copy_old(edit self, id: SlotId) {
  // A part of a written value has nowhere to go until that value is there.
  outer = @plan.outermost_written(id)
  if not @layout.has_arrived(outer) and @can_fill_early(outer) {
    @make_way(outer)
    if outer != id { @write_value(outer) }
  }

  source = @read_old(id)
  is_ready = if outer == id {
    @can_fill_early(id) and not @must_make_way(id)
  } else {
    @layout.has_arrived(outer)
  }

  if is_ready {
    @copy_from(source, id)
    return
  }

  @stage(id, source, @layout.add_spare(@spare_name()))
}

// Returns the path that a slot's value is copied from, and counts that copy as made.
fn Writer.read_old(edit self, id: SlotId) -> List<Text> {
  :fetched(:old_node(old_id, holder)) = @plan.slots[id].fate else panic("the slot is a copy")
  @readers[holder] -= 1
  @layout.path(holder) + @outline.steps(@plan.slots[holder].old_id(), old_id)
}

fn Writer.stage(edit self, id: SlotId, take source: List<Text>, spare: SlotId) {
  @staged[id] = spare
  @emit(id, :copy(source, @layout.path(spare), @new_position(spare)))
  @layout.fill(spare)
}

// Stages many copies in one spare list. The first that's needed goes on last, so each is put on and
// taken off at the end, and no other has to shift.
fn Writer.fill_shelf(edit self, shelved: [SlotId]) {
  shelf = @layout.add_shelf(@spare_name(), shelved.size)
  @shelf = shelf
  @emit(none, :add(@layout.path(shelf), :list([]), @new_position(shelf)))
  @layout.fill(shelf)
  for place, id in shelved.reversed() {
    @stage(id, @read_old(id), @layout.add_shelved(shelf, place))
  }
}

fn Writer.remove_shelf(edit self) {
  path = @layout.path(@shelf else return)
  if @plan.with_tests { @emit(none, :test(path, :list([]))) }
  @emit(none, :remove(path))
}

// Returns false if the slot is inside a value that hasn't arrived, or one that's still to be copied
// from.
fn Writer.can_fill_early(self, id: SlotId) -> Bool {
  if @plan.slots[id].inside is some(relocated) and not @layout.has_arrived(relocated) {
    return false
  }

  var at = id
  while (@readers.get(at) else 0) == 0 { at = @plan.slots[at].parent else return true }
  false
}

// Returns a name that no member at the top of either document has, nor any other spare slot.
fn Writer.spare_name(edit self) -> Text {
  if @top_names.is_empty() {
    for root in [0, @outline.new_root] {
      for member in @outline.children(@outline.nodes[root]) { _ = @top_names.add(member.name) }
    }
  }

  loop {
    name = "_{@next_spare_number}"
    @next_spare_number += 1
    if not @top_names.has(name) { return name }
  }
}

// A displaced value isn't moved just to be overwritten. It's removed, and the new one is added.
fn Writer.must_make_way(self, id: SlotId) -> Bool {
  slot = @plan.slots[id]
  slot.is_displaced() and slot.loses_old_value() and @layout.content(id) is :old_value
}

fn Writer.make_way(edit self, id: SlotId) {
  if not @must_make_way(id) { return }
  slot = @plan.slots[id]
  container = slot.parent else panic("only a child is displaced")

  // The container pays, since this is needed however the new value arrives.
  path = @layout.path(id)
  @test_old_value(id, path, payer: container)
  @emit(container, :remove(path))
  @layout.vacate(id)
  @layout.shift(id, slot.new_place)
}

// The container pays for this, so it's taken off the cost of sending the value instead.
fn Writer.displace(edit self, id: SlotId) {
  slot = @plan.slots[id]
  source = @layout.path(id)
  @layout.shift(id, slot.new_place)
  container = slot.parent else panic("only a child is displaced")
  path = @layout.path(id)
  operation: Operation = :move(source, path, @position(id))
  adding: Operation = :add(path, :null, @new_position(id))
  @script.written_costs[id] = @test_cost(id, source)
    + cost_of(:remove(source))
    + cost_with(adding, @outline.nodes[slot.new_id()])
    - cost_of(operation)
  @emit(container, operation)
}

fn Writer.remove(edit self, id: SlotId, payer: SlotId) {
  path = @layout.path(id)
  @test_old_value(id, path)
  @emit(payer, :remove(path))
  @layout.vacate(id)
}

fn Writer.write_value(edit self, id: SlotId) {
  operation = @writing(id, @included_value(id))
  if operation is :replace(path, _) { @test_old_value(id, path) }
  @emit(id, operation)
  @layout.fill(id)
}

fn Writer.writing(self, id: SlotId, take written: Value) -> Operation {
  path = @layout.path(id)
  if @layout.is_vacant(id) {
    :add(path, written, @stated_position(id))
  } else {
    :replace(path, written)
  }
}

// Returns the slot's new value, without the parts that will be fetched into it. A reserved one is
// null.
fn Writer.included_value(self, id: SlotId) -> Value {
  slot = @plan.slots[id]
  whole = @outline.nodes[slot.new_id()].value
  if slot.child_count == 0 { return whole }

  var names = List<Text>(), values = List<Value>()
  for child in slot.first_child..slot.first_child + slot.child_count {
    is_included = @plan.slots[child].fate is :included
    if not (is_included or @plan.slots[child].is_reserved) { continue }
    if whole is :object(_) { names.push(@outline.nodes[@plan.slots[child].new_id()].name) }

    // allow(may-not-terminate): each call goes one level further into the new document.
    values.push(if is_included { @included_value(child) } else { :null })
  }

  if whole is :list(_) {
    :list(values)
  } else {
    Value.of_members(names, values) else panic("an object's names are distinct")
  }
}

// How a value gets from the slot that it leaves to the one that fetches it.
type MoveKind =
  | plain
  | after_removal  // The member that it would overwrite is removed first.
  | by_copy        // It's copied, and then removed.

fn Writer.move_from(edit self, source: SlotId, id: SlotId) {
  source_path = @layout.path(source)

  // Without the move, a removed source would need an operation of its own. A part of a written
  // value gets no credit for that, or the moves into the value could add up to more than all of it.
  saves_removal = not @staged.has(id) and not @plan.is_part(id)
  removal_cost = if saves_removal { cost_of(:remove(source_path)) } else { 0 }
  @script.written_costs[id] = @written_cost(id) + removal_cost

  // A move's destination is found after its source has been taken out.
  path = @layout.path(id, without: source)
  match @move_kind(source_path, path, id) {
    :plain => @emit_move(source, source_path, id, path)
    :after_removal => {
      @remove(id, payer: id)
      @emit_move(source, source_path, id, path)
    }
    :by_copy => {
      @copy_to(source_path, id)
      @remove(source, payer: id)
    }
  }
}

fn Writer.move_kind(self, source: [Text], path: [Text], id: SlotId) -> MoveKind {
  // If the destination shifts to the source's index, the RFC forbids the move as one into itself.
  if paths.is_inside(path, source) { return :by_copy }
  if not (@plan.with_tests and @layout.is_overwritten(id)) { return :plain }

  // Taking the source out may shift the destination, so a test only says what a move would
  // overwrite if their paths are apart.
  is_wide = @plan.slots[id].parent is some(parent)
    and shifts.overwrites_members(@plan.slots[parent].child_count)
  if is_wide and guarding.are_apart(source, path) { :plain } else { :after_removal }
}

fn Writer.emit_move(
  edit self,
  source: SlotId,
  take source_path: Path,
  id: SlotId,
  take path: Path,
) {
  if @plan.with_tests and not (@staged.has(id) or @is_covered(source)) {
    @test_old_value(source, source_path)
  }

  if @layout.is_overwritten(id) { @test_old_value(id, path) }
  @layout.vacate(source)
  @fetch(id, :move(source_path, path, @stated_position(id)))
}

fn Writer.copy_from(edit self, take source: List<Text>, id: SlotId) {
  @script.written_costs[id] = @written_cost(id)
  @copy_to(source, id)
}

fn Writer.copy_to(edit self, take source: List<Text>, id: SlotId) {
  path = @layout.path(id)
  if @layout.is_overwritten(id) { @test_old_value(id, path) }
  @fetch(id, :copy(source, path, @stated_position(id)))
}

fn Writer.fetch(edit self, id: SlotId, take operation: Operation) {
  @emit(id, operation)
  if @layout.is_item(id) and not @layout.is_vacant(id) {
    // In a list, the value was inserted in front of the one that it replaces.
    replaced = @layout.next_item_path(id)
    @test_old_value(id, replaced)
    @emit(id, :remove(replaced))
  }

  @layout.fill(id)
}

// Returns the bytes that it would take to send the slot's new value, where it's now fetched.
fn Writer.written_cost(self, id: SlotId) -> Int {
  node = @outline.nodes[@plan.slots[id].new_id()]
  if @plan.slots[id].is_reserved { return node.size - "null".size }
  if @plan.is_part(id) { return node.name.size + node.size }
  writing = @writing(id, :null)
  cost_with(writing, node) + if writing is :replace(path, _) { @test_cost(id, path) } else { 0 }
}

// Returns the bytes that `test_old_value` would take.
fn Writer.test_cost(self, id: SlotId, path: [Text]) -> Int {
  if not @plan.with_tests { return 0 }
  cost_with(:test(path, :null), @outline.nodes[@plan.slots[id].old_id()])
}

fn Writer.stated_position(self, id: SlotId) -> Size? {
  if @layout.is_overwritten(id) { none } else { @new_position(id) }
}

// A new member goes last unless its position is given. A tested patch always gives it, because no
// test can say that a member is absent, and a position refuses to overwrite one.
fn Writer.new_position(self, id: SlotId) -> Size? {
  if @layout.is_last(id) and not @plan.with_tests { none } else { @position(id) }
}

// In a tested patch an item has a position too. A list ignores it, but if the receiver has an
// object there, it keeps the item from overwriting the member that's named by its index.
fn Writer.position(self, id: SlotId) -> Size? {
  if @plan.with_tests and @layout.is_item(id) { 0 } else { @layout.position(id) }
}
