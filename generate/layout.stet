// Follows what each slot holds while a patch is written, and where it is, since every insertion and
// removal shifts the indexes after it.

import ../core/paths { Path }
import ./outline { Outline }
import ./plan { Plan, Slot, SlotId }

// How far the patch has got with a slot. A placeholder is a reserved member's null. A relocated
// value counts as new once it has arrived, though its edits are still to come.
pub type Content = nothing | old_value | placeholder | new_value

// What a slot holds now, and where it is. The places of all containers are numbered together, each
// in one run.
data SlotState {
  parent: SlotId?,
  name: Text = "",
  is_list: Bool = false,
  content: Content = :nothing,
  place: Size,
  first_place: Size = 0,
  end_place: Size = 0,
}

// `counts` is a Fenwick tree of the filled places. With `adds_last`, a member that arrives goes
// last in its object, wherever its place is.
pub type Layout {
  states: List<SlotState>,
  counts: List<Int>,
  next_spare: Size,
  adds_last: Bool,
  with_tests: Bool,
}

// Returns the layout of the old document, with `spares` empty places at the end of its top level.
// The last `shelf_size` places are for the items of a shelf.
pub fn Layout.new(outline: Outline, plan: Plan, spares: Size, shelf_size: Size) -> Layout {
  place_count = plan.slots.sum(slot => slot.place_count) + spares + shelf_size
  var layout = Layout {
    states: [],
    counts: List.filled(place_count + 1, 0),
    next_spare: plan.slots[0].place_count,
    adds_last: outline.ignores_member_order,
    with_tests: plan.with_tests,
  }

  var first_place = 0
  for id, slot in plan.slots {
    node = outline.nodes[slot.after else slot.old_id()]
    end_place = first_place + slot.place_count + if id == 0 { spares } else { 0 }
    place = if slot.parent is some(parent) {
      layout.states[parent].first_place + slot.old_place
    } else {
      0
    }

    is_list = node.value is :list(_)
    layout.states.push(SlotState {
      parent: slot.parent,
      name: node.name,
      is_list,
      place,
      first_place,
      end_place,
    })

    layout.set_content(id, first_content(slot))
    first_place = end_place
  }

  layout
}

// The parts of a written value start out filled, since they arrive with it.
fn first_content(slot: Slot) -> Content {
  if slot.before is not none { return :old_value }
  if slot.is_reserved { return :placeholder }
  if slot.fate is :included { :new_value } else { :nothing }
}

// Returns a new, empty slot in the next spare place.
pub fn Layout.add_spare(edit self, name: Str) -> SlotId {
  @states.push(SlotState { parent: 0, name, place: @next_spare })
  @next_spare += 1
  @states.size - 1
}

// Returns a new, empty slot in the next spare place, for a list of up to `size` more spares.
pub fn Layout.add_shelf(edit self, name: Str, size: Size) -> SlotId {
  shelf = @add_spare(name)
  end_place = @counts.size - 1
  @states[shelf] = SlotState {
    ..@states[shelf],
    is_list: true,
    first_place: end_place - size,
    end_place,
  }

  shelf
}

// Returns a new, empty slot in one of a shelf's places.
pub fn Layout.add_shelved(edit self, shelf: SlotId, place: Size) -> SlotId {
  @states.push(SlotState { parent: shelf, place: @states[shelf].first_place + place })
  @states.size - 1
}

pub fn Layout.content(self, id: SlotId) -> Content { @states[id].content }

pub fn Layout.fill(edit self, id: SlotId) { @set_content(id, :new_value) }

pub fn Layout.vacate(edit self, id: SlotId) { @set_content(id, :nothing) }

fn Layout.set_content(edit self, id: SlotId, content: Content) {
  was_vacant = replace(edit @states[id].content, content) is :nothing
  if was_vacant != (content is :nothing) {
    @add_count(id, if was_vacant { 1 } else { -1 })
  }
}

// Takes a slot, with whatever it holds, to another of its container's places.
pub fn Layout.shift(edit self, id: SlotId, place: Size) {
  content = @content(id)
  @vacate(id)
  @states[id].place = @container(id).first_place + place
  @set_content(id, content)
}

// Returns true if a value that arrives at the slot has no other to replace.
pub fn Layout.is_vacant(self, id: SlotId) -> Bool { @content(id) is :nothing }

pub fn Layout.has_arrived(self, id: SlotId) -> Bool { @content(id) is :new_value }

// Returns true if a move or a copy to the slot lands on what it holds, and not in front of that.
pub fn Layout.is_overwritten(self, id: SlotId) -> Bool { not @is_vacant(id) and not @is_item(id) }

pub fn Layout.is_item(self, id: SlotId) -> Bool { id != 0 and @container(id).is_list }

// Returns the slot's path, as it is or else as it will be once the slot `without` is emptied.
pub fn Layout.path(self, id: SlotId, without: SlotId? = none) -> Path {
  var path = List<Text>(), at = id
  while @states[at].parent is some(parent) {
    if @is_item(at) {
      moves_up = without is some(gone) and @is_earlier_sibling(gone, at)
      path.push("{@index(at) - if moves_up { 1 } else { 0 }}")
    } else {
      path.push(@states[at].name)
    }

    at = parent
  }

  path.reverse()
  path
}

fn Layout.is_earlier_sibling(self, id: SlotId, other: SlotId) -> Bool {
  @states[id].parent == @states[other].parent and @states[id].place < @states[other].place
}

pub fn Layout.next_item_path(self, id: SlotId) -> Path {
  var path = @path(id)
  path[path.size - 1] = "{@index(id) + 1}"
  path
}

// Returns the position to give an operation that puts a value in the slot.
pub fn Layout.stated_position(self, id: SlotId) -> Size? {
  if @is_overwritten(id) { none } else { @new_position(id) }
}

// A new member goes last unless its position is given. A tested patch always gives it, because no
// test can say that a member is absent, and a position refuses to overwrite one.
pub fn Layout.new_position(self, id: SlotId) -> Size? {
  if @is_last(id) and not @with_tests { none } else { @position(id) }
}

// Returns the position at which a member arrives. An item needs none, since its path says where it
// is, but in a tested patch it has one. A list ignores that, and if the receiver has an object
// there, it keeps the item from overwriting the member that's named by its index.
pub fn Layout.position(self, id: SlotId) -> Size? {
  if id == 0 { return none }
  if @is_item(id) {
    return if @with_tests { 0 } else { none }
  }

  if not @adds_last { return @index(id) }
  @filled_before(@container(id).end_place) - @filled_before(@container(id).first_place)
}

fn Layout.is_last(self, id: SlotId) -> Bool {
  if @adds_last and not @is_item(id) { return true }
  @filled_before(@container(id).end_place) == @filled_before(@states[id].place + 1)
}

fn Layout.container(self, id: SlotId) -> read SlotState {
  @states[@states[id].parent else panic("the whole document is in no container")]
}

fn Layout.index(self, id: SlotId) -> Size {
  @filled_before(@states[id].place) - @filled_before(@container(id).first_place)
}

fn Layout.add_count(edit self, id: SlotId, amount: Int) {
  if id == 0 { return }  // The whole document has no place.
  var at = @states[id].place + 1
  while at < @counts.size {
    @counts[at] += amount
    at += at & -at
  }
}

fn Layout.filled_before(self, place: Size) -> Int {
  var total = 0, at: Int = place
  while at > 0 {
    total += @counts[at]
    at -= at & -at
  }

  total
}
