// Decides which child of an old list or object became which child of the new one.
//
// A poor choice here makes a patch longer, but not wrong.

import diff
import ./costs { typical_operation_cost }
import ./offsets { Origins }
import ./outline { Node, NodeId, Outline, Shape }
import ./shifts

// A child of either side or both, by its index there. A `displaced` pair is out of order with the
// others, so it has to be moved. It's listed twice: as `vacated` where it was, and where it's
// going.
pub type Row =
  | removed(before: Size)
  | added(after: Size)
  | kept(before: Size, after: Size)
  | vacated(before: Size)
  | displaced(before: Size, after: Size)

// Returns rows that are in the order of the old children, and also in that of the new ones unless
// they're members whose order is ignored.
pub fn align(outline: Outline, old_parent: Node, new_parent: Node) -> List<Row> {
  before = outline.children(old_parent)
  after = outline.children(new_parent)
  if new_parent.value is :list(_) { return rows(pair_items(outline, before, after), before.size) }
  if outline.ignores_member_order { return rows_in_old_order(outline, old_parent, new_parent) }
  rows(pair_members(before, after), before.size)
}

// Leaves each old member where it is, and puts the new ones last. The patch then visits members in
// the old document's order, so that a receiver with that order finds each one right after the last.
fn rows_in_old_order(outline: Outline, old_parent: Node, new_parent: Node) -> List<Row> {
  (before, after) = (outline.children(old_parent), outline.children(new_parent))
  var old_rows = List.filled_by(before.size, at => Row.removed(at)), added = List<Row>()
  origins = pair_members(before, after)
  for position in 0..after.size {
    at = outline.child_index(new_parent, position)
    if origins[at] is some(old_at) {
      old_rows[old_at] = :kept(old_at, at)
    } else {
      added.push(:added(at))
    }
  }

  List.filled_by(before.size, position => old_rows[outline.child_index(old_parent, position)])
    + added
}

fn pair_members(before: [Node], after: [Node]) -> Origins {
  var positions = Map<Str, Size>()
  for at, member in before { positions[member.name] = at }
  after.map(member => positions.get(member.name))
}

// Each pass pairs only what the earlier ones left, so the pairs that save the most come first.
fn pair_items(outline: Outline, before: [Node], after: [Node]) -> Origins {
  // Equal items that are in order take no operation, and mark out the gaps that the rest are in.
  var origins = pair_equal_items(outline, before, after)

  // A repeat has equals all over its list, so the next pass would take it for one that has moved.
  pair_repeats_in_place(before, after, edit origins)

  // An equal item needs a move and no edits, so it goes before one that's only similar.
  pair_moved_items(before, after, edit origins)

  // The giants aren't searched deeply, so they may seem to share nothing. Their size is a weaker
  // sign than a shared part, so it only counts once those have been paired.
  giants = find_giants(before, after)
  pair_similar_items(outline, before, after, giants, edit origins)
  if giants is some((old_at, new_at)) { pair_if_in_order(edit origins, old_at, new_at) }

  // This pairs items whatever they hold, so it would leave nothing for a later pass.
  pair_neighbors(edit origins, before.size)
  origins
}

fn pair_equal_items(outline: Outline, before: [Node], after: [Node]) -> Origins {
  (old_shapes, new_shapes) = (before.map(item => item.shape), after.map(item => item.shape))
  offsets.improve(old_shapes, new_shapes, pair_by_diff(old_shapes, new_shapes), outline.is_in_both)
}

fn pair_by_diff(before: [Shape], after: [Shape]) -> Origins {
  var origins: Origins = List.filled(after.size, none)
  for change in diff.items(before, after) {
    if change is :same(old_at, new_at) { origins[new_at] = old_at }
  }

  // Among repeated items, a diff may shift a run that was only changed in place.
  if before.size != after.size { return origins }
  in_place: Origins =
    List.filled_by(after.size, at => if before[at] == after[at] { at } else { none })
  if in_place.count(at => at is not none) >= origins.count(at => at is not none) {
    in_place
  } else {
    origins
  }
}

// Pairs the remaining items that repeat with their neighbors, if they're to change in place.
fn pair_repeats_in_place(before: [Node], after: [Node], edit origins: [Size?]) {
  changed_count = origins.count(origin => origin is none)
  if not shifts.changes_repeats_in_place(changed_count, after.size) { return }
  repeats = shifts.short_repeats(after)
  if repeats.is_empty() { return }
  var neighbors = copy origins
  pair_neighbors(edit neighbors, before.size)
  for at, item in after {
    if repeats.has(item.shape) { origins[at] = neighbors[at] }
  }
}

// Pairs the remaining items that are equal but out of order, if they're long enough to pay for a
// move.
fn pair_moved_items(before: [Node], after: [Node], edit origins: [Size?]) {
  is_paired = paired_items(origins, before.size)
  var unpaired = Map<Shape, List<Size>>()
  for at, item in reverse before {
    if not is_paired[at] and item.size >= typical_operation_cost {
      unpaired.get_or_insert(item.shape, []).push(at)
    }
  }

  for at, item in after {
    if origins[at] is none and edit unpaired.get(item.shape) is some(equals) {
      origins[at] = equals.pop()
    }
  }
}

// Returns the old and the new item that are each nearly all of their list, if there are both.
//
// Only their own children are compared. To search them again at each level of a deep document would
// take quadratic time, and there's little else that they could have become.
fn find_giants(before: [Node], after: [Node]) -> (Size, Size)? {
  (old_at, new_at) = (try find_giant(before), try find_giant(after))
  if before[old_at].can_become(after[new_at]) { (old_at, new_at) } else { none }
}

fn find_giant(items: [Node]) -> Size? {
  total = items.sum(item => item.size)
  items.find_where(item => 8 * item.size > 7 * total)
}

// Pairs two items if both are free, and no more items would then have to be moved.
fn pair_if_in_order(edit origins: [Size?], old_at: Size, new_at: Size) {
  if origins[new_at] is not none or origins.any(origin => origin == old_at) { return }
  staying = longest_in_order(origins).count(stays => stays)
  origins[new_at] = old_at
  if longest_in_order(origins).count(stays => stays) == staying { origins[new_at] = none }
}

// `own_bytes` are those of the shared bytes that aren't in a nested list. They count first, since a
// nested list's items may have come from another item, as a card does from another column.
data Candidate { before: Size, after: Size, shared_bytes: Size = 0, own_bytes: Size = 0 }

// Pairs the remaining items by what only they have in common, such as an id, at any depth.
fn pair_similar_items(
  outline: Outline,
  before: [Node],
  after: [Node],
  giants: (Size, Size)?,
  edit origins: [Size?],
) {
  var is_paired = paired_items(origins, before.size)
  var candidates = find_candidates(outline, before, after, giants, origins, is_paired)
  candidates.sort_by_int(candidate => -candidate.shared_bytes)
  candidates.sort_by_int(candidate => -candidate.own_bytes)

  var weak = List<Size>()
  for candidate in candidates {
    if is_paired[candidate.before] { continue }
    is_paired[candidate.before] = true
    origins[candidate.after] = candidate.before
    if candidate.shared_bytes < typical_operation_cost { weak.push(candidate.after) }
  }

  // These share too little to pay for a move.
  is_in_order = longest_in_order(origins)
  for at in weak {
    if not is_in_order[at] { origins[at] = none }
  }
}

// Returns the best match for each new item that has none yet.
fn find_candidates(
  outline: Outline,
  before: [Node],
  after: [Node],
  giants: (Size, Size)?,
  origins: [Size?],
  is_paired: [Bool],
) -> List<Candidate> {
  // The owner is none if several items have the part.
  var owners = Map<(Route, Str, Shape), Size?>(), routes = Map<(Route, Text), Route>()
  for at, item in before {
    if is_paired[at] or item.value.children().is_empty() { continue }
    is_giant = giants is some((giant, _)) and giant == at
    for part in common_parts(outline, item, edit routes, is_deep: not is_giant) {
      node = outline.nodes[part.id]
      edit owner = owners.get_or_insert((part.route, node.name, node.shape), at)
      if owner != at { owner = none }
    }
  }

  var candidates = List<Candidate>(), shared = Map<Size, Candidate>()
  for at, item in after {
    if origins[at] is not none or item.value.children().is_empty() { continue }
    shared.clear()
    is_giant = giants is some((_, giant)) and giant == at
    for part in common_parts(outline, item, edit routes, is_deep: not is_giant) {
      node = outline.nodes[part.id]
      some(some(owner)) = owners.get((part.route, node.name, node.shape)) else continue
      edit candidate = shared.get_or_insert(owner, Candidate { before: owner, after: at })
      candidate.shared_bytes += node.name.size + node.size
      if part.is_own { candidate.own_bytes += node.name.size + node.size }
    }

    matches = shared.values()
    if matches.max_by(one => (one.own_bytes, one.shared_bytes)) is some(best) {
      candidates.push(best)
    }
  }

  candidates
}

// A number for the names that lead from an item to a list or an object inside it. It keeps a
// record's id apart from its author's. The item itself is 0.
type Route = Size

// A value inside an item. It's the item's own if it's a child, or only objects lead to it.
data Part { id: NodeId, route: Route, is_own: Bool }

// Returns the largest values inside an item that both documents have. `routes` has the route that
// another route and one more name make.
fn common_parts(
  outline: Outline,
  item: Node,
  edit routes: Map<(Route, Text), Route>,
  is_deep: Bool,
) -> List<Part> {
  var parts = List<Part>(), pending: List<(Node, Route, Bool)> = [(item, 0, true)]
  while pending.pop() is some((container, route, is_own)) {
    for at, node in outline.children(container) {
      if outline.is_in_both[node.shape] {
        parts.push(Part { id: container.first_child + at, route, is_own })
      } else if is_deep and not node.value.children().is_empty() {
        unused = routes.size + 1
        are_objects = container.value is :object(_) and node.value is :object(_)
        pending.push(
          (node, routes.get_or_insert((route, node.name), unused), is_own and are_objects)
        )
      }
    }
  }

  parts
}

// Pairs the items that are left by their order in each gap, since editing or replacing an item
// takes fewer operations than removing it and adding another.
fn pair_neighbors(edit origins: [Size?], old_count: Size) {
  is_paired = paired_items(origins, old_count)
  is_in_order = longest_in_order(origins)
  var is_gap_end = List.filled(old_count, false)
  for at, origin in origins {
    if is_in_order[at] and origin is some(old_at) { is_gap_end[old_at] = true }
  }

  var next = 0
  for at in 0..origins.size {
    if origins[at] is some(old_at) {
      if is_in_order[at] { next = old_at + 1 }
      continue
    }

    while next < old_count and is_paired[next] and not is_gap_end[next] { next += 1 }
    if next < old_count and not is_paired[next] {
      origins[at] = next
      next += 1
    }
  }
}

fn paired_items(origins: [Size?], old_count: Size) -> List<Bool> {
  var is_paired = List.filled(old_count, false)
  for origin in origins {
    if origin is some(at) { is_paired[at] = true }
  }

  is_paired
}

// Marks as many pairs as can stay where they are: a longest increasing subsequence of the origins.
fn longest_in_order(origins: [Size?]) -> List<Bool> {
  // For each length, the run of that length that ends lowest, by its last (origin, index).
  var ends = List<(Size, Size)>(), previous: List<Size?> = List.filled(origins.size, none)
  for at, origin in origins {
    old_at = origin else continue
    is_next = ends.last() is some(longest) and longest.0 < old_at  // As nearly all are.
    length = if is_next { ends.size } else { ends.partition_point(end => end.0 < old_at) }
    if length > 0 { previous[at] = ends[length - 1].1 }
    if length == ends.size { ends.push((old_at, at)) } else { ends[length] = (old_at, at) }
  }

  var is_in_order = List.filled(origins.size, false), last: Size? = ends.last().map(end => end.1)
  while last is some(at) {
    is_in_order[at] = true
    last = previous[at]
  }

  is_in_order
}

fn rows(origins: [Size?], old_count: Size) -> List<Row> {
  is_paired = paired_items(origins, old_count)
  is_in_order = longest_in_order(origins)
  var all = List<Row>(), next = 0
  for at, origin in origins {
    // What leaves a gap is listed before what comes into it.
    while next < old_count and not is_paired[next] {
      all.push(:removed(next))
      next += 1
    }

    match origin {
      none => all.push(:added(at))
      some(old_at) if not is_in_order[at] => all.push(:displaced(old_at, at))
      some(old_at) => {
        add_departures(edit all, is_paired, next, old_at)
        all.push(:kept(old_at, at))
        next = old_at + 1
      }
    }
  }

  add_departures(edit all, is_paired, next, old_count)
  all
}

fn add_departures(edit all: List<Row>, is_paired: [Bool], start: Size, end: Size) {
  for at in start..end {
    all.push(if is_paired[at] { :vacated(at) } else { :removed(at) })
  }
}
