// Guesses which old list or object each new one is mostly the same as.
//
// Each member or item of a new container points to an old container that has it too. One that was
// edited points to the parent of its own match, so what's deep inside counts as well. The rarest
// parts decide. No two containers are compared, so the time is in proportion to the documents.

import ./outline { Node, NodeId, Outline, Shape }

// The old containers that have a part, in order, and once for each time that they have it. `rarity`
// is how many different ones there are.
data Occurrences { containers: List<NodeId> = [], rarity: Size = 0, turn: Size = 0 }

// An old container, the rarity of the rarest part that points to it, and the bytes that they share.
data Match { old_id: NodeId, rarity: Size, shared_bytes: Size }

type Search {
  outline: read Outline,
  is_changed: [Bool],
  occurrences: Map<(Str, Shape), Occurrences>,
  matches: Map<NodeId, Match> = Map(),
}

// Returns the old container for each new one that shares over half of the bytes of both. Only the
// nodes that `is_changed` marks are looked at.
pub fn find(outline: Outline, is_changed: [Bool]) -> Map<NodeId, NodeId> {
  var search = Search { outline, is_changed, occurrences: find_occurrences(outline, is_changed) }
  var alike = Map<NodeId, NodeId>()
  if search.occurrences.is_empty() { return alike }
  for id in reverse outline.new_root..outline.nodes.size {
    node = outline.nodes[id]
    if not is_changed[id] or node.value.children().is_empty() { continue }
    found = search.best_match(node) else continue
    search.matches[id] = found
    if 2 * found.shared_bytes > max(node.size, outline.nodes[found.old_id].size) {
      alike[id] = found.old_id
    }
  }

  alike
}

fn find_occurrences(outline: Outline, is_changed: [Bool]) -> Map<(Str, Shape), Occurrences> {
  from outline

  var is_wanted = List.filled(outline.shape_count, false)
  for id in outline.new_root..outline.nodes.size {
    if is_changed[id] { is_wanted[outline.nodes[id].shape] = true }
  }

  var all = Map<(Str, Shape), Occurrences>()
  for id, part in outline.nodes[..outline.new_root] {
    container = part.parent else continue
    if not (is_changed[id] and is_wanted[part.shape]) { continue }
    edit occurrences = all.get_or_insert((part.name, part.shape), Occurrences {})
    if occurrences.containers.last() != container { occurrences.rarity += 1 }
    occurrences.containers.push(container)
  }

  all
}

fn Search.best_match(edit self, container: Node) -> Match? {
  var candidates = Map<NodeId, Match>()
  for at in 0..container.value.children().size {
    vote = @vote(container.first_child + at) else continue
    if not @outline.nodes[vote.old_id].can_become(container) { continue }
    edit total = candidates.get_or_insert(vote.old_id, Match { ..vote, shared_bytes: 0 })
    total.rarity = min(total.rarity, vote.rarity)
    total.shared_bytes += vote.shared_bytes
  }

  totals = candidates.values()
  best = try totals.min_by(total => (total.rarity, -total.shared_bytes))
  Match { ..best, shared_bytes: @shared_bytes(container, best.old_id) }
}

// Returns the old container that a new part points to. If several have the part, they take turns,
// from the last, as the new containers do.
fn Search.vote(edit self, id: NodeId) -> Match? {
  part = @outline.nodes[id]
  if not @is_changed[id] { return none }
  if @outline.is_in_both[part.shape]
      and edit @occurrences.get((part.name, part.shape)) is some(occurrences) {
    count = occurrences.containers.size
    old_id = occurrences.containers[count - 1 - occurrences.turn % count]
    occurrences.turn += 1
    return Match { old_id, rarity: occurrences.rarity, shared_bytes: part.size }
  }

  inner = try @matches.get(id)
  Match { ..inner, old_id: try @outline.nodes[inner.old_id].parent }
}

// Counts every part that the old container has, including those that pointed to another in turn.
fn Search.shared_bytes(self, container: Node, old_id: NodeId) -> Size {
  var total = 1  // The opening bracket.
  for at, part in @outline.children(container) {
    framing = if container.value is :list(_) { ",".size } else { part.name.size + `"":,`.size }
    if @is_held(part, old_id) {
      total += framing + part.size
    } else if @matches.get(container.first_child + at) is some(inner)
        and @outline.nodes[inner.old_id].parent == old_id {
      total += framing + inner.shared_bytes
    }
  }

  total
}

fn Search.is_held(self, part: Node, old_id: NodeId) -> Bool {
  if not @outline.is_in_both[part.shape] { return false }
  occurrences = @occurrences.get((part.name, part.shape)) else return false
  occurrences.containers.get(occurrences.containers.partition_point(id => id < old_id)) == old_id
}
