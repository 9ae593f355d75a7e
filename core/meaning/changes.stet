// What a change means, and why its reversal reverses it.

part of change

pub spec data Outcome { node: Value, held: Value, reversal: Reversal }

pub spec fn changed(node: Value, path: [Text], action: Action, held: Value) -> Outcome? {
  decreases path.size

  if path.is_empty() {
    if action is :remove { return none }
    return Outcome { node: held, held: node, reversal: Reversal { action: :replace } }
  }

  found = node.position_of(path[0])
  if path.size == 1 and action is :add(position) {
    if node is not :object(_) or found is none { return inserted(node, path[0], position, held) }
    if position is not none { return none }
  }

  at = try found
  if path.size == 1 and action is :remove {
    reversal = Reversal { action: :add(if node is :object(_) { at } else { none }) }
    return Outcome { node: node.without_child(at), held: node.children()[at], reversal }
  }

  inner = try changed(node.children()[at], path[1..], action, held)
  Outcome { ..inner, node: node.with_child(at, inner.node) }
}

spec fn inserted(parent: Value, step: Text, position: Size?, held: Value) -> Outcome? {
  count = parent.children().size
  is_append = parent is :list(_) and step == "-"
  at = if is_append {
    count
  } else if parent is :list(_) {
    try paths.index_of(step)
  } else {
    position else count
  }

  reversal = Reversal { action: :remove, appended_at: if is_append { at } else { none } }
  Outcome { node: try parent.with_new_child(at, step, held), held: :null, reversal }
}

// A change drops nothing if a removal is all that it takes to reverse it.
pub spec fn dropped_by(document: Value, path: [Text], action: Action, given: Value) -> Value? {
  done = try changed(document, path, action, given)
  if done.reversal.action is :remove { none } else { done.held }
}

// True if `back` is `path`, but with an index in place of a "-" that appended an item.
pub spec fn leads_back(back: [Text], path: [Text], reversal: Reversal) -> Bool {
  index = reversal.appended_at else return back == path
  last = path.size - 1
  last >= 0
    and back.size == path.size
    and back[..last] == path[..last]
    and paths.index_of(back[last]) == index
}

pub proof fn what_a_change_drops(node: Value, path: [Text], action: Action, given: Value) {
  decreases path.size

  about dropped_by

  claim if dropped_by(node, path, action, given) is some(lost) {
    identical(value.value_at(node, path), some(lost))
      and (action is not :add(some(_)) or path.is_empty())
  }

  if path.size > 0 and node.position_of(path[0]) is some(at) {
    what_a_change_drops(node.children()[at], path[1..], action, given)
  }
}

pub proof fn removal_is_added_back(node: Value, path: [Text], held: Value) {
  decreases path.size

  claim if changed(node, path, :remove, held) is some(done) {
    done.reversal.action is :add(_) and done.reversal.appended_at is none
  }

  if path.size > 1 and node.position_of(path[0]) is some(at) {
    removal_is_added_back(node.children()[at], path[1..], held)
  }
}

pub proof fn reversal_reverses(
  node: Value,
  path: [Text],
  action: Action,
  held: Value,
  done: Outcome,
  back: [Text],
) {
  require identical(changed(node, path, action, held), some(done)),
    leads_back(back, path, done.reversal)
  decreases path.size

  claim changed(done.node, back, done.reversal.action, done.held) is some(undone)
    and identical(undone.node, node)
    and identical(undone.held, if action is :remove { Value.null } else { held })
    and (undone.reversal.action is :remove) == (action is :remove)
  claim action is :remove or identical(value.value_at(done.node, back), some(held))
  claim if done.reversal.action is :remove { done.held is :null and back.size > 0 }

  if path.size > 1
      and node.position_of(path[0]) is some(at)
      and changed(node.children()[at], path[1..], action, held) is some(inner) {
    reversal_reverses(node.children()[at], path[1..], action, held, inner, back[1..])
  }
}
