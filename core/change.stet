// The one edit that every operation is made of. It trades a value between the document and a held
// one, so that nothing is copied or dropped, and another edit of the same kind reverses it.

part meaning/changes

import ./finder { Finder, Spot }
import ./paths
import ./value { Value }

// `add` puts the held value in, `remove` takes one out and holds it, and `replace` swaps the two.
pub type Action = add(position: Size?) | remove | replace

// What reverses a change. If an item was appended with "-", `appended_at` is its index.
pub data Reversal { action: Action, appended_at: Size? = none }

// Why an operation can't be applied.
pub type Reason =
  | not_found
  | source_not_found
  | test_failed
  | already_exists
  | position_past_end
  | moves_into_itself
  | removes_document
  | too_deep

Reason is Shown {
  fn text(self) -> Text {
    match self {
      :not_found => "the path isn't in the document"
      :source_not_found => "the \"from\" path isn't in the document"
      :test_failed => "the document has a different value there"
      :already_exists => "the member should be new, but it exists"
      :position_past_end => "the position is past the end of the object"
      :moves_into_itself => "a value can't be moved into itself"
      :removes_document => "the whole document can't be removed"
      :too_deep => "the value is nested too deeply for the document"
    }
  }
}

// Makes one change, or fails and changes nothing. `spot` is where the node is in its document.
pub fn change(
  edit node: Value,
  path: [Text],
  action: Action,
  edit held: Value,
  edit search: Finder,
  spot: Spot = finder.top,
) -> Reversal fails Reason {
  claim if fails { identical(node, old node) and identical(held, old held) }
  claim match changed(old node, path, action, old held) {
    some(outcome) => succeeds and identical(outcome, Outcome { node, held, reversal: result })
    none => fails
  }

  [step, ..] = path else {
    if action is :remove { fail :removes_document }
    swap(edit node, edit held)
    return Reversal { action: :replace }
  }

  found = node.find(step, edit search, spot)
  if path.size == 1 and action is :add(position) {
    if node is not :object(_) or found is none {
      return insert(edit node, step, position, edit held)
    }

    if position is not none { fail :already_exists }
  }

  at = found else fail :not_found
  if path.size == 1 and action is :remove { return remove(edit node, at, edit held) }
  change(edit node.child(at), path[1..], action, edit held, edit search, spot.child(at))
}

// Makes a change that's known to apply, as the reversal of the last one does.
pub fn take_back(
  edit node: Value,
  path: [Text],
  action: Action,
  edit held: Value,
  edit search: Finder,
) {
  proved require changed(node, path, action, held) is not none
  claim changed(old node, path, action, old held) is some(outcome)
    and identical(node, outcome.node)
    and identical(held, outcome.held)

  _ = change(edit node, path, action, edit held, edit search) catch _ {
    prove false  // So a failed operation can't end in this panic.
    panic("a change can always be taken back")
  }
}

fn insert(edit parent: Value, step: Str, position: Size?, edit held: Value) -> Reversal
    fails Reason {
  proved require if parent is :object(members) { not members.names.has(step) }
  claim if fails { identical(parent, old parent) and identical(held, old held) }
  claim match inserted(old parent, step, position, old held) {
    some(outcome) =>
      succeeds and identical(outcome, Outcome { node: parent, held, reversal: result })
    none => fails
  }

  match edit parent {
    :null | :bool(_) | :number(_) | :text(_) => fail :not_found
    :list(items) => {
      at = if step == "-" { items.size } else { paths.index_of(step) else fail :not_found }
      if at > items.size { fail :not_found }
      items.insert(at, replace(edit held, :null))
      Reversal { action: :remove, appended_at: if step == "-" { at } else { none } }
    }
    :object(members) => {
      at = position else members.names.size
      if at > members.names.size { fail :position_past_end }
      members.insert(at, step, replace(edit held, :null))
      Reversal { action: :remove }
    }
  }
}

fn remove(edit parent: Value, at: Size, edit held: Value) -> Reversal {
  match edit parent {
    :null | :bool(_) | :number(_) | :text(_) => panic("only a list or an object has children")
    :list(items) => {
      held = items.remove(at)
      Reversal { action: :add(none) }
    }
    :object(members) => {
      held = members.remove(at)
      Reversal { action: :add(at) }
    }
  }
}
