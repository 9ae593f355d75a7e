// The limit on how deep a document is nested.

part of value

// True if the value has no more than this many levels of lists and objects.
pub spec fn is_within(node: Value, levels: Int) -> Bool {
  match node {
    :null | :bool(_) | :number(_) | :text(_) => levels >= 0
    :list(items) => levels > 0 and every item in items { is_within(item, levels - 1) }
    :object(members) => levels > 0
      and every member in members.values { is_within(member, levels - 1) }
  }
}

// True if the value stays within the limit at the end of a path of this many steps.
pub spec fn fits(node: Value, steps: Int) -> Bool { is_within(node, 9_998 - steps) }

pub proof fn more_levels_are_enough(node: Value, levels: Int, more: Int) {
  about is_within(node, levels), is_within(node, more)

  claim if is_within(node, levels) and levels <= more { is_within(node, more) }

  prove every child in node.children() {
    if is_within(child, levels - 1) and levels <= more { is_within(child, more - 1) }
  } by {
    more_levels_are_enough(child, levels - 1, more - 1)
  }
}
