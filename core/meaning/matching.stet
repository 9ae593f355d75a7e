// When a test operation passes (RFC 6902, section 4.6), and what ignoring member order means.

part of value

// True if the values are equal apart from the order of members and the spelling of numbers.
pub spec fn are_alike(a: Value, b: Value) -> Bool {
  match a {
    :null => b is :null
    :bool(flag) => b is :bool(other) and flag == other
    :text(text) => b is :text(other) and text == other
    :number(number) =>
      b is :number(other) and (number.source == other.source or number.compare(other) == some(0))
    :list(items) => b is :list(others)
      and items.size == others.size
      and every at in 0..items.size { are_alike(items[at], others[at]) }
    :object(members) => b is :object(others)
      and members.names.size == others.names.size
      and every at in 0..members.names.size {
        has_alike(others, members.names[at], members.values[at])
      }
  }
}

spec fn has_alike(members: Members, name: Text, wanted: Value) -> Bool {
  members.names.find_where(each => each == name) is some(at)
    and are_alike(wanted, members.values[at])
}

// True if the values are equal apart from the order of members, at any depth.
pub spec fn differ_only_in_order(a: Value, b: Value) -> Bool {
  match a {
    :null | :bool(_) | :number(_) | :text(_) => identical(a, b)
    :list(items) => b is :list(others)
      and items.size == others.size
      and every at in 0..items.size { differ_only_in_order(items[at], others[at]) }
    :object(members) => b is :object(others)
      and members.names.size == others.names.size
      and every at in 0..members.names.size {
        has_in_any_order(others, members.names[at], members.values[at])
      }
  }
}

spec fn has_in_any_order(members: Members, name: Text, wanted: Value) -> Bool {
  members.names.find_where(each => each == name) is some(at)
    and differ_only_in_order(wanted, members.values[at])
}

spec fn agree(a: Value, b: Value, numbers: Numbers) -> Bool {
  match numbers {
    :by_value => are_alike(a, b)
    :by_spelling => differ_only_in_order(a, b)
  }
}

// A receiver that holds the very value that's expected is never turned away.
pub proof fn a_value_is_like_itself(node: Value) {
  claim are_alike(node, node)

  prove every child in node.children() { are_alike(child, child) } by {
    a_value_is_like_itself(child)
  }
}
