// What it means to look into a value, and to edit one level of it.

part of value

// The position of the item or member that a step names.
pub spec fn Value.position_of(self, step: Str) -> Size? {
  claim if result is some(at) { at < @children().size }

  match self {
    :null | :bool(_) | :number(_) | :text(_) => none
    :object(members) => members.names.find_where(name => name == step)
    :list(items) => if paths.index_of(step) is some(index) and index < items.size {
      index
    } else {
      none
    }
  }
}

pub spec fn value_at(node: Value, path: [Text]) -> Value? {
  decreases path.size

  if path.is_empty() { return node }
  value_at(node.children()[try node.position_of(path[0])], path[1..])
}

pub spec fn Value.with_child(self, at: Size, child: Value) -> Value {
  require at < @children().size

  match self {
    :null | :bool(_) | :number(_) | :text(_) => self
    :list(items) => :list(items.with_item_at(at, child))
    :object(members) =>
      :object(Members { names: members.names, values: members.values.with_item_at(at, child) })
  }
}

pub spec fn Value.without_child(self, at: Size) -> Value {
  require at < @children().size

  match self {
    :null | :bool(_) | :number(_) | :text(_) => self
    :list(items) => :list(items.without(at))
    :object(members) =>
      :object(Members { names: members.names.without(at), values: members.values.without(at) })
  }
}

// A list ignores the name. The result is none if there's no such position, if the name is taken, or
// if the container is as long as any list can be.
pub spec fn Value.with_new_child(self, at: Size, name: Text, child: Value) -> Value? {
  if at > @children().size or @children().size >= Size.max_items() { return none }
  match self {
    :null | :bool(_) | :number(_) | :text(_) => none
    :list(items) => Value.list(items[..at] + [child] + items[at..])
    :object(members) => {
      if members.names.has(name) { return none }
      Value.object(Members {
        names: members.names[..at] + [name] + members.names[at..],
        values: members.values[..at] + [child] + members.values[at..],
      })
    }
  }
}
