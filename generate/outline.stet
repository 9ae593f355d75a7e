// Numbers every subtree of the old and new documents, so that comparing two of them, or asking how
// long one is as JSON, takes one step.

import json
import ../core/paths
import ../core/value { Value }

pub type NodeId = Size

// Two nodes have the same shape exactly when their values are equal, apart from the order of
// members if the outline ignores that.
pub type Shape = Size

// `name` is empty unless the node is a member. Its children are numbered from `first_child`.
// `size` and `pointer_size` are the bytes of its value and of its path, as a patch writes them.
pub data Node {
  value: read Value,
  name: Str = "",
  parent: NodeId? = none,
  pointer_size: Size = 2,
  first_child: NodeId = 0,
  shape: Shape = 0,
  size: Size = 0,
}

// Returns true if both are lists or both are objects, so that one can be edited into the other.
pub fn Node.can_become(self, other: Node) -> Bool {
  match (@value, other.value) {
    (:list(_), :list(_)) | (:object(_), :object(_)) => true
    else => false
  }
}

// The old document's nodes come first, from 0. In each document, shallower nodes come earlier.
// `is_in_both` says, for each shape, whether both documents have it.
//
// If it ignores member order, it numbers an object's members by name. So neither a shape nor a
// guess at what went where depends on their order.
pub data Outline {
  nodes: List<Node>,
  new_root: NodeId,
  shape_count: Size,
  is_in_both: List<Bool>,
  ignores_member_order: Bool,
}

pub fn Outline.new(before: Value, after: Value, ignores_member_order: Bool = false) -> Outline {
  var nodes = List<Node>()
  add_nodes(edit nodes, before, ignores_member_order)
  new_root = nodes.size
  add_nodes(edit nodes, after, ignores_member_order)
  shape_count = find_shapes(edit nodes)

  var is_old = List.filled(shape_count, false), is_in_both = List.filled(shape_count, false)
  for node in nodes[..new_root] { is_old[node.shape] = true }
  for node in nodes[new_root..] { is_in_both[node.shape] = is_old[node.shape] }
  Outline { nodes, new_root, shape_count, is_in_both, ignores_member_order }
}

// Returns, for each shape, the part of the old document that has it and the shortest path, among
// those that are usable.
pub fn Outline.old_twins(self, is_usable: fn(NodeId) -> Bool) -> List<NodeId?> {
  var twins: List<NodeId?> = List.filled(@shape_count, none)
  for id in 1..@new_root {
    if not is_usable(id) { continue }
    node = @nodes[id]
    if twins[node.shape] is some(best) and @nodes[best].pointer_size <= node.pointer_size {
      continue
    }

    twins[node.shape] = id
  }

  twins
}

// Returns the steps from a node down to one inside it.
pub fn Outline.steps(self, outer: NodeId, inner: NodeId) -> List<Text> {
  var steps = List<Text>(), at = inner
  while at != outer {
    parent = @nodes[at].parent else panic("one node is inside the other")
    is_item = @nodes[parent].value is :list(_)
    steps.push(if is_item { "{at - @nodes[parent].first_child}" } else { @nodes[at].name })
    at = parent
  }

  steps.reverse()
  steps
}

pub fn Outline.children(self, parent: Node) -> [Node] {
  from self

  @nodes[parent.first_child..parent.first_child + parent.value.children().size]
}

// Returns the index, among a node's children, of the one that the document has at this position.
pub fn Outline.child_index(self, parent: Node, position: Size) -> Size {
  if @ignores_member_order and parent.value is :object(members) {
    return @children(parent).partition_point(member => member.name < members.names[position])
  }

  position
}

fn add_nodes(edit nodes: List<Node>, root: Value, sorts_members: Bool) {
  from root

  var id = nodes.size
  nodes.push(Node { value: root })
  while id < nodes.size {
    parent = nodes[id]
    nodes[id].first_child = nodes.size
    for at, child in parent.value.children() {
      var node = Node { value: child, parent: id, pointer_size: parent.pointer_size }
      if parent.value is :object(members) {
        node.name = members.names[at]
        node.pointer_size += step_size(node.name)
      } else {
        node.pointer_size += 1 + digit_count(at)
      }

      nodes.push(node)
    }

    if sorts_members and parent.value is :object(_) {
      first_child = nodes[id].first_child
      nodes[first_child..].sort_by(member => member.name)
    }

    id += 1
  }
}

// Returns the bytes that a name adds to a quoted pointer.
fn step_size(name: Str) -> Size {
  if name.bytes.all(byte => byte >= ' ' and byte is not '"' | '\\' | '~' | '/') {
    return 1 + name.size
  }

  json.quote(paths.pointer([name])).size - 2
}

fn digit_count(number: Size) -> Size {
  var count = 1, rest = number
  while rest >= 10 {
    rest /= 10
    count += 1
  }

  count
}

// A shape's key is the value's JSON with each child's shape in place of the child. Keys are
// compared in full, so two values can't be confused as they could by a hash. Returns how many
// shapes there are.
fn find_shapes(edit nodes: [Node]) -> Size {
  var shapes = Map<Text, Shape>(), key = ""
  for id in reverse 0..nodes.size {
    key.clear()
    node = nodes[id]
    count = node.value.children().size
    size = write_key(edit key, node.value, nodes[node.first_child..node.first_child + count])
    unused = shapes.size
    nodes[id].shape = shapes.get_or_insert(key, unused)
    nodes[id].size = size
  }

  shapes.size
}

// Returns the size of the value's own JSON.
fn write_key(edit key: Text, whole: Value, children: [Node]) -> Size {
  if children.is_empty() {
    whole.write_json(edit key)
    return key.size
  }

  var left_out = 0
  key.push(if whole is :list(_) { '[' } else { '{' })
  for child in children {
    if whole is :object(_) {
      json.quote_into(edit key, child.name)
      key.push(':')
    }

    key.add_int(child.shape)
    key.push(',')  // The last one counts for the closing bracket.
    left_out += child.size - digit_count(child.shape)
  }

  key.size + left_out
}
