import random
import ../tests/samples

fn path_of(outline: Outline, id: NodeId) -> List<Text> {
  parent = outline.nodes[id].parent else return []
  step: Text = match outline.nodes[parent].value {
    :list(_) => "{id - outline.nodes[parent].first_child}"
    else => outline.nodes[id].name
  }

  path_of(outline, parent) + [step]
}

test "shapes and sizes agree with the values" (seed: u64) {
  var rng = random.new(seed)
  before = samples.random_value(edit rng, 3)
  after = Value.list(List.filled_by(12, _ => samples.random_value(edit rng, 1)))
  outline = Outline.new(before, after)
  for id, node in outline.nodes {
    path = path_of(outline, id)
    expect (if id < outline.new_root { before.get(path) } else { after.get(path) }) == node.value
    expect node.size == node.value.json().size
    expect node.pointer_size == json.quote(paths.pointer(path)).size
    for other in outline.nodes {
      expect (node.shape == other.shape) == (node.value == other.value)
    }
  }
}

test "a name's size is counted as it's escaped" (name: Text) {
  expect step_size(name) == json.quote(paths.pointer([name])).size - 2
}
