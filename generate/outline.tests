import random
import ../tests/samples

test "shapes and sizes agree with the values" (seed: u64) {
  var rng = random.new(seed)
  before = samples.random_value(edit rng, 3)
  after = Value.list(List.filled_by(12, _ => samples.random_value(edit rng, 1)))
  outline = Outline.new(before, after)
  for id, node in outline.nodes {
    path = outline.steps(if id < outline.new_root { 0 } else { outline.new_root }, id)
    expect (if id < outline.new_root { before.get(path) } else { after.get(path) }) == node.value
    expect node.size == node.value.json().size
    expect node.pointer_size == json.quote(paths.pointer(path)).size
    others = if id < outline.new_root {
      outline.nodes[outline.new_root..]
    } else {
      outline.nodes[..outline.new_root]
    }

    expect outline.is_in_both[node.shape] == others.any(twin => twin.value == node.value)
    for other in outline.nodes {
      expect (node.shape == other.shape) == (node.value == other.value)
    }
  }
}

test "a name's size is counted as it's escaped" (name: Text) {
  expect step_size(name) == json.quote(paths.pointer([name])).size - 2
}
