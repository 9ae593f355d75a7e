import ./paths

test "what may drop a value needs a test of the same path just before it" {
  dropping = each(
    Operation.remove(["a"]),
    Operation.replace(["a"], :null),
    Operation.add(["a"], :null, none),
    Operation.copy(["b"], ["a"], none),
  )

  expect is_guarded([:test(["a"], :null), dropping])
  expect not is_guarded([dropping])
  expect not is_guarded([:test(["b"], :null), dropping])
  expect not is_guarded([:test(["a"], :null), :test(["b"], :null), dropping])
}

test "a position stands in for a test, except for the whole document" {
  expect is_guarded([:add(["a"], :null, 0), :copy(["a"], ["b"], 0), :move(["b"], ["c"], 0)])
  expect not is_guarded([:add([], :null, 0)])
  expect not is_guarded([:test(["a"], :null), :move(["b"], ["a"], none)])
}

fn guards_move(source: Str, path: Str) -> Bool {
  steps = (paths.parse_pointer(source) else [], paths.parse_pointer(path) else [])
  is_guarded([:test(steps.1, :null), :move(steps.0, steps.1, none)])
}

// A test only guards a move that can't disturb what was tested.
test guards_move {
  "/b/0", "/a"     => true
  "/b/0", "/a/c"   => true
  "/a/b/0", "/a/c" => true
  "/a/0", "/a/1/c" => false
  "/0", "/1/c"     => false
  "/a/0", "/a/1"   => false
  "/a/0", "/a"     => false
  "/a/0", ""       => false
}
