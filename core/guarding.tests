test "what may drop a value needs a test of the same path just before it" {
  dropping = each(
    Operation.remove(["a"]),
    Operation.replace(["a"], :null),
    Operation.add(["a"], :null, none),
    Operation.copy(["b"], ["a"], none),
  )

  expect is_guarded([:test(["a"], :null), dropping])
  expect not is_guarded([dropping])
  expect not is_guarded([:test(["b"], :null), dropping])
  expect not is_guarded([:test(["a"], :null), :test(["b"], :null), dropping])
}

test "a position stands in for a test, except for the whole document" {
  expect is_guarded([:add(["a"], :null, 0), :copy(["a"], ["b"], 0), :move(["b"], ["c"], 0)])
  expect not is_guarded([:add([], :null, 0)])
  expect not is_guarded([:test(["a"], :null), :move(["b"], ["a"], none)])
}
