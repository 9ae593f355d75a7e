test "a value keeps the order of its members and the spelling of its numbers" {
  text = `{"b":[1.0,1e2,-0,123456789012345678901234567890],"a":{"":null,"x\n":"é\"","t":true}}`
  expect Value.parse(text).json() == text
  expect Value.parse(`{"a":1,"b":2}`) != Value.parse(`{"b":2,"a":1}`)
  expect Value.parse("1") != Value.parse("1.0")
}

test "a value is written as std writes its tree, and converts back" (sample: json.Sample) {
  tree = sample.tree()
  value = Value.of_tree(tree)
  expect value.json() == tree.json()
  expect value.tree() == tree
  expect Value.parse(value.json()) == value
}

test "text that can't be kept exactly is refused" {
  expect Value.parse(`{"a":1,"a":2}`) fails json.Error { cause: :duplicate_name, .. }
  expect Value.parse(`"\ud83d"`) fails json.Error { cause: :invalid, .. }
  expect Value.parse(`[1,]`) fails json.Error { cause: :not_json, .. }
}

test "a document may be nested 9,998 deep" {
  deepest = "[".repeat(9_998) + "]".repeat(9_998)
  expect Value.parse(deepest).json() == deepest
  expect Value.parse("[{deepest}]") fails json.Error { cause: :too_deep, .. }
}
