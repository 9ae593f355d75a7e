test "a value keeps the order of its members and the spelling of its numbers" {
  text = `{"b":[1.0,1e2,-0,123456789012345678901234567890],"a":{"":null,"x\n":"é\"","t":true}}`
  expect Value.parse(text).json() == text
  expect Value.parse(`{"a":1,"b":2}`) != Value.parse(`{"b":2,"a":1}`)
  expect Value.parse("1") != Value.parse("1.0")
}

test "a value is written as std writes its tree, and converts back" (sample: json.Sample) {
  tree = sample.tree()
  value = Value.of_tree(tree)
  expect value.json() == tree.json()
  expect value.tree() == tree
  expect Value.parse(value.json()) == value
}

test "text that can't be kept exactly is refused" {
  expect Value.parse(`{"a":1,"a":2}`) fails json.Error { cause: :duplicate_name, .. }
  expect Value.parse(`"\ud83d"`) fails json.Error { cause: :invalid, .. }
  expect Value.parse(`[1,]`) fails json.Error { cause: :not_json, .. }
}

test "a document may be nested 9,998 deep" {
  deepest = "[".repeat(9_998) + "]".repeat(9_998)
  expect Value.parse(deepest).json() == deepest
  expect Value.parse("[{deepest}]") fails json.Error { cause: :too_deep, .. }
}

test "get follows names and indexes" {
  document = Value.parse(`{"a":[1,{"0":true}],"":2}`)
  expect document.get([]) == document
  expect document.get(["a", "1", "0"]) == Value.bool(true)
  expect document.get([""]) == Value.parse("2")
  expect document.get(["a", each("2", "-", "01", "x")]) is none
  expect document.get(["a", "0", "0"]) is none
}

test "a member is found wherever the search starts" {
  :object(members) = Value.parse(`{"0":0,"1":0,"2":0,"3":0}`) else panic("not an object")
  near = each(0..7)
  for at in 0..4 { expect members.find("{at}", near) == at }
  expect members.find("4", near) is none
}

fn texts_match(a: Str, b: Str) -> Bool { Value.parse(a).matches(Value.parse(b)) }

test texts_match {
  `{"a":1,"b":[2]}`, `{"b":[2.0],"a":10e-1}` => true
  `1e9999999999999999`, `1e9999999999999999` => true
  `{"a":1,"b":2}`, `{"b":1,"a":2}`           => false
  `{"a":1,"b":2}`, `{"b":2,"c":1}`           => false
  `{"a":1}`, `{"a":1,"b":2}`                 => false
  `[1,2]`, `[2,1]`                           => false
  `[1]`, `[1,2]`                             => false
  `9007199254740992`, `9007199254740993`     => false
  `10`, `"10"`                               => false
  `[]`, `{}`                                 => false
}

fn equal_in_any_order(a: Str, b: Str) -> Bool { Value.parse(a).equals_in_any_order(Value.parse(b)) }

test equal_in_any_order {
  `{"a":1,"b":[{"x":2,"y":3}]}`, `{"b":[{"y":3,"x":2}],"a":1}` => true
  `{"a":1,"b":[2]}`, `{"b":[2.0],"a":1}` => false
  `{"a":1,"b":2}`, `{"b":1,"a":2}`       => false
  `{"a":1,"b":2}`, `{"b":2,"c":1}`       => false
  `{"a":1}`, `{"a":1,"b":2}`             => false
  `[1,2]`, `[2,1]`                       => false
  `[]`, `{}`                             => false
}

test "an object is built from names and values, unless a name repeats" {
  expect Value.of_members(["b", "a"], [:null, :bool(true)]) == Value.parse(`{"b":null,"a":true}`)
  expect Value.of_members(["a", "b", "a"], [:null, :null, :null]) is none
}
