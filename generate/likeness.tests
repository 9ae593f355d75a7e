import ../core/paths
import ../core/value { Value }

// Returns what's alike, such as "/b ~ /a; /b/0 ~ /a/0", apart from the whole documents.
fn alike(before: Str, after: Str) -> Text {
  (old_value, new_value) = (Value.parse(before), Value.parse(after))
  outline = Outline.new(old_value, new_value)
  var lines = List<Text>()
  for id, old_id in find(outline, List.filled(outline.nodes.size, true)) {
    if id == outline.new_root { continue }
    path = paths.pointer(outline.steps(outline.new_root, id))
    lines.push("{path} ~ {paths.pointer(outline.steps(0, old_id))}")
  }

  lines.sorted().join("; ")
}

test "two values are alike if they share over half of each" {
  expect alike(`{"a":[1,2,3,4]}`, `{"b":[1,2,7,8]}`) == "/b ~ /a"
  expect alike(`{"a":[1,2,3,4]}`, `{"b":[1,6,7,8]}`) == ""
  expect alike(`{"a":[1,2,3,4,5]}`, `{"b":[1,2]}`) == ""
  expect alike(`{"a":[1,2]}`, `{"b":[1,2,3,4,5]}`) == ""
}

test "a list isn't like an object, nor a member like one of another name" {
  expect alike(`{"a":["a long text"]}`, `{"b":{"":"a long text"}}`) == ""
  expect alike(`{"a":{"x":"a long text"}}`, `{"b":{"y":"a long text"}}`) == ""
}

test "what they share may be deep inside, and they may be at different depths" {
  expect alike(`{"a":[{"x":[1,2,3]}]}`, `{"n":{"text":"a long text","b":[{"x":[1,2,4]}]}}`)
    == "/n/b ~ /a; /n/b/0 ~ /a/0; /n/b/0/x ~ /a/0/x"
}

test "the rarest part decides, and common ones still count as shared" {
  expect alike(
    `{"a":["a long text",1,0],"b":["a long text",2,0]}`,
    `{"c":["a long text",2,9],"d":["a long text",1,9]}`,
  ) == "/c ~ /b; /d ~ /a"
}

test "values with only common parts are matched in order" {
  expect alike(`{"a":[1,1,1,2],"b":[1,1,1,3]}`, `{"c":[1,1,1,4],"d":[1,1,1,5]}`)
    == "/c ~ /a; /d ~ /b"
}
