test "apply returns the new document and a patch that undoes it" {
  original = Value.parse(`{"a":1,"b":2}`)
  applied = apply(original, Patch.parse(`[{"op":"remove","path":"/a"}]`))
  expect applied.document.json() == `{"b":2}`
  expect applied.undo.json() == `[{"op":"add","path":"/a","value":1,"position":0}]`
  expect apply(applied.document, applied.undo).document == original
}

test "a path is written as a pointer, and read back" {
  expect pointer(["a/b", "0"]) == "/a~1b/0"
  expect parse_pointer("/a~1b/0") == some(["a/b", "0"])
}
