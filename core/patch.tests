test "each operation is written as RFC 6902 says, and reads back" {
  patch = Patch {
    operations: [
      :add(["a/b", "-"], :null, none),
      :add(["a"], :bool(true), 0),
      :remove(["m~n", "\""]),
      :replace([], :list([])),
      :move(["a"], ["b"], 2),
      :copy(["a", "0"], [""], none),
      :test(["a"], :text("x")),
    ],
  }

  written = [
    `{"op":"add","path":"/a~1b/-","value":null}`,
    `{"op":"add","path":"/a","value":true,"position":0}`,
    `{"op":"remove","path":"/m~0n/\""}`,
    `{"op":"replace","path":"","value":[]}`,
    `{"op":"move","from":"/a","path":"/b","position":2}`,
    `{"op":"copy","from":"/a/0","path":"/"}`,
    `{"op":"test","path":"/a","value":"x"}`,
  ]

  text = "[{written.join(",")}]"
  expect patch.json() == text
  expect Patch.parse(text) == patch
}

test "any patch reads back" (source: Path, path: Path, sample: json.Sample, position: Size?) {
  carried = Value.of_tree(sample.tree())
  patch = Patch {
    operations: [
      :add(path, carried, position),
      :remove(path),
      :replace(path, carried),
      :move(source, path, position),
      :copy(source, path, position),
      :test(path, carried),
    ],
  }

  expect Patch.parse(patch.json()) == patch
}

test "members that an operation doesn't use are ignored" {
  expect Patch.parse(`[{"path":"/a","op":"remove","value":1,"from":2,"xyz":3}]`).operations
    == [:remove(["a"])]
}

fn error_path(operation: Str) -> Text {
  _ = Patch.parse(`[{"op":"remove","path":"/a"},` + operation + "]") catch e { return e.path }
  "no error"
}

test error_path {
  `{"path":"/a"}`                         => "[1].op"
  `{"op":"merge","path":"/a"}`            => "[1].op"
  `{"op":"remove"}`                       => "[1].path"
  `{"op":"remove","path":"a"}`            => "[1].path"
  `{"op":"add","path":"/a"}`              => "[1].value"
  `{"op":"move","path":"/a"}`             => "[1].from"
  `{"op":"copy","path":"/a","from":"/~"}` => "[1].from"
  `{"op":"add","path":"/a","value":1,"position":-1}` => "[1].position"
  `7`                                     => "[1]"
}

test "a patch has to be a list, with no repeated names" {
  expect Patch.parse(each("null", `{"op":"remove","path":"/a"}`)) fails json.Error { .. }
  expect Patch.parse(`[{"op":"add","path":"/a","value":1,"op":"remove"}]`) fails json.Error {
    cause: :duplicate_name,
    ..,
  }
}

test "a patch that carries the deepest document reads back" {
  patch = Patch { operations: [:replace([], Value.parse("[".repeat(9_998) + "]".repeat(9_998)))] }
  expect Patch.parse(patch.json()) == patch
}
