import ../test/texts { object }

// Returns the patched document or the reason, after checking the undo patch or the rollback.
fn outcome(document: Str, operations: Str) -> Text {
  var patched = Value.parse(document)
  patch = Patch.parse("[{operations}]")
  undo = apply_in_place(edit patched, patch) catch failure {
    expect patched.json() == document
    return failure.reason.name
  }

  text = patched.json()
  _ = apply_in_place(edit patched, Patch.parse(undo.json()))
  expect patched.json() == document
  text
}

test "add" {
  expect outcome(`{"b":1}`, `{"op":"add","path":"/a","value":2}`) == `{"b":1,"a":2}`
  expect outcome(`{"b":1}`, `{"op":"add","path":"/a","value":2,"position":0}`) == `{"a":2,"b":1}`
  expect outcome(`{"a":1,"b":1}`, `{"op":"add","path":"/a","value":2}`) == `{"a":2,"b":1}`
  expect outcome(`{}`, `{"op":"add","path":"/-","value":2}`) == `{"-":2}`
  expect outcome(`[1,3]`, `{"op":"add","path":"/1","value":2}`) == `[1,2,3]`
  expect outcome(`[1]`, `{"op":"add","path":"/1","value":2}`) == `[1,2]`
  expect outcome(`[[1]]`, `{"op":"add","path":"/0/-","value":[2]}`) == `[[1,[2]]]`
  expect outcome(`1`, `{"op":"add","path":"","value":2}`) == `2`
  expect outcome(`[1]`, `{"op":"add","path":"/2","value":2}`) == "not_found"
  expect outcome(`[1]`, `{"op":"add","path":"/0/a","value":2}`) == "not_found"
  expect outcome(`{}`, `{"op":"add","path":"/a/b","value":2}`) == "not_found"
  expect outcome(`{}`, `{"op":"add","path":"/a","value":2,"position":1}`) == "position_past_end"
  expect outcome(`{"a":1}`, `{"op":"add","path":"/a","value":2,"position":0}`) == "already_exists"
}

test "remove and replace" {
  expect outcome(`{"c":1,"b":2.0,"a":3}`, `{"op":"remove","path":"/b"}`) == `{"c":1,"a":3}`
  expect outcome(`[1,2,3]`, `{"op":"remove","path":"/1"}`) == `[1,3]`
  expect outcome(`[1]`, `{"op":"remove","path":"/-"}`) == "not_found"
  expect outcome(`[1]`, `{"op":"remove","path":""}`) == "removes_document"
  expect outcome(`{"b":[1],"a":2}`, `{"op":"replace","path":"/b/0","value":3}`) == `{"b":[3],"a":2}`
  expect outcome(`[1]`, `{"op":"replace","path":"","value":3}`) == `3`
  expect outcome(`{}`, `{"op":"replace","path":"/a","value":3}`) == "not_found"
}

fn moved(document: Str, source: Str, path: Str) -> Text {
  outcome(document, "\{\"op\":\"move\",\"from\":\"{source}\",\"path\":\"{path}\"\}")
}

test moved {
  `{"a":1,"b":2}`, "/a", "/c"         => `{"b":2,"c":1}`
  `{"a":1,"b":2,"c":3}`, "/a", "/b"   => `{"b":1,"c":3}`
  `{"a":1,"b":2}`, "/a", "/a"         => `{"b":2,"a":1}`
  `{"a":{"b":1,"c":2}}`, "/a/b", "/a" => `{"a":1}`
  `{"a":[1]}`, "/a", ""               => `[1]`
  `[1]`, "", ""                       => `[1]`
  `[1,2,3,4]`, "/1", "/3"             => `[1,3,4,2]`
  `[1,2,3]`, "/0", "/-"               => `[2,3,1]`
  `[[1,2]]`, "/0/0", "/0"             => `[1,[2]]`
  `[1,2]`, "/0", "/2"                 => "not_found"
  `{"a":1,"b":2}`, "/a", "/c/d"       => "not_found"
  `{}`, "/a", "/a"                    => "source_not_found"
  `{"a":{}}`, "/a", "/a/b"            => "moves_into_itself"
}

test "copy and test" {
  expect outcome(`{"a":[1]}`, `{"op":"copy","from":"","path":"/a/0"}`) == `{"a":[{"a":[1]},1]}`
  expect outcome(`{"a":1,"b":2}`, `{"op":"copy","from":"/b","path":"/a"}`) == `{"a":2,"b":2}`
  expect outcome(`{}`, `{"op":"copy","from":"/b","path":"/a"}`) == "source_not_found"
  expect outcome(`{"a":1}`, `{"op":"test","path":"/a","value":1.0}`) == `{"a":1}`
  expect outcome(`{"a":1}`, `{"op":"test","path":"/a","value":"1"}`) == "test_failed"
  expect outcome(`{}`, `{"op":"test","path":"/a","value":null}`) == "not_found"
}

test "a failure names its operation, and takes back the earlier ones" {
  var document = Value.parse(`{"a":1,"b":[2]}`)
  patch = Patch {
    operations: [:remove(["a"]), :add(["b", "-"], :null, none), :test(["b", "0"], :null)],
  }

  _ = apply_in_place(edit document, patch) catch failure {
    expect failure == Failure { index: 2, kind: "test", path: ["b", "0"], reason: :test_failed }
    expect "{failure}"
      == `operation 2 (test "/b/0") failed: the document has a different value there`
    expect document.json() == `{"a":1,"b":[2]}`
    return
  }

  panic("the patch should have failed")
}

test "a move is undone without carrying its value" {
  var document = Value.parse(`{"a":[1,2,3],"b":[]}`)
  undo = apply_in_place(edit document, Patch { operations: [:move(["a"], ["b", "-"], none)] })
  expect undo.json() == `[{"op":"move","from":"/b/0","path":"/a","position":0}]`
}

fn tested(document: Str, expected: Str) -> Text {
  outcome(document, "\{\"op\":\"test\",\"path\":\"\",\"value\":{expected}\}")
}

test "a number whose exponent has over 15 digits matches only its own spelling" {
  expect tested("1e100000000000000", "10e99999999999999") == "1e100000000000000"
  expect tested("1e1000000000000001", "10e1000000000000000") == "test_failed"
  expect tested("1e1000000000000001", "1e1000000000000001") == "1e1000000000000001"
}

// Sets each of the members "k0" to "k999", in an order that gets their object an index.
fn scattered_replaces(number: Str) -> List<Operation> {
  List.filled_by(1_000, turn => Operation.replace(["k{turn * 373 % 1_000}"], Value.parse(number)))
}

test "a move that shifts every member of an indexed object is followed, undone and rolled back" {
  original = Value.parse(object(1_000, at => "\"k{at}\":{at}"))
  var patch = Patch { operations: scattered_replaces("-1") }
  patch.operations.push(:move(["k0"], ["k0"], none))
  patch.operations.append(scattered_replaces("-2"))

  var document = copy original
  undo = apply_in_place(edit document, patch)
  expect document.json() == object(1_000, at => "\"k{(at + 1) % 1_000}\":-2")
  _ = apply_in_place(edit document, undo)
  expect document == original

  patch.operations.push(:remove(["k1000"]))
  expect apply_in_place(edit document, patch) fails Failure { index: 2_001, reason: :not_found, .. }
  expect document == original
}

test "a whole surrogate pair is read as its character" {
  expect outcome("\{\}", `{"op":"add","path":"/a","value":"\ud83d\ude00"}`) == `{"a":"😀"}`
}
