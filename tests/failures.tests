// Checks how a failure prints, since it may go to a log and its patch may be a stranger's.

import pathpatch { Failure, Operation, Patch, SealedPatch, Value }

// Returns the failure of these operations on the document 1, which has to be the same with a seal.
fn failure_of(operations: Str) -> Failure {
  document = Value.parse("1")
  version = pathpatch.fingerprint(document)
  plain = Patch.parse("[{operations}]")
  with_seal =
    SealedPatch.parse("[\{\"before\":\"{version}\",\"after\":\"{version}\"\},{operations}]")
  _ = pathpatch.apply(document, plain) catch failure {
    _ = pathpatch.apply_sealed(document, with_seal) catch sealed {
      expect "{sealed}" == "{failure}"
      return failure
    }
  }

  panic("the patch should have failed")
}

test "a path is printed as the patch's JSON writes it, and is still read as it is" {
  forged = failure_of(`{"op":"remove","path":"/a\"\nb"}`)
  expect "{forged}" == `operation 0 (remove "/a\"\nb") failed: the path isn't in the document`
  expect forged.path == ["a\"\nb"]

  plain = failure_of(`{"op":"remove","path":"/é/a~1b"}`)
  expect "{plain}" == `operation 0 (remove "/é/a~1b") failed: the path isn't in the document`
}

// Each byte stands for a character that JSON or a pointer treats specially, or for one of the rest.
fn awkward(bytes: [u8]) -> Text {
  others: List<Text> = [
    "\"",
    "\\",
    "/",
    "~",
    "~0",
    " ",
    "a",
    "é",
    "\u{7f}",
    "\u{2028}",
    "\") failed: ",
  ]
  bytes
    .map(byte => if byte < 128 { "{Char(byte % 32)}" } else { others[byte % others.size] })
    .join("")
}

fn expect_one_line(printed: Str) { expect printed.bytes.all(byte => byte >= ' ') }

test "a failure prints as one line, and its path reads back as a JSON string" (
  steps: List<List<u8>>,
) {
  path = ["a"] + steps.first_items(3).map(step => awkward(step))
  operation = each(
    Operation.add(path, :null, none),
    Operation.remove(path),
    Operation.replace(path, :null),
    Operation.move(["b"] + path, path, none),
    Operation.copy(path, path, none),
    Operation.test(path, :null),
  )

  failure = failure_of(operation.json())
  printed = "{failure}"
  expect_one_line(printed)
  expect printed.strip_prefix("operation 0 ({operation.kind()} ") is some(rest)
    and rest.strip_suffix(") failed: {failure.reason}") is some(quoted)
    and Value.parse(quoted) == Value.text(pathpatch.pointer(path))
    and operation.json().contains("\"path\":{quoted}")
}

test "so does an error in reading a patch, whatever it names" (bytes: List<u8>) {
  name = Value.text("x" + awkward(bytes)).json()
  form = each(
    `[{#:1}]`,
    `[{"op":#,"path":""}]`,
    `[{"op":"remove","path":#}]`,
    `[{"op":"add","path":"","value":{#:1,#:2}}]`,
    `[{"op":"add","path":"","value":{#:{#:tru}}}]`,
    `[{"before":#,"after":#}]`,
  )

  for text in [form.replace("#", name), form.replace("#", "\"{awkward(bytes)}\"")] {
    _ = Patch.parse(text) catch error { expect_one_line("{error}") }
    _ = SealedPatch.parse(text) catch error { expect_one_line("{error}") }
  }
}

fn printed_failure(operation: Str) -> Text {
  _ = pathpatch.apply(Value.parse(`{"a":{}}`), Patch.parse("[{operation}]")) catch failure {
    return "{failure}"
  }

  panic("the patch should have failed")
}

test "each reason prints in words" {
  expect printed_failure(`{"op":"copy","from":"/x","path":"/b"}`)
    == `operation 0 (copy "/b") failed: the "from" path isn't in the document`
  expect printed_failure(`{"op":"add","path":"/a","value":1,"position":0}`)
    == `operation 0 (add "/a") failed: the member should be new, but it exists`
  expect printed_failure(`{"op":"add","path":"/b","value":1,"position":2}`)
    == `operation 0 (add "/b") failed: the position is past the end of the object`
  expect printed_failure(`{"op":"move","from":"/a","path":"/a/b"}`)
    == `operation 0 (move "/a/b") failed: a value can't be moved into itself`
  expect printed_failure(`{"op":"remove","path":""}`)
    == `operation 0 (remove "") failed: the whole document can't be removed`
}
