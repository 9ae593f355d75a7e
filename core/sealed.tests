import ../tests/forms { filled_in }
import ./fingerprints { fingerprint }
import ./patch { Patch }
import ./paths { Path }
import ./value { Value }

const first = "88959e68a1c1e71382a6e66b3b46fb863b9b58cb69c43cfb636657cea04b4090"
const second = "228296c63147474e86978cfa7945e06d4a3b84a9a1885110fa53d0d1725ca33e"

// Spells out OLD and NEW as fingerprints, and EDIT as an operation.
fn filled(form: Str) -> Text {
  replacing = `{"op":"replace","path":"/draft","value":2}`
  filled_in(form, [("OLD", "\"{first}\""), ("NEW", "\"{second}\""), ("EDIT", replacing)])
}

test "a sealed patch is written as its seal and then its operations, and reads back" {
  text = filled(`[{"before":OLD,"after":NEW},EDIT]`)
  sealed = SealedPatch {
    before: first,
    after: second,
    operations: [:replace(["draft"], Value.parse("2"))],
  }

  expect sealed.json() == text
  expect SealedPatch.parse(text) == sealed
  expect SealedPatch.parse(filled(`[ {"after": NEW, "before": OLD}, EDIT ]`)) == sealed
}

test "any sealed patch reads back, but not as a plain one" (path: Path, sample: json.Sample) {
  carried = Value.of_tree(sample.tree())
  operations: List<Operation> = [:test(path, carried), :add(path, carried, 0), :remove(path)]
  sealed = SealedPatch {
    before: fingerprint(carried),
    after: second,
    operations: operations[..each(0..=3)],
  }

  expect SealedPatch.parse(sealed.json()) == sealed
  expect Patch.parse(sealed.json()) fails json.Error { cause: :missing, .. }
}

fn error_path(form: Str) -> Text {
  _ = SealedPatch.parse(filled(form)) catch e { return e.path }
  "no error"
}

test error_path {
  `[{"before":OLD,"after":NEW}]`       => "no error"
  `[]`                                 => ""
  `{"before":OLD,"after":NEW}`         => ""
  `[EDIT]`                             => "[0].op"
  `[EDIT,{"before":OLD,"after":NEW}]`  => "[0].op"
  `[null,EDIT]`                        => "[0]"
  `[{"before":OLD},EDIT]`              => "[0].after"
  `[{"after":NEW},EDIT]`               => "[0].before"
  `[{"before":null,"after":NEW},EDIT]` => "[0].before"
  `[{"before":OLD,"after":NEW,"op":"remove"},EDIT]` => "[0].op"
  `[{"before":OLD,"after":NEW,"note":null},EDIT]` => "[0].note"
  `[{"before":OLD,"after":NEW},{"op":"remove"}]` => "[1].path"
  `[{"before":OLD,"after":NEW},EDIT,{"before":NEW,"after":OLD}]` => "[2].op"
}

test "a fingerprint in any other form is refused" {
  wrong = json.quote(
    each(
      first.upper_ascii(),
      "{first[1..]}",
      "{first}0",
      "{first[1..]}g",
      "{first[2..]}é",
      " {first}",
      "",
    )
  )
  expect error_path("[\{\"before\":{wrong},\"after\":NEW\},EDIT]") == "[0].before"
  expect error_path("[\{\"before\":OLD,\"after\":{wrong}\},EDIT]") == "[0].after"
}

test "a number isn't a fingerprint, even with 64 digits" {
  expect error_path("[\{\"before\":{"1".repeat(64)},\"after\":NEW\}]") == "[0].before"
}

test "a seal can't give a fingerprint twice" {
  text = filled(`[{"before":OLD,"after":NEW,"after":OLD},EDIT]`)
  expect SealedPatch.parse(text) fails json.Error { cause: :duplicate_name, .. }
}

test "half a surrogate pair is refused, in a value or a path, with a seal or without" {
  operation =
    each(`{"op":"add","path":"/a","value":"\ud83d"}`, `{"op":"add","path":"/\ud83d","value":1}`)
  seal = filled(`{"before":OLD,"after":NEW}`)
  expect Patch.parse("[{operation}]") fails json.Error { cause: :invalid, .. }
  expect SealedPatch.parse("[{seal},{operation}]") fails json.Error { cause: :invalid, .. }
}
