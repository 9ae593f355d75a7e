// Checks that a patch reuses a list or an object that changes place and is edited too.

import pathpatch { Patch, Value }
import random { Rng }

fn list(count: Size, item: fn(Size) -> Text) -> Text {
  "[{List.filled_by(count, at => item(at)).join(",")}]"
}

// Returns the patch's JSON, after checking that it and its undo work.
fn sent(before: Str, after: Str, with_tests: Bool = false) -> Text {
  document = Value.parse(before)
  message = pathpatch.diff(document, Value.parse(after), with_tests).json()
  applied = pathpatch.apply(document, Patch.parse(message))
  expect applied.document.json() == after
  expect pathpatch.apply(applied.document, applied.undo).document.json() == before
  message
}

// Returns the kind of each operation that isn't a test, with a space after it.
fn kinds(message: Str) -> Text {
  var out = ""
  for operation in Patch.parse(message).operations {
    if operation is not :test(_, _) { out.add("{operation.kind()} ") }
  }

  out
}

fn record(id: Int, seen: Int) -> Text {
  "\{\"node\":\{\"id\":{id},\"body\":\"{"text {id} ".repeat(50)}\",\"seen\":{seen}\}\}"
}

test "records whose ids are a level down are edited in their shifted list" {
  expect sent(list(999, at => record(at + 1, 1)), list(1_000, at => record(at, 2))).size <= 55_000
}

// Returns the form of a value that has # some levels down, and $ at one of those levels.
fn random_form(edit rng: Rng) -> Text {
  wrappers: List<Text> = [`[#]`, `[0,#]`, `{"node":#}`, `{"kind":"same","data":#}`]
  var form: Text = "#"
  levels = 1 + rng.below(6)
  edited_level = rng.below(levels)
  for level in 0..levels {
    wrapper: Text = if level == edited_level { `{"id":#,"seen":$}` } else { wrappers[rng.below(4)] }
    form = wrapper.replace("#", form)
  }

  form
}

fn filled_in(form: Str, id: Int, seen: Int) -> Text {
  form.replace("#", "\"{id}:{"x".repeat(300)}\"").replace("$", "{seen}")
}

test "an edited item takes one edit in a shifted list, however deep its id is" (
  seed: u64,
  with_tests: Bool,
) {
  var rng = random.new(seed)
  form = random_form(edit rng)
  (count, added) = (1 + rng.below(8), 1 + rng.below(3))
  before = list(count, at => filled_in(form, added + at, 1))
  after = list(added + count, at => filled_in(form, at, 2))
  expect kinds(sent(before, after, with_tests)) == "add ".repeat(added) + "replace ".repeat(count)
}
