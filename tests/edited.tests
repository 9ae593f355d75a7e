// Checks that a patch reuses a list or an object that changes place and is edited too.

import pathpatch { Patch, Value }

fn list(count: Size, item: fn(Size) -> Text) -> Text {
  "[{List.filled_by(count, at => item(at)).join(",")}]"
}

// Returns the patch's JSON, after checking that it and its undo work.
fn sent(before: Str, after: Str, with_tests: Bool = false) -> Text {
  document = Value.parse(before)
  message = pathpatch.diff(document, Value.parse(after), with_tests).json()
  applied = pathpatch.apply(document, Patch.parse(message))
  expect applied.document.json() == after
  expect pathpatch.apply(applied.document, applied.undo).document.json() == before
  message
}

fn record(id: Int, seen: Int) -> Text {
  "\{\"node\":\{\"id\":{id},\"body\":\"{"text {id} ".repeat(50)}\",\"seen\":{seen}\}\}"
}

test "records whose ids are a level down are edited in their shifted list" {
  expect sent(list(999, at => record(at + 1, 1)), list(1_000, at => record(at, 2))).size <= 55_000
}
