// Checks that a patch reuses a list or an object that changes place and is edited too.

import pathpatch { Patch, Value }
import random { Rng }
import ../test/texts { list }
import ./forms { filled_in }

// Returns the patch's JSON, after checking that it and its undo work.
fn sent(before: Str, after: Str, with_tests: Bool = false) -> Text {
  document = Value.parse(before)
  message = pathpatch.diff(document, Value.parse(after), with_tests).json()
  applied = pathpatch.apply(document, Patch.parse(message))
  expect applied.document.json() == after
  expect pathpatch.apply(applied.document, applied.undo).document.json() == before
  message
}

// Returns the kind of each operation that isn't a test, with a space after it.
fn kinds(message: Str) -> Text {
  var out = ""
  for operation in Patch.parse(message).operations {
    if operation is not :test(_, _) { out.add("{operation.kind()} ") }
  }

  out
}

fn record(id: Int, seen: Int) -> Text {
  "\{\"node\":\{\"id\":{id},\"body\":\"{"text {id} ".repeat(50)}\",\"seen\":{seen}\}\}"
}

test "records whose ids are a level down are edited in their shifted list" {
  expect sent(list(999, at => record(at + 1, 1)), list(1_000, at => record(at, 2))).size <= 55_000
}

// Returns the form of a value that has # some levels down, and $ at one of those levels.
fn random_form(edit rng: Rng) -> Text {
  wrappers: List<Text> = [`[#]`, `[0,#]`, `{"node":#}`, `{"kind":"same","data":#}`]
  var form: Text = "#"
  levels = 1 + rng.below(6)
  edited_level = rng.below(levels)
  for level in 0..levels {
    wrapper: Text = if level == edited_level { `{"id":#,"seen":$}` } else { wrappers[rng.below(4)] }
    form = wrapper.replace("#", form)
  }

  form
}

fn long_id(id: Int) -> Text { "\"{id}:{"x".repeat(300)}\"" }

test "an edited item takes one edit in a shifted list, however deep its id is" (
  seed: u64,
  with_tests: Bool,
) {
  var rng = random.new(seed)
  form = random_form(edit rng)
  (count, added) = (1 + rng.below(8), 1 + rng.below(3))
  before = list(count, at => filled_in(form, [("#", long_id(added + at)), ("$", "1")]))
  after = list(added + count, at => filled_in(form, [("#", long_id(at)), ("$", "2")]))
  expect kinds(sent(before, after, with_tests)) == "add ".repeat(added) + "replace ".repeat(count)
}

// Returns the numbers from 0 to 49,999, with this one in place of the first.
fn numbers(first: Int) -> Text { list(50_000, at => "{if at == 0 { first } else { at }}") }

fn with_numbers(form: Str) -> Text { filled_in(form, [("N", numbers(0)), ("E", numbers(-1))]) }

test "a list that's renamed and edited is moved" {
  expect sent(with_numbers(`{"p":N,"v":1}`), with_numbers(`{"q":E,"v":1}`)).size <= 120
}

test "a list that's edited and gets a new parent is moved" {
  expect sent(with_numbers(`{"p":N,"v":1}`), with_numbers(`{"v":1,"data":{"p":E}}`)).size <= 200
}

test "an edited list isn't sent again when the top level around it is replaced" {
  after = each(`[E]`, `E`, `{"data":{"p":E,"v":1}}`)
  expect sent(with_numbers(`{"p":N,"v":1}`), with_numbers(after)).size <= 300
}

test "an edited list is moved though an equal one stays, or leaves too" {
  with_tests = each(false, true)
  (after, moved) = each((`{"a":N,"q":E}`, 1), (`{"b":E,"q":[1,E]}`, 2))
  tested_size = if with_tests { moved * numbers(0).size } else { 0 }
  expect sent(with_numbers(`{"a":N,"p":N}`), with_numbers(after), with_tests).size
    <= tested_size + 600
}

test "two edited values that trade places aren't sent again" {
  with_tests = each(false, true)
  before = "\{\"a\":{card(1, "open")},\"b\":{numbers(0)}\}"
  after = "\{\"a\":{numbers(-1)},\"b\":{card(1, "done")}\}"
  expect sent(before, after, with_tests).size <= 600 + if with_tests { before.size } else { 0 }
}

fn card(id: Int, status: Str, ending: Str = "") -> Text {
  comments = List.filled_by(200, at => "\"comment {at} on card {id}\"").join(",")
  "\{\"id\":{id},\"status\":\"{status}\",\"comments\":[{comments}{ending}]\}"
}

test "a card that's edited and goes to another list is moved" {
  (second, third) = (card(2, "open"), card(3, "open"))
  before = "\{\"todo\":[{card(1, "open")},{second}],\"done\":[{third}]\}"
  after = "\{\"todo\":[{second}],\"done\":[{third},{card(1, "done", `,"closed"`)}]\}"
  expect sent(before, after).size <= 200
}

test "a patch with tests carries the old value of what it moves and edits, and not the new one" {
  before = with_numbers(`{"p":N,"v":1}`)
  message = sent(before, with_numbers(`{"q":E,"v":1}`), with_tests: true)
  expect message.size <= 290_000

  held = Value.parse(before.replace(",7,", ",8,"))
  var document = copy held
  expect pathpatch.apply_in_place(edit document, Patch.parse(message)) fails pathpatch.Failure {
    reason: :test_failed,
    ..,
  }

  expect document == held
}

test "a short value that's renamed and edited is still sent" {
  message =
    sent(with_numbers(`{"a":{"x":1,"y":2},"p":N}`), with_numbers(`{"b":{"x":1,"y":3},"p":N}`))
  expect kinds(message) == "remove add "
  expect message.size == 89
}

// Returns a long list or object with $ where it's edited. Its numbers start at `base`.
fn random_cargo(edit rng: Rng, base: Int) -> Text {
  edited = rng.below(1_000)
  match rng.below(4) {
    0 => list(1_000, at => if at == edited { "$" } else { "{base + at}" })
    1 => list(1_000, at => if at == edited { "$" } else { "{base + rng.below(10)}" })
    2 => list(
      200,
      at => "\{\"id\":{base + at},\"on\":{if at == edited % 200 { "$" } else { "true" }}\}",
    )
    else => random_form(edit rng)
      .replace("#", list(1_000, at => if at == edited { "$" } else { "{base + at}" }))
  }
}

// The old and new forms of a spot that a value leaves. Read the other way, it arrives there. The
// value is at #, and an unrelated one is at %.
const departures: List<(Text, Text)> = [
  (`{"a":#}`, `{}`),
  (`{"a":#,"n":1}`, `{"n":2}`),
  (`{"a":#}`, `{"a":null}`),
  (`{"a":#}`, `{"a":%}`),
  (`{"a":{"b":[1,#]}}`, `{}`),
  (`[#]`, `[]`),
  (`[1,#,2]`, `[1,2]`),
  (`[1,#,2]`, `[1,%,2]`),
  (`#`, `0`),
]

test "a value that's edited isn't sent again, wherever it leaves and arrives" (
  seed: u64,
  with_tests: Bool,
) {
  var rng = random.new(seed)
  cargo = random_cargo(edit rng, 10_000)
  (old_value, new_value) = (cargo.replace("$", "1"), cargo.replace("$", "2"))
  (held, left) = departures[rng.below(departures.size)]
  (holding, waiting) = departures[rng.below(departures.size)]
  other = list(30, at => "{-at}")
  form = if rng.below(2) == 0 { `{"from":F,"to":T}` } else { `[{"to":T},"",{"from":F}]` }
  before = form.replace("F", held.replace("#", old_value)).replace("T", waiting.replace("%", other))
  after =
    form.replace("F", left.replace("%", "[[-1]]")).replace("T", holding.replace("#", new_value))
  expect sent(before, after, with_tests).size
    <= if with_tests { old_value.size + 1_000 } else { 600 }
}

test "a list isn't emptied item by item to make room for an edited value" {
  with_tests = each(false, true)
  other = list(30, at => "{-at}")
  before = with_numbers("\{\"from\":[[0,N]],\"to\":{other}\}")
  after = with_numbers(`{"from":[[-1]],"to":[[0,E]]}`)
  expect sent(before, after, with_tests).size <= 600 + if with_tests { before.size } else { 0 }
}

test "an edited list isn't sent again when its items could be moved out one by one" {
  records = list(200, at => "\{\"id\":{at},\"on\":{if at == 0 { "$" } else { "true" }}\}")
  before = "\{\"to\":{list(30, at => "{-at}")},\"from\":{records.replace("$", "1")}\}"
  after = "\{\"to\":{records.replace("$", "2")},\"from\":[[-1]]\}"
  expect sent(before, after).size <= 600
}
