// Checks which versions a history knows, and the patches that it gives for them.

import pathpatch { History, SealedPatch, Value, diff_sealed, fingerprint }
import random
import ./forms { parsed }
import ./samples

fn numbered(n: Int) -> Value { Value.parse("\{\"n\":{n}\}") }

// Returns the numbers from 0 to 4 whose versions the history knows.
fn known(history: History) -> List<Int> {
  [0, 1, 2, 3, 4].filter(n => history.patch_from(fingerprint(numbered(n))) is not none)
}

fn patch_from(history: History, held: Value) -> SealedPatch {
  history.patch_from(fingerprint(held)) else panic("the version isn't known")
}

test "a history knows the version before each of its latest changes" {
  var history = History.new(numbered(0), 2)
  for n in [1, 2, 2, 3] { _ = history.record(numbered(n)) }
  expect known(history) == [1, 2, 3]
  expect patch_from(history, numbered(3)).operations.is_empty()

  for n in [1, 4] { _ = history.record(numbered(n)) }
  expect known(history) == [1, 3, 4]
}

test "a history with a count of 0 knows only the current document" {
  var history = History.new(numbered(0), 0)
  expect known(history) == [0]
  for n in [1, 2, 2, 3] {
    _ = history.record(numbered(n))
    expect known(history) == [n]
  }
}

test "any other text isn't a known version" {
  var history = History.new(numbered(0), Size.largest())
  _ = history.record(numbered(1))
  real = fingerprint(numbered(each(0, 1)))
  expect history.patch_from(real) is not none
  expect history.patch_from(each("", "é", real.upper_ascii(), "{real[..63]}", "{real} ")) is none
}

test "another order of members, or another spelling of a number, is a change" {
  (first, second) =
    (Value.parse(`{"a":1,"b":2}`), Value.parse(each(`{"b":2,"a":1}`, `{"a":1.0,"b":2}`)))
  var history = History.new(first, 1)
  expect pathpatch.apply_sealed(first, history.record(second)).document == second
  expect history.document() == second
  expect patch_from(history, first) == diff_sealed(first, second)
}

// Returns the numbers 0 to 4,999 with the first 50 changed, beside the version's own number.
fn version(v: Int) -> Value {
  items = List.filled_by(5_000, at => "{if at < 50 { -v } else { at }}")
  Value.parse("\{\"v\":{v},\"p\":[{items.join(",")}]\}")
}

test "a receiver that's 100 versions behind catches up with one short patch" {
  var history = History.new(version(1), 100), plain_size = 0
  for v in 2..=101 {
    plain_size += pathpatch.Patch { operations: history.record(version(v)).operations }.json().size
  }

  patch = patch_from(history, version(1))
  expect patch.operations.size == 51
  expect patch.json().size == 2_435
  expect pathpatch.apply_sealed(version(1), patch).document == version(101)
  expect plain_size == 222_794
}

test "a history keeps the deepest documents" {
  deepest = Value.parse("[".repeat(9_998) + "]".repeat(9_998))
  var history = History.new(numbered(0), 2)
  for document in [numbered(1), deepest, numbered(2)] { _ = history.record(document) }
  expect patch_from(history, deepest) == diff_sealed(deepest, numbered(2))
}

type Count = Size where it <= 5

test "a history agrees with a list of whole documents" (seed: u64, count: Count) {
  var rng = random.new(seed)
  var all: List<Value> = [samples.random_pair(edit rng).0]
  var history = History.new(all[0], count)
  for _ in 0..12 {
    previous = copy all[all.size - 1]
    next: Value = match rng.below(6) {
      0 => previous
      1 | 2 => all[rng.below(all.size)]
      3 => :list([previous])
      else => samples.mutated(edit rng, previous)
    }

    expect history.record(next) == diff_sealed(previous, next)
    expect history.document() == next and history.fingerprint() == fingerprint(next)
    if next != previous { all.push(next) }

    for held in all {
      if all.last_items(count + 1).has(held) {
        patch = patch_from(history, held)
        expect patch == diff_sealed(held, next)
        expect pathpatch.apply_sealed(held, SealedPatch.parse(patch.json())).document == next
      } else {
        expect history.patch_from(fingerprint(held)) is none
      }
    }
  }
}

// In these tests, T stands for a long string.
fn unordered_history(first: Str, count: Size) -> History {
  History.new(parsed(first), count, ignore_member_order: true)
}

test "a history that ignores member order catches a receiver up with one operation" {
  first = `{"title":T,"draft":1}`
  var history = unordered_history(first, 2)
  form = each(`{"title":T,"draft":#}`, `{"draft":#,"title":T}`)
  for draft in ["2", "3"] { _ = history.record(parsed(form, [("#", draft)])) }
  patch = patch_from(history, parsed(first))
  expect patch.operations.size == 1
  expect pathpatch.apply_sealed(parsed(first), patch).document == parsed(`{"title":T,"draft":3}`)
}

test "an order that's ignored isn't a change, but another spelling of a number is" {
  (first, second) = (`{"title":T,"draft":1}`, `{"title":T,"draft":2}`)
  var history = unordered_history(first, 1)
  _ = history.record(parsed(second))
  expect history.record(parsed(`{"draft":2,"title":T}`))
    == diff_sealed(parsed(second), parsed(second))
  expect history.document() == parsed(second)
  expect history.patch_from(fingerprint(parsed(first))) is not none

  _ = history.record(parsed(`{"draft":2.0,"title":T}`))
  expect history.document() == parsed(`{"title":T,"draft":2.0}`)
  expect history.patch_from(fingerprint(parsed(first))) is none
}

test "a receiver that missed a member's removal and return gets the order that the rest have" {
  first = `{"by":"ann","title":T}`
  var history = unordered_history(first, 2)
  for text in [`{"title":T}`, first] { _ = history.record(parsed(text)) }
  expect history.document() == parsed(`{"title":T,"by":"ann"}`)
  patch = patch_from(history, parsed(first))
  expect patch.operations.size == 1
  expect pathpatch.apply_sealed(parsed(first), patch).document == history.document()
}

test "receivers of a history that ignores member order all hold its document" (
  seed: u64,
  count: Count,
) {
  var rng = random.new(seed)

  // What a receiver of each patch has held.
  var all: List<Value> = [samples.random_pair(edit rng).0]
  var history = History.new(all[0], count, ignore_member_order: true)
  for _ in 0..12 {
    previous = copy all[all.size - 1]
    source: Value = match rng.below(6) {
      0 => previous
      1 | 2 => all[rng.below(all.size)]
      3 => :list([previous])
      else => samples.mutated(edit rng, previous)
    }

    next = samples.shuffled(edit rng, source)
    sent = history.record(next)
    expect sent == diff_sealed(previous, next, ignore_member_order: true)
    current = pathpatch.apply_sealed(previous, sent).document
    expect samples.sorted_json(current) == samples.sorted_json(next)
    expect history.document() == current and history.fingerprint() == fingerprint(current)
    if samples.sorted_json(next) != samples.sorted_json(previous) { all.push(current) }

    for held in all {
      if all.last_items(count + 1).has(held) {
        patch = patch_from(history, held)
        expect pathpatch.apply_sealed(held, patch).document == current
        unordered = diff_sealed(held, current, ignore_member_order: true)
        if unordered.after == patch.after { expect patch == unordered }
      } else {
        expect history.patch_from(fingerprint(held)) is none
      }
    }
  }
}
