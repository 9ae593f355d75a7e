// Checks how long a patch is, and how long it takes, when large documents are shuffled.

import pathpatch { History, Patch, Value }
import random

const count = 50_000

fn record(id: Int, stock: Int, is_reversed: Bool) -> Text {
  var members: List<Text> = [
    "\"id\":{id}",
    "\"name\":\"Product number {id} in the catalog\"",
    "\"stock\":{stock}",
  ]
  if is_reversed { members.reverse() }
  "\{{members.join(",")}\}"
}

fn catalog(ids: [Size], stock: fn(Size) -> Int, is_reversed: Bool = false) -> Value {
  members = ids.map(id => "\"k{id}\":{record(id, stock(id), is_reversed)}")
  Value.parse("\{{members.join(",")}\}")
}

// Returns the patch, after checking that it works. Generating it includes applying it once.
fn timed(title: Str, before: Value, after: Value) -> Patch {
  started = Clock.monotonic()
  patch = pathpatch.diff(before, after, ignore_member_order: true)
  took = Clock.monotonic() - started
  Console.print("{title}: patch {patch.json().size}, diff {took.ms()} ms")
  if took >= 5s { panic("the patch takes 5 seconds to generate") }
  if not pathpatch.apply(before, patch).document.matches(after) {
    panic("the patch made the wrong document")
  }

  patch
}

fn main() {
  ids: List<Size> = List.filled_by(count, id => id)
  var shuffled = copy ids, rng = random.new(1)
  rng.shuffle(edit shuffled)
  before = catalog(ids, _ => 5)

  for is_reversed in [false, true] {
    after = catalog(shuffled, id => if id == 7 { 4 } else { 5 }, is_reversed)
    if timed("shuffled, one edited", before, after).json()
        != `[{"op":"replace","path":"/k7/stock","value":4}]` {
      panic("the patch isn't the one edit")
    }
  }

  if timed("shuffled, all edited", catalog(shuffled, _ => 4), before).operations.size != count {
    panic("the patch isn't one edit for each record")
  }

  var history = History.new(before, 2, ignore_member_order: true)
  for stock in [4, 3, 3] {
    rng.shuffle(edit shuffled)
    _ = history.record(catalog(shuffled, id => if id == 7 { stock } else { 5 }, is_reversed: true))
  }

  patch = history.patch_from(pathpatch.fingerprint(before)) else panic("it's remembered")
  if patch.operations.size != 1
      or pathpatch.apply_sealed(before, patch).document != history.document() {
    panic("the receiver didn't catch up with one edit")
  }
}
