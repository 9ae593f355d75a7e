// Checks how long a patch is, and how long it takes, when large documents are shuffled.

import pathpatch { History, Patch, Value }
import random
import ./texts { object }
import ./trips

const count = 50_000

fn record(id: Int, stock: Int, is_reversed: Bool) -> Text {
  var members: List<Text> = [
    "\"id\":{id}",
    "\"name\":\"Product number {id} in the catalog\"",
    "\"stock\":{stock}",
  ]
  if is_reversed { members.reverse() }
  "\{{members.join(",")}\}"
}

fn catalog(ids: [Size], stock: fn(Size) -> Int, is_reversed: Bool = false) -> Value {
  Value.parse(
    object(ids.size, at => "\"k{ids[at]}\":{record(ids[at], stock(ids[at]), is_reversed)}")
  )
}

// Returns the patch, after checking that it works.
fn check(title: Str, before: Value, after: Value) -> Text {
  sent = trips.generate(title, before, after, 5s, ignore_member_order: true)
  trips.receive(title, before, sent, after, none, ignore_member_order: true)
  sent
}

fn main() {
  ids: List<Size> = List.filled_by(count, id => id)
  var shuffled = copy ids, rng = random.new(1)
  rng.shuffle(edit shuffled)
  before = catalog(ids, _ => 5)

  for is_reversed in [false, true] {
    after = catalog(shuffled, id => if id == 7 { 4 } else { 5 }, is_reversed)
    if check("shuffled, one edited", before, after)
        != `[{"op":"replace","path":"/k7/stock","value":4}]` {
      panic("the patch isn't the one edit")
    }
  }

  sent = check("shuffled, all edited", catalog(shuffled, _ => 4), before)
  if Patch.parse(sent).operations.size != count {
    panic("the patch isn't one edit for each record")
  }

  var history = History.new(before, 2, ignore_member_order: true)
  for stock in [4, 3, 3] {
    rng.shuffle(edit shuffled)
    _ = history.record(catalog(shuffled, id => if id == 7 { stock } else { 5 }, is_reversed: true))
  }

  patch = history.patch_from(pathpatch.fingerprint(before)) else panic("it's remembered")
  if patch.operations.size != 1
      or pathpatch.apply_sealed(before, patch).document != history.document() {
    panic("the receiver didn't catch up with one edit")
  }
}
