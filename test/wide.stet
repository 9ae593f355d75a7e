// Checks how long it takes to change a value in each of an object's 200,000 records.

import codec
import pathpatch { Value }
import random
import sha256
import ./texts { list, object }
import ./trips

const count = 200_000

fn record(id: Int, stock: Int, more: Str = "") -> Text {
  "\{\"id\":{id},\"name\":\"Product number {id} in the catalog\",\"stock\":{stock}{more}\}"
}

// The names are in no order, as ids that are hashes would be.
fn scattered_name(id: Size) -> Text { codec.hex(sha256.sha256("{id}")[..16]) }

fn catalog(names: [Text], ids: [Size], stock: Int) -> Value {
  Value.parse(object(count, at => "\"{names[ids[at]]}\":{record(ids[at], stock)}"))
}

fn a_receiver_in_another_order() {
  names = List.filled_by(count, id => scattered_name(id))
  ids: List<Size> = List.filled_by(count, id => id)
  var shuffled = copy ids, rng = random.new(1)
  rng.shuffle(edit shuffled)
  before = catalog(names, shuffled, 5)
  rng.shuffle(edit shuffled)
  after = catalog(names, shuffled, 4)

  title = "a receiver in another order"
  sent = trips.generate(title, before, after, 8s, ignore_member_order: true)
  trips.receive(title, catalog(names, ids, 5), sent, catalog(names, ids, 4), 3s)
}

fn numbered(stock: Int, more: Str = "") -> Value {
  Value.parse(object(count, id => "\"k{id}\":{record(id, stock, more)}"))
}

fn a_patch_in_another_order() {
  sent = list(count, at => {
    "\{\"op\":\"replace\",\"path\":\"/k{at * 77_773 % count}/stock\",\"value\":4\}"
  })

  trips.receive("a patch in another order", numbered(5), sent, numbered(4), 3s)
}

fn the_same_timestamp() {
  before = numbered(5, `,"updated":"2027-01-06T08:00:00Z"`)
  after = numbered(5, `,"updated":"2027-01-07T08:00:00Z"`)
  sent = trips.generate("the same timestamp", before, after, 8s)
  if sent.size > 14_688_891 { panic("the patch is longer than the plain replaces") }
  trips.receive("the same timestamp", before, sent, after, 3s)
}

fn two_fields(first: Str, second: Str) -> Value {
  (a, b) = (first.repeat(150), second.repeat(150))
  Value.parse(object(count, id => "\"k{id}\":\{\"a\":\"{a}{id}\",\"b\":\"{b}{id}\"\}"))
}

fn swapped_fields() {
  (before, after) = (two_fields("x", "y"), two_fields("y", "x"))
  sent = trips.generate("swapped fields", before, after, 12s)
  if sent.contains("xxx") or sent.contains("yyy") { panic("the patch sends a value again") }
  trips.receive("swapped fields", before, sent, after, 3s)
}

fn main() {
  a_receiver_in_another_order()
  a_patch_in_another_order()
  the_same_timestamp()
  swapped_fields()
}
