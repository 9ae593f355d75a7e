// Checks how long it takes to change a value in each of an object's 200,000 records.

import codec
import pathpatch { Value }
import random
import ./trips { list, object }

const count = 200_000

fn record(id: Int, stock: Int, more: Str = "") -> Text {
  "\{\"id\":{id},\"name\":\"Product number {id} in the catalog\",\"stock\":{stock}{more}\}"
}

const md5_turns: [Int; 16] = [7, 12, 17, 22, 5, 9, 14, 20, 4, 11, 16, 23, 6, 10, 15, 21]

// Returns the MD5 of a text that fits in one block, in hex.
fn md5(text: Str) -> Text {
  var block = copy text.bytes
  block.push(0x80)
  block.grow_to(56, 0)
  block.put_le64(u64(8 * text.size))

  start: [u32; 4] = [0x6745_2301, 0xefcd_ab89, 0x98ba_dcfe, 0x1032_5476]
  var state = start
  for step in 0..64 {
    [a, b, c, d] = state
    (mixed, word) = match step / 16 {
      0 => ((b & c) | (~b & d), step)
      1 => ((d & b) | (~d & c), 5 * step + 1)
      2 => (b ^ c ^ d, 3 * step + 5)
      else => (c ^ (b | ~d), 7 * step)
    }

    sine = (F64(step + 1).sin().abs() * 4_294_967_296.0).floor().to_int() else panic("it's small")
    sum = a +% mixed +% u32(sine) +% (block.le32(word % 16 * 4) else panic("it's in the block"))
    state = [d, b +% sum.rotate_left(md5_turns[step / 16 * 4 + step % 4]), b, c]
  }

  var digest = List<u8>()
  for at in 0..4 { digest.put_le32(start[at] +% state[at]) }
  codec.hex(digest)
}

fn catalog(names: [Text], ids: [Size], stock: Int) -> Value {
  Value.parse(object(count, at => "\"{names[ids[at]]}\":{record(ids[at], stock)}"))
}

fn a_receiver_in_another_order() {
  names = List.filled_by(count, id => md5("{id}"))
  if names[0] != "cfcd208495d565ef66e7dff9f98764da" { panic("that isn't the MD5 of 0") }

  ids: List<Size> = List.filled_by(count, id => id)
  var shuffled = copy ids, rng = random.new(1)
  rng.shuffle(edit shuffled)
  before = catalog(names, shuffled, 5)
  rng.shuffle(edit shuffled)
  after = catalog(names, shuffled, 4)

  title = "a receiver in another order"
  sent = trips.generate(title, before, after, 8s, ignore_member_order: true)
  trips.receive(title, catalog(names, ids, 5), sent, catalog(names, ids, 4), 3s)
}

fn numbered(stock: Int, more: Str = "") -> Value {
  Value.parse(object(count, id => "\"k{id}\":{record(id, stock, more)}"))
}

fn a_patch_in_another_order() {
  sent = list(count, at => {
    "\{\"op\":\"replace\",\"path\":\"/k{at * 77_773 % count}/stock\",\"value\":4\}"
  })

  trips.receive("a patch in another order", numbered(5), sent, numbered(4), 3s)
}

fn the_same_timestamp() {
  before = numbered(5, `,"updated":"2027-01-06T08:00:00Z"`)
  after = numbered(5, `,"updated":"2027-01-07T08:00:00Z"`)
  sent = trips.generate("the same timestamp", before, after, 8s)
  if sent.size > 14_688_891 { panic("the patch is longer than the plain replaces") }
  trips.receive("the same timestamp", before, sent, after, 3s)
}

fn two_fields(first: Str, second: Str) -> Value {
  (a, b) = (first.repeat(150), second.repeat(150))
  Value.parse(object(count, id => "\"k{id}\":\{\"a\":\"{a}{id}\",\"b\":\"{b}{id}\"\}"))
}

fn swapped_fields() {
  (before, after) = (two_fields("x", "y"), two_fields("y", "x"))
  sent = trips.generate("swapped fields", before, after, 12s)
  if sent.contains("xxx") or sent.contains("yyy") { panic("the patch sends a value again") }
  trips.receive("swapped fields", before, sent, after, 3s)
}

fn main() {
  a_receiver_in_another_order()
  a_patch_in_another_order()
  the_same_timestamp()
  swapped_fields()
}
