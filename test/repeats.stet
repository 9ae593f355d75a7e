// Checks that changing items where they stand in a long list is quick, and about as short as
// replacing them, however the values repeat. Each limit on time grows with the time to read the
// documents.

import pathpatch { Value }
import random
import ./texts { list }
import ./trips

const count = 300_000

// What the list holds, and how many different items it has.
table Items | kinds: Size {
  flags     | 2
  bits      | 2
  digits    | 10
  words     | 3
  sentences | 3
  seats     | 2
  orders    | 3
  products  | 30_000
}

fn item(items: Items, kind: Size) -> Text {
  match items {
    :flags => "{kind == 1}"
    :bits | :digits => "{kind}"
    :words => "\"waiting {kind}\""
    :sentences => "\"{"This is how number {kind} goes. ".repeat(3)}\""
    :seats => "\{\"class\":\"economy\",\"fare\":\"flexible\",\"is_sold\":{kind == 1}\}"
    :orders =>
      "\{\"state\":\"state {kind}\",\"step\":{kind},\"by\":\"team {kind}\",\"via\":\"mail\"\}"
    :products => "\{\"name\":\"Product number {kind} in the catalog, {kind}\",\"stock\":{kind}\}"
  }
}

// `inserted` items are added too, at random places.
fn check(edit rng: random.Rng, items: Items, percent: Size, inserted: Size) {
  old_kinds = List.filled_by(count, _ => rng.below(items.kinds))
  var new_kinds = copy old_kinds, plain_size = 0
  for at, edit kind in new_kinds {
    if rng.below(100) >= percent { continue }
    kind = (kind + 1 + rng.below(items.kinds - 1)) % items.kinds
    plain_size += "\{\"op\":\"replace\",\"path\":\"/{at}\",\"value\":{item(items, kind)}\},".size
  }

  for _ in 0..inserted { new_kinds.insert(rng.below(count), rng.below(items.kinds)) }
  old_text = list(count, at => item(items, old_kinds[at]))
  new_text = list(new_kinds.size, at => item(items, new_kinds[at]))

  started = Clock.monotonic()
  (before, after) = (Value.parse(old_text), Value.parse(new_text))
  reading = Clock.monotonic() - started

  title = "{items.name}, {percent}% changed, {inserted} inserted"
  sent = trips.generate(title, before, after, 3s + reading * 20)
  if sent.size > plain_size + plain_size / 10 { panic("the patch is too long") }
  trips.receive(title, before, sent, after, 500ms + reading * 5)
}

fn main() {
  var rng = random.new(1)
  for items in Items.all {
    check(edit rng, items, percent: 4, inserted: rng.below(200))
    check(edit rng, items, percent: 5 + rng.below(90), inserted: 0)
  }
}
