// Checks that changing values inside a wide object's records takes time about in proportion to the
// sizes of the document and the patch. Each limit is a multiple of the time to read the documents,
// so it doesn't depend on the machine.

import pathpatch { Value }
import random
import ./texts { object }
import ./trips

const count = 40_000

// What happens to each record.
type Edit =
  | counted
  | stamped        // All get the same new value.
  | stamped_twice  // All get one of many new values.
  | linked         // Each gets a value that another one keeps.
  | swapped        // Two of its values trade places.
  | passed_on      // Each gets a value that another one loses.
  | ranked         // Each gets all of another one's values.
  | reranked       // The same, but one of those changes too.
  | promoted       // Each even one becomes an item that the next one loses.
  | reset          // All become the same.
  | rewritten      // Most change completely, and a few long ones stay.

// Where the object is in its document.
table Place | form: Str {
  top       | "#"
  member    | `{"data":#,"page":1}`
  item      | "[#,1]"
}

fn long(letters: Str, number: Int) -> Text { "\"{letters.repeat(80)}{number}\"" }

fn record(id: Int, a: Str, b: Str) -> Text { "\{\"id\":{id},\"a\":{a},\"b\":{b}\}" }

// Returns a record before and after the edit. `other` is another record's id.
fn versions(kind: Edit, id: Int, other: Int) -> (Text, Text) {
  (x, y) = (long("x", id), long("y", id))
  match kind {
    :counted => (record(id, x, "5"), record(id, x, "4"))
    :stamped => (record(id, x, long("t", 1)), record(id, x, long("t", 2)))
    :stamped_twice => (record(id, x, y), record(id, x, long("t", other % 1_000)))
    :linked => (record(id, x, y), record(id, x, long("x", other)))
    :swapped => (record(id, x, y), record(id, y, x))
    :passed_on => (record(id, x, y), record(id, x, long("y", other)))
    :ranked => (record(id, x, y), record(other, long("x", other), long("y", other)))
    :reranked => (record(id, "5", long("xyz", id)), record(other, "4", long("xyz", other)))
    :promoted if id % 2 == 0 => ("\{\}", record(id + 1, long("xyz", id + 1), "1"))
    :promoted => ("\{\"next\":[{record(id, long("xyz", id), "1")}]\}", `{"next":[]}`)
    :reset => (record(id, "{id}", "{-id}"), record(-1, long("t", 1), "null"))
    :rewritten if other % 6 == 0 => (record(id, x, y), record(id, x, y))
    :rewritten => (record(id, "1", "2"), record(-1 - id, "3", "4"))
  }
}

fn document(place: Place, order: [Size], member: fn(Size) -> Text) -> Text {
  place.form.replace("#", object(count, at => "\"k{order[at]}\":{member(order[at])}"))
}

fn shuffled_ids(edit rng: random.Rng) -> List<Size> {
  var ids: List<Size> = List.filled_by(count, id => id)
  rng.shuffle(edit ids)
  ids
}

fn check(edit rng: random.Rng, kind: Edit, with_tests: Bool, ignore_member_order: Bool) {
  place = Place.all[rng.below(Place.all.size)]
  others = shuffled_ids(edit rng)
  records = List.filled_by(count, id => versions(kind, id, others[id]))

  // If order is ignored, the receiver's and both of the sender's are unrelated.
  order = shuffled_ids(edit rng)
  old_order = if ignore_member_order { shuffled_ids(edit rng) } else { copy order }
  new_order = if ignore_member_order { shuffled_ids(edit rng) } else { copy order }
  old_text = document(place, old_order, id => records[id].0)
  new_text = document(place, new_order, id => records[id].1)

  started = Clock.monotonic()
  (before, after) = (Value.parse(old_text), Value.parse(new_text))
  held = Value.parse(document(place, order, id => records[id].0))
  wanted = Value.parse(document(place, order, id => records[id].1))
  reading = Clock.monotonic() - started

  title = "{kind.name}, {place.name}, tests {with_tests}, any order {ignore_member_order}"
  sent = trips.generate(title, before, after, reading * 40, with_tests, ignore_member_order)
  trips.receive(title, held, sent, wanted, reading * 5, ignore_member_order)
}

fn main() {
  var rng = random.new(1)
  for kind in Edit.all {
    for with_tests in [false, true] {
      check(edit rng, kind, with_tests, ignore_member_order: rng.below(2) == 0)
    }
  }
}
