// Runs large, wide and deep documents through the whole trip, and checks how long each patch is.

import pathpatch { Value }
import random
import ./texts { list, object, part_record }
import ./trips

fn check(title: Str, old_text: Str, new_text: Str, max_patch_size: Int, with_tests: Bool = false) {
  (before, after) = (Value.parse(old_text), Value.parse(new_text))
  if before.json() != old_text or after.json() != new_text { panic("a document doesn't read back") }
  sent = trips.generate(title, before, after, none, with_tests)
  if sent.size > max_patch_size { panic("the patch is too long") }
  trips.receive(title, before, sent, after, none)
}

fn long_lists() {
  records = list(200_000, id => part_record(id, 0))
  edited = list(200_000, id => part_record(id, if id % 100 == 0 { 1 } else { 0 }))
  check("records, 1% edited", records, edited, 2_000 * 52)
  check("the same, with tests", records, edited, 2_000 * 102, with_tests: true)
  check("records, wrapped", records, "\{\"data\":{records}\}", 200)
  shifted = list(200_000, id => part_record(id + 5, 1))
  check("records, shifted and all edited", records, shifted, 200_000 * 52)

  var ids = List.filled_by(20_000, id => id), rng = random.new(1)
  rng.shuffle(edit ids)
  shuffled = list(20_000, at => part_record(ids[at], 0))
  check("records, shuffled", list(20_000, id => part_record(id, 0)), shuffled, 20_000 * 47)

  drawn = List.filled_by(1_000_000, _ => rng.below(10))
  digits = list(1_000_000, at => "{drawn[at]}")
  changed = list(1_000_000, at => "{if at % 1_000 == 0 { 11 } else { drawn[at] }}")
  check("digits, 0.1% changed", digits, changed, 1_000 * 47)
  inserted = list(1_000_000, at => "{if at % 1_000 == 0 { "11," } else { "" }}{drawn[at]}")
  check("digits, 0.1% inserted", digits, inserted, 1_000 * 43)

  negated = list(1_000_000, at => "{-at}")
  check("numbers, all changed", list(1_000_000, at => "{at}"), negated, negated.size + 37)
}

fn wide_objects() {
  wide = object(200_000, id => "\"{id}\":{part_record(id, 0)}")
  edited = object(200_000, id => "\"{id}\":{part_record(id, 1)}")
  check("a wide object, all edited", wide, edited, 200_000 * 52)
  renamed =
    object(200_000, id => "\"{if id % 100 == 0 { -id - 1 } else { id }}\":{part_record(id, 0)}")
  check("a wide object, 1% renamed", wide, renamed, 2_000 * 67)

  // Replacing one link spoils the move that was keeping the next one's edits short.
  givers = object(20_000, id => link(id, "out", id))
  takers = object(20_000, id => link(id, "in", id + 1))
  check("a chain of moves", givers, takers, 20_000 * 75)
}

fn link(id: Int, name: Str, cargo: Int) -> Text {
  "\"{id}\":\{\"{name}\":\"{cargo.zero_pad(15)}\",\"n\":1\},\"r{id}\":{part_record(id, 0)}"
}

// Each member lists 100 numbers of its own, and the first of them may be -1 instead.
fn numbered_lists(prefix: Str, is_edited: Bool) -> Text {
  object(5_000, id => {
    numbers = list(100, at => "{if is_edited and at == 0 { -1 } else { 100 * id + at }}")
    "\"{prefix}{id}\":{numbers}"
  })
}

fn edited_moves() {
  before = numbered_lists("old", is_edited: false)
  check("lists, all renamed and edited", before, numbered_lists("new", is_edited: true), 600_000)

  // Nothing tells these apart, so trying each that fits would compare them all.
  old_twins =
    object(5_000, id => "\"old{id}\":{list(100, at => "{if at == 0 { 100 + id } else { at }}")}")
  new_twins =
    object(5_000, id => "\"new{id}\":{list(100, at => "{if at == 0 { -1 - id } else { at }}")}")
  check("lists, all alike, renamed and edited", old_twins, new_twins, 600_000)
}

fn nested(opening: Str, bottom: Str, closing: Str) -> Text {
  opening.repeat(9_997) + bottom + closing.repeat(9_997)
}

fn deepest_documents() {
  deep = nested("[0,", "[1]", "]")
  check("deep, the bottom changed", deep, nested("[0,", "[2]", "]"), 21_000)
  check("deep, each level changed", deep, nested("[1,", "[2]", "]"), 41_000)
  check("deep, renamed and the bottom changed", buried("p", 0), buried("q", -1), 21_000)
  check("deep lists to deep objects", deep, nested(`{"a":`, "[1]", `}`), 101_000, with_tests: true)
}

// Returns a document whose one member has a long list at the limit on nesting.
fn buried(name: Str, first: Int) -> Text {
  numbers = list(10_000, at => "{if at == 0 { first } else { at }}")
  "\{\"{name}\":{"[0,".repeat(9_996)}{numbers}{"]".repeat(9_996)}\}"
}

fn main() {
  long_lists()
  wide_objects()
  edited_moves()
  deepest_documents()
}
