// Checks that a patch doesn't send what the receiver already has.

import pathpatch { Patch, Value }
import random { Rng }
import ./samples

// The old and new JSON of one member of a document.
data Section { before: Text, after: Text }

// Returns a size from 8 to 8,192, which is as likely to be near one power of two as another.
fn any_size(edit rng: Rng) -> Size {
  low = 8 << rng.below(10)
  low + rng.below(low)
}

fn cargo(number: Int, size: Size) -> Text { "\"{number}:{"x".repeat(size)}\"" }

// Two values that are renamed, or that move to the next object and leave theirs empty.
fn relocation(edit rng: Rng, number: Int) -> Section {
  size = any_size(edit rng)
  (first, second) = (cargo(number, size), cargo(number + 1, size))
  held = "\{\"a\":{first},\"b\":{second}\}"
  after = match rng.below(3) {
    0 => "\{\"x\":\{\"c\":{first},\"d\":{second}\},\"y\":\{\}\}"
    1 => "\{\"x\":\{\},\"y\":{held}\}"
    else => "\{\"x\":\{\},\"y\":\{\},\"z\":[{first},{second}]\}"
  }

  Section { before: "\{\"x\":{held},\"y\":\{\}\}", after }
}

// Each link takes its cargo from the next, and has a few other edits. If those come close to the
// cost of replacing the link, the choice for one link decides the choice for another.
fn chain(edit rng: Rng, number: Int) -> Section {
  size = if rng.below(2) == 0 { 8 + rng.below(24) } else { any_size(edit rng) / 4 }
  edits = rng.below(5)
  var before = List<Text>(), after = List<Text>()
  for at in 0..16 {
    before.push(link(at, "out", cargo(number + at, size), edits, 0))
    after.push(link(at, "in", cargo(number + at + 1, size), edits, 1))
  }

  Section { before: "\{{before.join(",")}\}", after: "\{{after.join(",")}\}" }
}

fn link(at: Size, name: Str, load: Str, edits: Size, version: Int) -> Text {
  counters = List.filled_by(edits, index => ",\"n{index}\":{version}").join("")
  "\"{at}\":\{\"{name}\":{load}{counters}\},\"r{at}\":{cargo(at, 150)}"
}

fn random_section(edit rng: Rng, number: Int) -> Section {
  match rng.below(8) {
    0 => chain(edit rng, number)
    1 | 2 => {
      (before, after) = samples.random_pair(edit rng)
      Section { before: before.json(), after: after.json() }
    }
    else => relocation(edit rng, number)
  }
}

// The document also has a long member that stays, so that it's worth editing.
fn patch_for(sections: [Section], with_tests: Bool) -> Patch {
  var before = "\{\"kept\":{cargo(0, 2_000)}", after = copy before
  for at, section in sections {
    before.add(",\"{at.zero_pad(2)}\":{section.before}")
    after.add(",\"{at.zero_pad(2)}\":{section.after}")
  }

  pathpatch.diff(Value.parse(before + "}"), Value.parse(after + "}"), with_tests)
}

// A choice that's close may go the other way, but that costs about an operation, and never a long
// value.
test "a patch is about as short as the patches for each of its parts alone" (
  seed: u64,
  with_tests: Bool,
) {
  var rng = random.new(seed)
  sections = List.filled_by(40, at => random_section(edit rng, 100 * (at + 1)))
  alone = sections.map(section => patch_for([section], with_tests))
  allowed = alone.sum(patch => patch.json().size + 30 * patch.operations.size)
  expect patch_for(sections, with_tests).json().size <= allowed
}

const long_size = 1_000

// Returns the document with a long, numbered string in place of each string that isn't empty.
fn lengthened(document: Value) -> Value {
  match document {
    :null | :bool(_) | :number(_) | :text("") => document
    :text(text) => :text("<{text.size + text[0]}>{"x".repeat(long_size)}")
    :list(items) => :list(items.map(item => lengthened(item)))
    :object(members) => Value.of_members(
      members.names,
      members.values.map(member => lengthened(member)),
    ) else panic("the names are distinct")
  }
}

// Returns the numbers of the long strings in a value.
fn long_values(document: Value) -> List<Text> {
  if document is :text(text) and text.size > long_size { return [text.cut('>').0] }
  document.children().flat_map(child => long_values(child))
}

fn sent_values(patch: Patch) -> List<Text> {
  patch.operations.flat_map(operation => {
    if operation is :add(_, sent, _) | :replace(_, sent) { long_values(sent) } else { [] }
  })
}

// Returns the long strings that a patch with tests removes or replaces.
fn dropped_values(patch: Patch) -> List<Text> {
  var dropped = List<Text>()
  for at, operation in patch.operations {
    if operation is :remove(_) | :replace(_, _) and patch.operations[at - 1] is :test(_, tested) {
      dropped.append(long_values(tested))
    }
  }

  dropped
}

test "a patch with tests doesn't send a long value that it drops from somewhere else" (seed: u64) {
  var rng = random.new(seed)
  for _ in 0..10 {
    (before, after) = samples.random_pair(edit rng)
    section = Section { before: lengthened(before).json(), after: lengthened(after).json() }
    patch = patch_for([section], with_tests: true)
    dropped = dropped_values(patch)
    expect sent_values(patch).filter(sent => dropped.has(sent)) == []
  }
}

// Returns the document as it is, or as a part of a new list or object.
fn maybe_wrapped(edit rng: Rng, document: Value) -> Value {
  forms: List<Text> = [`#`, `#`, `[#]`, `{"data":#,"page":1}`]
  Value.parse(forms[rng.below(forms.size)].replace("#", document.json())) catch _ {
    panic("not JSON")
  }
}

test "a patch doesn't send a long value that's anywhere in the old document" (seed: u64) {
  ignore_member_order = each(false, true)
  var rng = random.new(seed)
  for _ in 0..10 {
    (first, second) = samples.random_pair(edit rng, is_shuffled: ignore_member_order)
    before = maybe_wrapped(edit rng, lengthened(first))
    after = maybe_wrapped(edit rng, lengthened(second))

    // A document that's just a string has no place to keep a copy of itself.
    held = before.children().flat_map(child => long_values(child))
    patch = pathpatch.diff(before, after, ignore_member_order: ignore_member_order)
    expect sent_values(patch).filter(sent => held.has(sent)) == []
  }
}
