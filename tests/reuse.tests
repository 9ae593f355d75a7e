// Checks that a patch doesn't send what the receiver already has.

import pathpatch { Patch, Value }
import random { Rng }
import ./samples

// The old and new JSON of one member of a document.
data Section { before: Text, after: Text }

// Returns a size from 8 to 8,192, which is as likely to be near one power of two as another.
fn any_size(edit rng: Rng) -> Size {
  low = 8 << rng.below(10)
  low + rng.below(low)
}

fn cargo(number: Int, size: Size) -> Text { "\"{number}:{"x".repeat(size)}\"" }

// Two values that are renamed, or that move to the next object and leave theirs empty.
fn relocation(edit rng: Rng, number: Int) -> Section {
  size = any_size(edit rng)
  (first, second) = (cargo(number, size), cargo(number + 1, size))
  held = "\{\"a\":{first},\"b\":{second}\}"
  after = match rng.below(3) {
    0 => "\{\"x\":\{\"c\":{first},\"d\":{second}\},\"y\":\{\}\}"
    1 => "\{\"x\":\{\},\"y\":{held}\}"
    else => "\{\"x\":\{\},\"y\":\{\},\"z\":[{first},{second}]\}"
  }

  Section { before: "\{\"x\":{held},\"y\":\{\}\}", after }
}

// Each link takes its cargo from the next, and has a few other edits. If those come close to the
// cost of replacing the link, the choice for one link decides the choice for another.
fn chain(edit rng: Rng, number: Int) -> Section {
  size = if rng.below(2) == 0 { 8 + rng.below(24) } else { any_size(edit rng) / 4 }
  edits = rng.below(5)
  var before = List<Text>(), after = List<Text>()
  for at in 0..16 {
    before.push(link(at, "out", cargo(number + at, size), edits, 0))
    after.push(link(at, "in", cargo(number + at + 1, size), edits, 1))
  }

  Section { before: "\{{before.join(",")}\}", after: "\{{after.join(",")}\}" }
}

fn link(at: Size, name: Str, load: Str, edits: Size, version: Int) -> Text {
  counters = List.filled_by(edits, index => ",\"n{index}\":{version}").join("")
  "\"{at}\":\{\"{name}\":{load}{counters}\},\"r{at}\":{cargo(at, 150)}"
}

fn random_section(edit rng: Rng, number: Int) -> Section {
  match rng.below(8) {
    0 => chain(edit rng, number)
    1 | 2 => {
      (before, after) = samples.random_pair(edit rng)
      Section { before: before.json(), after: after.json() }
    }
    else => relocation(edit rng, number)
  }
}

// The document also has a long member that stays, so that it's worth editing.
fn patch_for(sections: [Section], with_tests: Bool) -> Patch {
  var before = "\{\"kept\":{cargo(0, 2_000)}", after = copy before
  for at, section in sections {
    before.add(",\"{at.zero_pad(2)}\":{section.before}")
    after.add(",\"{at.zero_pad(2)}\":{section.after}")
  }

  pathpatch.diff(Value.parse(before + "}"), Value.parse(after + "}"), with_tests)
}

// A choice that's close may go the other way, but that costs about an operation, and never a long
// value.
test "a patch is about as short as the patches for each of its parts alone" (
  seed: u64,
  with_tests: Bool,
) {
  var rng = random.new(seed)
  sections = List.filled_by(40, at => random_section(edit rng, 100 * (at + 1)))
  alone = sections.map(section => patch_for([section], with_tests))
  allowed = alone.sum(patch => patch.json().size + 30 * patch.operations.size)
  expect patch_for(sections, with_tests).json().size <= allowed
}
