fn shapes(digits: [u8]) -> List<Shape> { digits.map(digit => Shape(digit % 3)) }

test "the pairs are of equal items, in order, whatever offsets are followed" (
  old_digits: List<u8>,
  new_digits: List<u8>,
  offsets: List<i8>,
) {
  (before, after) = (shapes(old_digits), shapes(new_digits))
  var next = 0
  for at, origin in follow(before, after, offsets.first_items(20).map(offset => Int(offset))) {
    old_at = origin else continue
    expect old_at >= next and before[old_at] == after[at]
    next = old_at + 1
  }
}

fn match_length(before: [Shape], wanted: [Shape]) -> Size {
  var length = 0
  while length < min(before.size, wanted.size) and before[length] == wanted[length] { length += 1 }
  length
}

test "the likely offset has the longest match" (old_digits: List<u8>, new_digits: List<u8>) {
  (before, after) = (shapes(old_digits), shapes(new_digits))
  for at in 0..after.size {
    wanted = after[at..at + (after.size - at + 1) / 2]
    longest = List.filled_by(before.size + 1, start => match_length(before[start..], wanted)).max()
    found =
      likely_offset(before, after, at).map(offset => match_length(before[at + offset..], wanted))
    expect (found else 0) == longest
  }
}

test "another offset is followed only if it saves more than going there and back costs" {
  for (count, is_followed) in [(3, false), (6, true)] {
    before: List<Shape> = List.filled_by(count, at => at)
    after: List<Shape> = List.filled_by(count, at => at + 1)
    expect (follow(before, after, [1])[0] == 1) == is_followed
  }
}
