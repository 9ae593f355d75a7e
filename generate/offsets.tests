fn shapes(digits: [u8]) -> List<Shape> { digits.map(digit => Shape(digit % 3)) }

fn expect_in_order(before: [Shape], after: [Shape], origins: [Size?]) {
  var next = 0
  for at, origin in origins {
    old_at = origin else continue
    expect old_at >= next and before[old_at] == after[at]
    next = old_at + 1
  }
}

test "the pairs are of equal items, in order, whatever offsets are followed" (
  old_digits: List<u8>,
  new_digits: List<u8>,
  offsets: List<i8>,
) {
  (before, after) = (shapes(old_digits), shapes(new_digits))
  followed = offsets.first_items(20).map(offset => Int(offset))
  expect_in_order(before, after, follow(before, after, followed))
}

fn match_length(before: [Shape], wanted: [Shape]) -> Size {
  var length = 0
  while length < min(before.size, wanted.size) and before[length] == wanted[length] { length += 1 }
  length
}

test "the longest match is the one that a plain search finds" (
  old_digits: List<u8>,
  new_digits: List<u8>,
) {
  // The plain search takes cubic time.
  (before, after) = (shapes(old_digits.first_items(100)), shapes(new_digits.first_items(100)))
  for at in 0..after.size {
    wanted = after[at..at + (after.size - at + 1) / 2]
    longest = List.filled_by(before.size + 1, start => match_length(before[start..], wanted)).max()
    found = longest_match(before, after, at) else Stretch { offset: -at, length: 0 }
    expect found.length == longest
    expect match_length(before[at + found.offset..], wanted) == longest
  }
}

test "another offset is followed only if it saves more than going there and back costs" {
  for (count, is_followed) in [(3, false), (6, true)] {
    before: List<Shape> = List.filled_by(count, at => at)
    after: List<Shape> = List.filled_by(count, at => at + 1)
    expect (follow(before, after, [1])[0] == 1) == is_followed
  }
}

test "straightening keeps the pairs equal and in order, and never adds a shift" (
  old_digits: List<u8>,
  new_digits: List<u8>,
) {
  (before, after) = (shapes(old_digits), shapes(new_digits))
  crooked = follow(before, after, List.filled_by(21, at => at - 10))
  var origins = copy crooked
  straighten(before, after, edit origins)
  expect_in_order(before, after, origins)
  expect effort(origins, before.size).shifts <= effort(crooked, before.size).shifts
}

test "a flipped item is replaced, and one that moved far is left to be moved" {
  var flipped: Origins = [0, 2, none, 3]
  straighten([0, 0, 1, 1], [0, 1, 1, 1], edit flipped)
  expect flipped == [0, none, 2, 3]

  var moved: Origins = [0, 2, 3, none, 4]
  straighten([0, 1, 2, 3, 4], [0, 2, 3, 1, 4], edit moved)
  expect moved == [0, 2, 3, none, 4]
}
