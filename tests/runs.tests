// Checks that a patch to a long list takes about an operation for each item that really changed,
// however the values repeat.

import pathpatch { Operation, Value }
import random { Rng }

// How a list's values repeat.
type Pattern = unique | numbers | digits | flags | rare | steps | cycle | repeated_block

fn items(edit rng: Rng, pattern: Pattern, count: Size) -> List<Int> {
  period = 2 + rng.below(1_000)
  block = List.filled_by(period, _ => rng.below(3))
  List.filled_by(count, at => match pattern {
    :unique => at
    :numbers => rng.below(1_000)
    :digits => rng.below(10)
    :flags => rng.below(2)
    :rare => if rng.below(period) == 0 { 1 } else { 0 }
    :steps => at / period % 3
    :cycle => at % period
    :repeated_block => block[at % period]
  })
}

// The items are long enough that replacing the list whole is never shorter.
fn document(numbers: [Int]) -> Value {
  Value.list(numbers.map(number => Value.text(number.zero_pad(40))))
}

// Changes, inserts or removes a few items anywhere, and returns how many.
fn disturb(edit rng: Rng, edit numbers: List<Int>) -> Size {
  count = rng.below(6)
  for _ in 0..count {
    at = match rng.below(8) {
      0 => 0
      1 => numbers.size - 1
      else => rng.below(numbers.size)
    }

    match rng.below(4) {
      0 => numbers.insert(at, rng.below(3))
      1 => _ = numbers.remove(at)
      else => numbers[at] = rng.below(3)
    }
  }

  count
}

// A copy and the removal of the item that it stands in for count as the replace that they shorten.
fn step_count(operations: [Operation]) -> Size {
  var count = operations.size
  for at in 1..operations.size {
    if operations[at - 1] is :copy(_, [index], _)
        and operations[at] is :remove([next])
        and index.to_int().map(number => number + 1) == next.to_int() {
      count -= 1
    }
  }

  count
}

fn expect_about(count: Size, before: [Int], after: [Int]) {
  operations = pathpatch.diff(document(before), document(after)).operations
  expect step_count(operations) <= count + count / 20
  expect operations.all(operation => not operation.path().is_empty())
}

test "a run that's inserted or removed takes about an operation for each item" (
  seed: u64,
  pattern: Pattern,
) {
  var rng = random.new(seed)
  length = 501 + rng.below(1_000)
  all = items(edit rng, pattern, 6_000 + length)
  at = [0, 6_000, rng.below(6_000), rng.below(6_000)][rng.below(4)]

  // The run may be a part of the pattern, or interrupt it.
  (short, long) = if rng.below(2) == 0 {
    (all[..at] + all[at + length..], copy all)
  } else {
    (copy all[..6_000], all[..at] + all[6_000..] + all[at..6_000])
  }

  (before, changed) = if rng.below(2) == 0 { (short, long) } else { (long, short) }
  var after = copy changed
  others = disturb(edit rng, edit after)
  expect_about(length + others, before, after)
}

test "a sliding window takes about an operation for each item that comes or goes" (
  seed: u64,
  pattern: Pattern,
) {
  var rng = random.new(seed)
  dropped = 300 + rng.below(700)
  gained = if rng.below(2) == 0 { dropped } else { 300 + rng.below(700) }
  all = items(edit rng, pattern, 6_000 + gained)
  var after = copy all[dropped..]
  others = disturb(edit rng, edit after)
  expect_about(dropped + gained + others, all[..6_000], after)
}
