// Pairs the equal items of two long lists whose values repeat.
//
// Past 500 changes, std's diff relies on items that occur once, so it can lose its way after a long
// run. It also doesn't know that replacing an item is cheaper than removing one and adding another.
// But most such lists line up at just a few offsets, each an old index less a new one. So this
// looks for those, and takes the cheapest way along them.

import ./outline { Shape }
import ./shifts

// For each new child, the index of the old child that it came from.
pub type Origins = List<Size?>

// std's diff is the shortest possible up to this many removals and additions.
const max_exact_changes = 500

// Each round looks for the offsets of this many items that aren't paired yet.
const samples_per_round = 16
const max_rounds = 8

// It also tries those this near to the offsets of the lists' starts and ends. A few single items
// that come or go lead there, and in a list that goes in cycles, a sample may point to another
// turn.
const max_near = 5

// An offset seldom pairs this many missed items in a row by chance.
const telling_row = 16

// The most items over which a chance match among repeats is looked for.
const max_detour = 64

// What a pairing leaves to do. In each gap between pairs, items are replaced as far as they go, and
// the rest are shifts: insertions or removals.
data Effort { unpaired: Size = 0, operations: Size = 0, shifts: Size = 0, uneven_gaps: Size = 0 }

// Returns the pairs that std's diff found, or better ones. `is_old` says whether the old document
// has a shape at all.
pub fn improve(before: [Shape], after: [Shape], take found: Origins, is_old: [Bool]) -> Origins {
  var usual = effort(found, before.size)
  if usual.operations == (before.size - after.size).abs() { return found }  // It takes that many.
  if shifts.prefers_replaces(usual.shifts, before.size) {
    straighten(before, after, edit found)
    usual = effort(found, before.size)
  }

  is_slow = shifts.prefers_replaces(usual.shifts, before.size)
  if usual.unpaired <= max_exact_changes and not is_slow { return found }
  if not may_be_lost(before, after, usual, misses(after, found, is_old)) { return found }

  other = search(before, after, is_old, target: usual.operations + usual.uneven_gaps)
  rival = effort(other, before.size)

  // Where shifts are slow, a few more replacements are better than many scattered shifts.
  allowance = if is_slow { usual.uneven_gaps - rival.uneven_gaps } else { 0 }
  if rival.operations < usual.operations + allowance { other } else { found }
}

// Returns false if the changes are sparse, and no other offset seems to pair a row of them.
fn may_be_lost(before: [Shape], after: [Shape], usual: Effort, missed: [Size]) -> Bool {
  if missed.is_empty() { return false }
  usual.operations > after.size / telling_row
    or not sampled_offsets(before, after, missed, row: telling_row).is_empty()
}

// Where the pairs leave an offset and soon come back, keeps to it instead, unless replacing would
// take more operations than removing and adding did.
fn straighten(before: [Shape], after: [Shape], edit origins: [Size?]) {
  var left_at = Map<Int, Size>(), last: (Int, Size)? = none
  for at in 0..origins.size {
    offset = (origins[at] else continue) - at
    if replace(edit last, (offset, at)) is not some((left, last_at)) or left == offset { continue }
    left_at[left] = last_at
    start = left_at.get(offset) else continue
    if at - start > max_detour or origins[start] != start + offset { continue }

    straight: Origins = List.filled_by(at - start, step => {
      old_at = start + step + offset
      if before[old_at] == after[start + step] { old_at } else { none }
    })

    if straight.count(one => one is none) <= 2 * origins[start..at].count(one => one is none) {
      for step, origin in straight { origins[start + step] = origin }
    }
  }
}

fn effort(origins: [Size?], old_count: Size) -> Effort {
  var total = Effort {}, next_old = 0, next_new = 0
  for at in 0..=origins.size {
    old_at = if at == origins.size { old_count } else { origins[at] else continue }
    (removed, added) = (old_at - next_old, at - next_new)
    total.unpaired += removed + added
    total.operations += max(removed, added)
    total.shifts += (removed - added).abs()
    if removed != added { total.uneven_gaps += 1 }
    next_old = old_at + 1
    next_new = at + 1
  }

  total
}

// Returns the new items that have no pair, but might.
fn misses(after: [Shape], origins: [Size?], is_old: [Bool]) -> List<Size> {
  var all = List<Size>()
  for at, origin in origins {
    if origin is none and is_old[after[at]] { all.push(at) }
  }

  all
}

// Returns the best pairs that it finds. It gives up if it's unlikely to get under `target`
// operations.
fn search(before: [Shape], after: [Shape], is_old: [Bool], target: Size) -> Origins {
  var best = follow(before, after, [])
  for _ in 0..max_rounds {
    var offsets = sampled_offsets(before, after, misses(after, best, is_old), row: 2)
    for near in 1..=max_near {
      for end in [0, before.size - after.size] { offsets.extend([end - near, end + near]) }
    }

    was = effort(best, before.size).operations
    best = follow(before, after, offsets + offsets_of(best))
    now = effort(best, before.size).operations
    if was - now <= was / samples_per_round or now - 2 * (was - now) > target { break }
  }

  best
}

// Returns offsets that would each pair this many of the missed items in a row.
fn sampled_offsets(before: [Shape], after: [Shape], missed: [Size], row: Size) -> List<Int> {
  var offsets = List<Int>()
  for sample in 0..samples_per_round {
    first = sample * missed.size / samples_per_round
    last_at = missed.get(first + row - 1) else break
    at = missed[first]
    if longest_match(before, after, at) is some(found) and at + found.length > last_at {
      offsets.push(found.offset)
    }
  }

  offsets
}

fn offsets_of(origins: [Size?]) -> List<Int> {
  var offsets = List<Int>()
  for at, origin in origins {
    if origin is some(old_at) and offsets.last() != old_at - at { offsets.push(old_at - at) }
  }

  offsets
}

data Stretch { offset: Int, length: Size }

// Returns the longest stretch of new items from `at` that's in the old list. Of those that tie, its
// offset is the nearest to that of the lists' starts or ends.
//
// This is Knuth, Morris and Pratt's search. It leaves out half of the items that follow, so that an
// offset doesn't win just by having further to go before the old list ends.
fn longest_match(before: [Shape], after: [Shape], at: Size) -> Stretch? {
  wanted = after[at..at + (after.size - at).ceil_div(2)]

  // For each length that has matched, the longest stretch that both starts and ends that much.
  var borders: List<Size> = [0], length: Size = 0, best: (Int, Int)? = none
  for old_at, shape in before {
    if length == 0 and shape != wanted[0] { continue }
    length = extended(wanted, borders, length, shape)
    if length == borders.size {
      borders.push(
        if length == 1 { 0 } else { extended(wanted, borders, borders[length - 1], shape) }
      )
      best = none
    }

    if length == 0 or length < borders.size - 1 { continue }
    offset = old_at + 1 - length - at
    distance = min(offset.abs(), (before.size - after.size - offset).abs())
    if best is not some((least, _)) or distance < least { best = (distance, offset) }
  }

  best.map(((_, offset)) => Stretch { offset, length: borders.size - 1 })
}

// Returns how much of `wanted` matches after one more item, if `length` did before it.
fn extended(wanted: [Shape], borders: [Size], length: Size, shape: Shape) -> Size {
  var matched = length
  while wanted.get(matched) != shape {
    if matched == 0 { return 0 }
    matched = borders[matched]
  }

  matched + 1
}

// A lane is an offset, by its rank among those that are followed. `search` has no more than 150.
type Lane = u8

// The cheapest way to a point, by the lane that it's in.
data Way { cost: Int, lane: Lane }

const no_way = Way { cost: 1 << 60, lane: 0 }

// Returns the pairs on the cheapest way through both lists that keeps to these offsets, and to
// those of the lists' starts and ends.
fn follow(before: [Shape], after: [Shape], take offsets: List<Int>) -> Origins {
  last_offset = before.size - after.size
  offsets.extend([0, last_offset])
  offsets.sort()
  offsets.dedup()
  turns = cheapest_turns(before, after, offsets)

  var origins: Origins = List.filled(after.size, none), at: Int = after.size
  var lane = offsets.partition_point(offset => offset < last_offset)
  while at > 0 {
    previous = Int(turns[at * offsets.size + lane])
    if previous == lane {
      at -= 1
      if before[at + offsets[lane]] == after[at] { origins[at] = at + offsets[lane] }
    } else if previous > lane {
      at -= offsets[previous] - offsets[lane]
    }

    lane = previous
  }

  origins
}

// Returns, for each new index and each lane, the lane that the cheapest way there was last in.
// Removing items leads to a higher offset, and adding items to a lower one.
fn cheapest_turns(before: [Shape], after: [Shape], offsets: [Int]) -> List<Lane> {
  // What going to another offset has to save. By chance alone, one offset gains on another by about
  // the square root of their length, so this keeps such turns to a few hundred in any list.
  turn_cost = after.size.isqrt() / 32 + 1
  var turns = List.filled((after.size + 1) * offsets.size, Lane(0))
  var costs = offsets.map(offset => if offset == 0 { 0 } else { no_way.cost })

  // For each old index, the best way to start adding items there, with its new index taken off.
  var additions = List.filled(before.size + 1, no_way)
  for at in 0..=after.size {
    var removal = no_way  // The same for removing, with its old index taken off.
    for lane, offset in offsets {
      old_at = at + offset
      if old_at < 0 or old_at > before.size { continue }
      addition = additions[old_at]
      var way = Way { cost: costs[lane], lane: Lane(lane) }
      way = cheaper(way, Way { ..removal, cost: removal.cost + old_at + turn_cost })
      way = cheaper(way, Way { ..addition, cost: addition.cost + at + turn_cost })
      turns[at * offsets.size + lane] = way.lane

      removal = cheaper(removal, Way { cost: way.cost - old_at, lane: Lane(lane) })
      additions[old_at] = cheaper(addition, Way { cost: way.cost - at, lane: Lane(lane) })
      costs[lane] = way.cost + if before.get(old_at) == after.get(at) { 0 } else { 1 }
    }
  }

  turns
}

fn cheaper(usual: Way, other: Way) -> Way {
  if other.cost < usual.cost { other } else { usual }
}
