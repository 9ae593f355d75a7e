import random
import ./value { Value }

fn numbered(count: Size) -> Members {
  names = List.filled_by(count, at => "k{at}")
  some(:object(members)) = Value.of_members(names, List.filled(count, Value.null)) else {
    panic("the names are distinct")
  }

  members
}

fn Finder.index_count(self) -> Size { @indexes.count((_, index) => not index.positions.is_empty()) }

test "a few searches, or any that go in order, build no index" {
  members = numbered(1_000)
  var search = Finder.new()
  for at in 0..1_000 { expect search.find(members, "k{at}", top) == at }
  for at in reverse 0..1_000 { expect search.find(members, "k{at}", top) == at }
  for at in [900, 3, 500, 999, 0] { expect search.find(members, "k{at}", top) == at }
  expect search.index_count() == 0
}

test "members are found in any order, though they come and go after the index is built" (
  seed: u64,
) {
  var rng = random.new(seed), members = numbered(100), search = Finder.new()
  for _ in 0..500 {
    name = "k{rng.below(120)}"
    found = search.find(members, name, top)
    expect found == members.names.find_where(each => each == name)
    if rng.below(10) > 0 { continue }
    if found is some(at) {
      _ = members.remove(at)
    } else if not members.names.has(name) {
      members.insert(rng.below(members.names.size + 1), name, :null)
    }
  }

  expect search.index_count() == 1
}

test "two objects that are visited by turns each get an index" {
  members = numbered(100)
  var search = Finder.new()
  for turn in 0..500 {
    at = turn * 37 % 100
    expect search.find(members, "k{at}", top.child(turn % 2)) == at
  }

  expect search.index_count() == 2
}
