// Finds members by name while a patch is applied.
//
// A patch tends to visit members in order, and its undo patch in reverse order, so a search goes
// outward from the last member that was found. If that keeps taking long in one object, the object
// gets an index. An index only says where to start a search, so one that's stale costs time, but
// can't give a wrong answer.

import ./value { Members }

// Searching an object of this many members is about as quick as using an index.
const narrow = 64

// Building an index takes about as long as searching all of its object this many times. It waits
// until that much has been spent, so that a small patch never pays for one.
const searches_per_index = 32

// Where a value is in the document. `route` is a hash of the positions that lead to it.
pub type Spot { depth: Size, route: u64 }

pub const top = Spot { depth: 0, route: 0 }

pub fn Spot.child(self, at: Size) -> Spot {
  Spot { depth: @depth + 1, route: (@route +% u64(at) +% 1) *% 0x9e37_79b9_7f4a_7c15 }
}

// `latest` has the position of the last member that was found at each depth.
pub type Finder { latest: List<Size> = [], indexes: Map<u64, Index> = Map() }

// `passed` is how many members the searches have passed over since `positions` was filled.
type Index { positions: Map<Text, Size> = Map(), passed: Size = 0 }

pub fn Finder.new() -> Finder { Finder {} }

// Returns the position of a name in the object that's at `spot`.
pub fn Finder.find(edit self, members: Members, name: Str, spot: Spot) -> Size? {
  claim result == members.names.find_where(each => each == name)

  @latest.grow_to(spot.depth + 1, 0)
  latest = @latest[spot.depth]
  at = try if members.names.size <= narrow {
    members.find(name, latest)
  } else {
    @indexes.get_or_insert(spot.route, Index {}).find(members, name, latest)
  }

  @latest[spot.depth] = at
  at
}

fn Index.find(edit self, members: Members, name: Str, latest: Size) -> Size? {
  claim result == members.names.find_where(each => each == name)

  names = members.names
  start = @positions.get(name) else latest
  at = try members.find(name, start)
  @passed += min(2 * (at - start).abs(), names.size)
  if @passed > searches_per_index * names.size {
    self = Index {}
    @positions.reserve(names.size)
    for position, each in names { @positions[each] = position }
  }

  at
}
