// The JSON values that patches work on.
//
// This isn't json.Tree, because a Tree can only put a member back in the middle of an object by
// building the object again, and undoing a removal does just that.

part meaning/edits, meaning/matching, meaning/nesting

import json
import ./finder { Finder, Spot }
import ./paths

// The deepest nesting that std's reader accepts.
pub const max_reader_depth = 10_000

// A patch wraps each value in a list and an object, and still has to be readable.
pub const max_document_depth = max_reader_depth - 2

// A JSON value. It keeps the order of members and the spelling of numbers, and `==` compares both.
pub type Value =
  | null
  | bool(Bool)
  | number(json.Number)
  | text(Text)
  | list(List<Value>)
  | object(Members)

// An object's members in order, as in `for at, name in members.names { members.values[at] }`.
pub type Members { pub readonly names: List<Text>, pub readonly values: List<Value> }
  where names.size == values.size
  claim are_distinct(@names)

pub spec fn are_distinct(names: [Text]) -> Bool {
  every later in 0..names.size {
    every earlier in 0..later { names[earlier] != names[later] }
  }
}

internal fn Members.insert(edit self, at: Size, name: Str, take member: Value) {
  proved require at <= @names.size and not @names.has(name)

  @names.insert(at, name)
  @values.insert(at, member)
}

internal fn Members.remove(edit self, at: Size) -> Value {
  _ = @names.remove(at)
  @values.remove(at)
}

// Returns the position of a member, searching outward from `near`.
internal fn Members.find(self, name: Str, near: Size) -> Size? {
  claim result == @names.find_where(each => each == name)

  start = min(near, @names.size)
  for distance in 0..max(start, @names.size - start) {
    after = start + distance
    before = start - distance - 1
    if after < @names.size and @names[after] == name { return after }
    if before >= 0 and @names[before] == name { return before }
  }

  none
}

// Returns the position of the item or member that one step of a path names.
internal fn Value.find(self, step: Str, edit search: Finder, spot: Spot) -> Size? {
  claim result == @position_of(step)

  match self {
    :null | :bool(_) | :number(_) | :text(_) => none
    :object(members) => search.find(members, step, spot)
    :list(items) => {
      index = try paths.index_of(step)
      if index < items.size { index } else { none }
    }
  }
}

// Returns a list's items or an object's values. Other values have none.
pub fn Value.children(self) -> [Value] {
  match self {
    :null | :bool(_) | :number(_) | :text(_) => []
    :list(items) => items
    :object(members) => members.values
  }
}

internal fn Value.child(self, at: Size) -> edit Value {
  match edit self {
    :null | :bool(_) | :number(_) | :text(_) => panic("only a list or an object has children")
    :list(items) => items[at]
    :object(members) => members.values[at]
  }
}

// Returns the value at a path, or none if there isn't one.
pub fn Value.get(self, path: [Text]) -> read Value? {
  from self

  var search = Finder.new()
  @get_with(path, edit search)
}

// `spot` is where this value is in its document.
internal fn Value.get_with(
  self,
  path: [Text],
  edit search: Finder,
  spot: Spot = finder.top,
) -> read Value? {
  from self
  claim identical(result, value_at(self, path))

  [step, ..] = path else return self
  at = try @find(step, edit search, spot)
  @children()[at].get_with(path[1..], edit search, spot.child(at))
}

// Returns true if the value would be within the limit on nesting at the end of this path.
internal fn Value.fits_at(self, path: [Text]) -> Bool {
  claim result == fits(self, path.size)

  @nests_within(max_document_depth - path.size)
}

// Returns true if the value would be within the limit on nesting inside this many lists or objects.
pub fn can_be_wrapped(inner: Value, levels: Size = 1) -> Bool {
  inner.nests_within(max_document_depth - levels)
}

fn Value.nests_within(self, levels: Int) -> Bool {
  claim result == is_within(self, levels)

  if self is not :list(_) | :object(_) { return levels >= 0 }
  if levels <= 0 { return false }
  for child in @children() {
    if not child.nests_within(levels - 1) { return false }
  }

  true
}

// Compares as a test operation does: members in any order, and numbers by value.
pub fn Value.matches(self, other: Value) -> Bool {
  claim result == are_alike(self, other)

  @agrees(other, :by_value)
}

// Compares as `==` does, but with members in any order.
pub fn Value.equals_in_any_order(self, other: Value) -> Bool {
  claim result == differ_only_in_order(self, other)

  @agrees(other, :by_spelling)
}

// How numbers are compared.
type Numbers = by_value | by_spelling

fn Value.agrees(self, other: Value, numbers: Numbers) -> Bool {
  claim result == agree(self, other, numbers)

  match (self, other) {
    (:number(a), :number(b)) => a == b or (numbers is :by_value and a.compare(b) == some(0))
    (:list(a), :list(b)) => all_agree(a, b, numbers)
    (:object(a), :object(b)) => a.agrees(b, numbers)
    else => self == other
  }
}

fn all_agree(a: [Value], b: [Value], numbers: Numbers) -> Bool {
  claim result == (a.size == b.size and every at in 0..a.size { agree(a[at], b[at], numbers) })

  if a.size != b.size { return false }
  for at, item in a {
    if not item.agrees(b[at], numbers) { return false }
  }

  true
}

fn Members.agrees(self, other: Members, numbers: Numbers) -> Bool {
  claim result == agree(:object(self), :object(other), numbers)

  if @names.size != other.names.size { return false }
  if @names == other.names { return all_agree(@values, other.values, numbers) }

  var positions = Map<Str, Size>()
  for at, name in other.names {
    invariant every known: Text {
      positions.get(known) == other.names[..at].find_where(each => each == known)
    }

    positions[name] = at
  }

  for at, name in @names {
    invariant every done in 0..at {
      match numbers {
        :by_value => has_alike(other, @names[done], @values[done])
        :by_spelling => has_in_any_order(other, @names[done], @values[done])
      }
    }

    other_at = positions.get(name) else return false
    if not @values[at].agrees(other.values[other_at], numbers) { return false }
  }

  true
}

// Reads JSON text. A repeated name is refused, since a path couldn't say which one it means.
pub fn Value.parse(source: [u8]) -> Value fails json.Error {
  Value.of_tree(parse_losslessly(source, max_document_depth).tree())
}

pub fn parse_losslessly(source: [u8], max_depth: Int) -> json.Doc fails json.Error {
  document = json.parse_with(source, json.Options { max_depth })

  // A Text can't hold half a pair, so the string would change without anyone being told.
  if json.has_lone_surrogate(source) { fail document.root().error("has half a surrogate pair") }

  document
}

pub fn Value.of_tree(tree: json.Tree) -> Value {
  match tree {
    :null => :null
    :bool(flag) => :bool(flag)
    :number(number) => :number(number)
    :text(text) => :text(text)
    :list(items) => :list(items.map(item => Value.of_tree(item)))
    :object(fields) => :object(Members {
      names: fields.names,
      values: fields.values.map(item => Value.of_tree(item)),
    })
  }
}

// Returns an object with these members, or none if a name is repeated.
pub fn Value.of_members(take names: List<Text>, take values: List<Value>) -> Value? {
  require names.size == values.size

  var seen = Set<Str>()
  for name in names {
    if seen.has(name) { return none }
    _ = seen.add(name)
  }

  :object(Members { names, values })
}

pub fn Value.tree(self) -> json.Tree {
  match self {
    :null => :null
    :bool(flag) => :bool(flag)
    :number(number) => :number(number)
    :text(text) => :text(text)
    :list(items) => :list(items.map(item => item.tree()))
    :object(members) => {
      var pairs = List<(Str, json.Tree)>()
      for at, name in members.names { pairs.push((name, members.values[at].tree())) }
      json.from_members(pairs)
    }
  }
}

// Returns the value as JSON with no whitespace.
pub fn Value.json(self) -> Text {
  var out = ""
  @write_json(edit out)
  out
}

pub fn Value.write_json(self, edit out: Text) {
  match self {
    :null => out.add("null")
    :bool(flag) => out.add(if flag { "true" } else { "false" })
    :number(number) => out.add(number.source)
    :text(text) => json.quote_into(edit out, text)
    :list(items) => {
      out.push('[')
      for at, item in items {
        if at > 0 { out.push(',') }
        item.write_json(edit out)
      }

      out.push(']')
    }
    :object(members) => {
      out.push('{')
      for at, name in members.names {
        if at > 0 { out.push(',') }
        json.quote_into(edit out, name)
        out.push(':')
        members.values[at].write_json(edit out)
      }

      out.push('}')
    }
  }
}
