// Random documents and operations. They're drawn from few names and values, so that paths collide
// and subtrees repeat.

import json { Tree }
import pathpatch { Operation, Patch, Path, Value }
import random { Rng }
import ./forms { parsed }

const names: List<Text> = ["a", "b", "c", "0", "1", "-", "", "~", "~0", "x/\"é\n"]
const numbers: List<Text> = ["0", "1", "1.0", "2", "-30e5"]

fn random_name(edit rng: Rng) -> Text { names[rng.below(names.size)] }

pub fn random_tree(edit rng: Rng, depth: Int) -> Tree {
  match rng.below(if depth > 0 { 14 } else { 5 }) {
    0 => if rng.below(2) == 0 { :null } else { :bool(rng.below(2) == 0) }
    1 | 2 => :number(json.Number.of(numbers[rng.below(numbers.size)]) else panic("not a number"))
    3 | 4 => :text(random_name(edit rng).repeat(rng.below(3) * 45))
    5..=7 => :list(List.filled_by(rng.below(6), _ => random_tree(edit rng, depth - 1)))
    8 => :list(List.filled_by(rng.below(14), _ => random_tree(edit rng, depth - 2)))
    9 => {
      // An object that a path can't tell from a list.
      var object = json.from_members([])
      for at in 0..rng.below(6) { _ = object.put("{at}", random_tree(edit rng, depth - 1)) }
      object
    }
    else => {
      var object = json.from_members([])
      for _ in 0..rng.below(6) {
        name = random_name(edit rng)
        _ = object.put(name, random_tree(edit rng, depth - 1))
      }

      object
    }
  }
}

pub fn random_value(edit rng: Rng, depth: Int) -> Value {
  Value.of_tree(random_tree(edit rng, depth))
}

// Returns the path of a value in the document.
fn existing_path(edit rng: Rng, document: Value) -> Path {
  if rng.below(6) == 0 { return [] }
  match document {
    :list(items) if items.size > 0 => {
      at = rng.below(items.size)
      ["{at}"] + existing_path(edit rng, items[at])
    }
    :object(members) if members.names.size > 0 => {
      at = rng.below(members.names.size)
      [members.names[at]] + existing_path(edit rng, members.values[at])
    }
    else => []
  }
}

// Returns a path that may be in the document, or beside or under one that is.
pub fn nearby_path(edit rng: Rng, document: Value) -> Path {
  var path = existing_path(edit rng, document)
  if rng.below(2) == 0 { return path }
  if rng.below(4) > 0 { _ = path.pop() }
  path + [random_name(edit rng)]
}

// Returns an operation that's likely to apply to the document, though it may not.
pub fn random_operation(edit rng: Rng, document: Value) -> Operation {
  path = nearby_path(edit rng, document)
  source = if rng.below(8) == 0 {
    nearby_path(edit rng, document)
  } else {
    existing_path(edit rng, document)
  }

  position: Size? = if rng.below(4) == 0 { rng.below(3) } else { none }
  fresh = random_value(edit rng, 1)
  match rng.below(8) {
    0 => :add(path, fresh, position)
    1 => :remove(source)
    2 => :replace(source, fresh)
    3..=5 => :move(source, path, position)
    6 => :copy(source, path, position)
    else => :test(
      source,
      if rng.below(4) > 0 and document.get(source) is some(found) { found } else { fresh },
    )
  }
}

// Returns the document after a few random operations.
pub fn mutated(edit rng: Rng, document: Value) -> Value {
  var changed = document
  for _ in 0..=rng.below(8) {
    operation = random_operation(edit rng, changed)

    // Changing the whole document would leave little to find.
    if operation.path().is_empty() and rng.below(10) > 0 { continue }
    _ = pathpatch.apply_in_place(edit changed, Patch { operations: [operation] }) catch _ {}
  }

  changed
}

// Returns the document after one of its values is edited and then moved, if that move applies.
fn with_edited_move(edit rng: Rng, document: Value) -> Value {
  source = existing_path(edit rng, document)
  edited = mutated(edit rng, document.get(source) else panic("the path is there"))
  path = if rng.below(4) == 0 { copy source } else { nearby_path(edit rng, document) }
  position: Size? = if rng.below(4) == 0 { rng.below(3) } else { none }
  patch = Patch { operations: [:replace(source, edited), :move(source, path, position)] }
  (pathpatch.apply(document, patch) catch _ { return document }).document
}

// Returns the document with the members of each object in a random order.
pub fn shuffled(edit rng: Rng, document: Value) -> Value {
  match document {
    :null | :bool(_) | :number(_) | :text(_) => document
    :list(items) => :list(items.map(item => shuffled(edit rng, item)))
    :object(members) => {
      var order = List.filled_by(members.names.size, at => at)
      rng.shuffle(edit order)
      Value.of_members(
        order.map(at => members.names[at]),
        order.map(at => shuffled(edit rng, members.values[at])),
      ) else panic("the names are distinct")
    }
  }
}

// Returns the document's JSON with its members sorted by std, to compare it apart from their order.
pub fn sorted_json(document: Value) -> Text {
  var tree = document.tree()
  tree.sort()
  tree.json()
}

// Returns two documents, which are usually related.
pub fn random_pair(edit rng: Rng, is_shuffled: Bool = false) -> (Value, Value) {
  var first = random_value(edit rng, 3)
  while first.json().size < 200 and rng.below(10) > 0 { first = random_value(edit rng, 3) }
  var second = if rng.below(8) == 0 { random_value(edit rng, 3) } else { mutated(edit rng, first) }
  while rng.below(2) == 0 { second = with_edited_move(edit rng, second) }
  if is_shuffled { second = shuffled(edit rng, second) }
  if rng.below(2) == 0 { (first, second) } else { (second, first) }
}

// Returns two documents with hundreds of records, between which long values are passed. They have a
// random pair in them too.
pub fn wide_pair(edit rng: Rng, is_shuffled: Bool) -> (Value, Value) {
  count = 300 + rng.below(200)
  var others = List.filled_by(count, id => id), before = List<Text>(), after = List<Text>()
  rng.shuffle(edit others)
  (usual, filler) = (rng.below(6), "x".repeat(40 << rng.below(4)))
  for id in 0..count {
    (own, other) = ("\"{id}{filler}\"", "\"{others[id]}{filler}\"")
    (was, now): (Text, Text) = match if rng.below(8) == 0 { rng.below(7) } else { usual } {
      0 => ("\{\"a\":{own},\"b\":1\}", "\{\"a\":[{own}],\"b\":1\}")
      1 => ("[{own},{id}]", "[{other},{others[id]}]")
      2 => ("\{\"a\":{own},\"b\":1\}", "\{\"a\":{other},\"b\":2\}")
      3 => ("[{id},1,2]", "[\"{filler}\",3,4]")
      4 => (own, other)
      5 => ("[{own},[{own},1]]", "[[{own},1],{own}]")
      else => (own, own)
    }

    before.push("\"k{id}\":{was}")
    after.push("\"k{id}\":{now}")
  }

  (first, second) = random_pair(edit rng)
  forms: List<Text> = [`{#}`, `{#,"p":$}`, `{"p":$,"q":{#}}`, `[{#},$]`]
  form = forms[rng.below(forms.size)]
  new_form = if rng.below(8) == 0 { "[{form}]" } else { form }
  old_value = parsed(form, [("#", before.join(",")), ("$", first.json())])
  new_value = parsed(new_form, [("#", after.join(",")), ("$", second.json())])
  (old_value, if is_shuffled { shuffled(edit rng, new_value) } else { new_value })
}
