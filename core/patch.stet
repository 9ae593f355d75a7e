// Patches, and their encoding as JSON Patch (RFC 6902).

import json
import ./paths { Path }
import ./value { Value }

// The operations of RFC 6902. A `position` is our addition. Where the path leads to a member of an
// object, it says that the member is new, and how many members come before it. Without one, a
// member that exists is overwritten where it is, and a new one goes last.
pub type Operation =
  | add(path: Path, value: Value, position: Size?)
  | remove(path: Path)
  | replace(path: Path, value: Value)
  | move(source: Path, path: Path, position: Size?)
  | copy(source: Path, path: Path, position: Size?)
  | test(path: Path, value: Value)

// Operations to apply in order. Each path refers to the document as the earlier ones left it.
pub data Patch { operations: List<Operation> }

// Returns the operation's "op", such as "add".
pub fn Operation.kind(self) -> Str {
  match self {
    :add(_, _, _) => "add"
    :remove(_) => "remove"
    :replace(_, _) => "replace"
    :move(_, _, _) => "move"
    :copy(_, _, _) => "copy"
    :test(_, _) => "test"
  }
}

// Returns the path that the operation changes or tests.
pub fn Operation.path(self) -> [Text] {
  match self {
    :add(path, _, _) | :remove(path) | :replace(path, _) | :test(path, _) => path
    :move(_, path, _) | :copy(_, path, _) => path
  }
}

pub fn Operation.json(self) -> Text {
  var out = ""
  @write_json(edit out)
  out
}

internal fn Operation.write_json(self, edit out: Text) {
  out.add("\{\"op\":\"{@kind()}\"")
  if self is :move(source, _, _) | :copy(source, _, _) {
    out.add(`,"from":`)
    json.quote_into(edit out, paths.pointer(source))
  }

  out.add(`,"path":`)
  json.quote_into(edit out, paths.pointer(@path()))
  if self is :add(_, carried, _) | :replace(_, carried) | :test(_, carried) {
    out.add(`,"value":`)
    carried.write_json(edit out)
  }

  if self is :add(_, _, some(position))
      | :move(_, _, some(position))
      | :copy(_, _, some(position)) {
    out.add(`,"position":`)
    out.add_int(position)
  }

  out.push('}')
}

// Returns the patch as a JSON list with no whitespace.
pub fn Patch.json(self) -> Text {
  var out = "["
  for at, operation in @operations {
    if at > 0 { out.push(',') }
    operation.write_json(edit out)
  }

  out.push(']')
  out
}

// Reads a JSON Patch. As the RFC asks, it ignores the members that an operation doesn't use. An
// error's path names the operation, as in "[2].from".
pub fn Patch.parse(source: [u8]) -> Patch fails json.Error {
  document = value.parse_losslessly(source, value.max_reader_depth)
  Patch { operations: document.root().list(f: node => read_operation(node)) }
}

internal fn read_operation(node: json.Node) -> Operation fails json.Error {
  kind = node.at("op").text()
  path = read_path(node.at("path"))
  match kind {
    "add" => :add(path, read_value(node), read_position(node))
    "remove" => :remove(path)
    "replace" => :replace(path, read_value(node))
    "move" => :move(read_path(node.at("from")), path, read_position(node))
    "copy" => :copy(read_path(node.at("from")), path, read_position(node))
    "test" => :test(path, read_value(node))
    else => fail node.at("op").error("must be add, remove, replace, move, copy or test")
  }
}

fn read_path(node: json.Node) -> Path fails json.Error {
  paths.parse_pointer(node.text()) else fail node.error("must be a JSON Pointer")
}

fn read_value(operation: json.Node) -> Value fails json.Error {
  node = operation.get("value") else fail operation.at("value").error("is needed")
  Value.of_tree(node.tree())
}

fn read_position(operation: json.Node) -> Size? fails json.Error {
  node = operation.at("position")
  position = try node.opt_int()
  Size.of(position) else fail node.error("is out of range")
}
