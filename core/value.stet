// The JSON values that patches work on.
//
// This isn't json.Tree, because a Tree can only put a member back in the middle of an object by
// building the object again, and undoing a removal does just that.

import json

// The deepest nesting that std's reader accepts.
pub const max_reader_depth = 10_000

// A patch wraps each value in a list and an object, and still has to be readable.
const max_document_depth = max_reader_depth - 2

// A JSON value. It keeps the order of members and the spelling of numbers, and `==` compares both.
pub type Value =
  | null
  | bool(Bool)
  | number(json.Number)
  | text(Text)
  | list(List<Value>)
  | object(Members)

// An object's members in order, as in `for at, name in members.names { members.values[at] }`.
pub type Members { pub readonly names: List<Text>, pub readonly values: List<Value> }
  where names.size == values.size

// Reads JSON text. A repeated name is refused, since a path couldn't say which one it means.
pub fn Value.parse(source: [u8]) -> Value fails json.Error {
  Value.of_tree(parse_losslessly(source, max_document_depth).tree())
}

pub fn parse_losslessly(source: [u8], max_depth: Int) -> json.Doc fails json.Error {
  document = json.parse_with(source, json.Options { max_depth })

  // A Text can't hold half a pair, so the string would change without anyone being told.
  if json.has_lone_surrogate(source) { fail document.root().error("has half a surrogate pair") }

  document
}

pub fn Value.of_tree(tree: json.Tree) -> Value {
  match tree {
    :null => :null
    :bool(flag) => :bool(flag)
    :number(number) => :number(number)
    :text(text) => :text(text)
    :list(items) => :list(items.map(item => Value.of_tree(item)))
    :object(fields) =>
      Value.of_members(fields.names, fields.values.map(item => Value.of_tree(item)))
  }
}

// Returns an object. The names have to be distinct, and there has to be a value for each.
internal fn Value.of_members(take names: List<Text>, take values: List<Value>) -> Value {
  require names.size == values.size

  :object(Members { names, values })
}

pub fn Value.tree(self) -> json.Tree {
  match self {
    :null => :null
    :bool(flag) => :bool(flag)
    :number(number) => :number(number)
    :text(text) => :text(text)
    :list(items) => :list(items.map(item => item.tree()))
    :object(members) => {
      var pairs = List<(Str, json.Tree)>()
      for at, name in members.names { pairs.push((name, members.values[at].tree())) }
      json.from_members(pairs)
    }
  }
}

// Returns the value as JSON with no whitespace.
pub fn Value.json(self) -> Text {
  var out = ""
  @write_json(edit out)
  out
}

pub fn Value.write_json(self, edit out: Text) {
  match self {
    :null => out.add("null")
    :bool(flag) => out.add(if flag { "true" } else { "false" })
    :number(number) => out.add(number.source)
    :text(text) => json.quote_into(edit out, text)
    :list(items) => {
      out.push('[')
      for at, item in items {
        if at > 0 { out.push(',') }
        item.write_json(edit out)
      }

      out.push(']')
    }
    :object(members) => {
      out.push('{')
      for at, name in members.names {
        if at > 0 { out.push(',') }
        json.quote_into(edit out, name)
        out.push(':')
        members.values[at].write_json(edit out)
      }

      out.push('}')
    }
  }
}
