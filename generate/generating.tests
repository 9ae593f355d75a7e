import json
import ../core/applying
import ../tests/forms { filled_in, long_values, parsed }

// In these tests, #a stands for a string of 100 a's, and so on, to make a value worth keeping.
fn shortened(text: Str) -> Text {
  filled_in(text, long_values.map(((mark, filling)) => (filling, mark)))
}

// Returns the patch in short, such as "move /a /b @0; remove /c", after checking that it works.
fn changes(before: Str, after: Str, with_tests: Bool = false) -> Text {
  var document = parsed(before)
  generated = generate(document, parsed(after), with_tests)
  _ = applying.apply_in_place(edit document, generated)
  expect document.json() == filled_in(after, long_values)

  generated.operations
    .map(operation => {
      node = json.parse(operation.json())
      var line: Text = operation.kind()
      if node.at("from").as_text() is some(source) { line.add(" {source}") }
      line.add(" {node.at("path").text()}")
      if node.root().get("value") is some(carried) { line.add(" {shortened(carried.json())}") }
      if node.at("position").as_int() is some(position) { line.add(" @{position}") }
      line
    })
    .join("; ")
}

test "equal documents need no operations" {
  text = each("1", "[]", `{"a":[1,{"b":null}]}`)
  expect changes(text, text) == ""
}

test "small changes are edited where they are" {
  expect changes(`{"a":#a,"b":[#b,1]}`, `{"a":#a,"b":[#b,1.0]}`) == "replace /b/1 1.0"
  expect changes(`{"a":#a,"b":1}`, `{"a":#a,"c":2}`) == "remove /b; add /c 2"
  expect changes(`{"a":#a}`, `{"b/~":1,"a":#a}`) == "add /b~1~0 1 @0"
  expect changes(`[1,2,#a,#b]`, `[#a,3,#b,4]`) == "remove /0; remove /0; add /1 3; add /3 4"
  expect changes(`{"a":#a,"b":[]}`, `{"a":#a,"b":{}}`) == `replace /b {}`
}

test "what's out of order is moved, and may be edited too" {
  expect changes(`{"a":#a,"b":1,"c":2}`, `{"b":1,"c":2,"a":#a}`) == "move /a /a @2"
  expect changes(`[[#a,0],#b,#c]`, `[#b,#c,[#a,1]]`) == "move /0 /2; replace /2/1 1"
}

test "what's out of order is sent whole, if that's shorter than moving and editing it" {
  expect changes(`{"a":[1],"b":#b,"c":#c}`, `{"b":#b,"c":#c,"a":[2]}`) == "remove /a; add /a [2]"
  expect tested_changes(`[[#a,0,0],#b,#c]`, `[#b,#c,[#a,1,1]]`).count("replace") == 0
}

test "a subtree is replaced whole when that's shorter, and its parent is still edited" {
  expect changes(`{"a":#a,"b":[1,2,3]}`, `{"a":#a,"b":[4,2,6]}`) == "replace /b [4,2,6]"
  expect changes(`{"a":1,"b":2}`, `{"a":3,"b":4}`) == `replace  {"a":3,"b":4}`
}

test "the choice is made to the byte, and a tie keeps the edits" {
  edits = `[{"op":"replace","path":"/0","value":3},{"op":"replace","path":"/2","value":4}]`
  filler = "x".repeat(edits.size - `[{"op":"replace","path":"","value":[3,"",4]}]`.size)
  expect changes("[1,\"{filler}\",2]", "[3,\"{filler}\",4]") == "replace /0 3; replace /2 4"
  expect changes("[1,\"{filler[1..]}\",2]", "[3,\"{filler[1..]}\",4]").starts_with("replace  [3,")
}

test "a value that's removed in one place and added in another is moved" {
  expect changes(`{"a":1,"z":#z}`, `{"b":1,"z":#z}`) == "move /a /b @0"
  expect changes(`[#a,#b,#c]`, `[#b,#c,#a]`) == "move /0 /2"
  expect changes(`{"x":[#a,#b],"y":[#c]}`, `{"x":[#b],"y":[#c,#a]}`) == "move /x/0 /y/1"
  expect changes(`{"x":[#c],"y":[#a,#b]}`, `{"x":[#a,#c],"y":[#b]}`) == "move /y/0 /x/0"
}

test "an item isn't taken for the one that its nested list's items came from" {
  expect changes(
    `[{"name":"todo","cards":[#a,1]},{"name":"done","cards":[2]}]`,
    `[{"name":"todo","cards":[1]},{"name":"done","cards":[2,#a]}]`,
  ) == "move /0/cards/0 /1/cards/1"
}

test "a moved value may overwrite a member or an item" {
  expect changes(`{"a":#a,"b":#b}`, `{"b":#a}`) == "move /a /b"
  expect changes(`{"a":#a,"b":[1,#b]}`, `{"b":[#a,#b]}`) == "move /a /b/0; remove /b/1"
}

test "a value is moved into a new subtree" {
  expect changes(`{"a":#a}`, `{"b":{"c":[1,#a,2]}}`) == `add /b {"c":[1,2]}; move /a /b/c/1`
}

test "an item that joins the next one is copied, since that move would look like one into itself" {
  expect changes(`[#a,[#b]]`, `[[#b,#a]]`) == "copy /0 /1/1; remove /0"
}

test "a value that stays where it is, or that the patch has written, is copied" {
  expect changes(`{"a":[#a]}`, `{"a":[#a],"b":#a}`) == "copy /a/0 /b"
  expect changes(`{"z":#z}`, `{"z":#z,"a":[#a],"b":#a}`) == "add /a [#a]; copy /a/0 /b"
  expect changes(`{"a":#a}`, `{"b":#a,"c":#a}`) == "copy /a /c; move /a /b @0"
}

test "a value isn't copied if its path is longer" {
  expect changes(`{"long name":1,"z":#z}`, `{"long name":1,"z":#z,"b":1}`) == "add /b 1"
}

test "a value is copied before it's overwritten, edited or removed with its parent" {
  expect changes(`{"new":#a,"old":#b}`, `{"new":#c,"old":#a}`) == "copy /new /old; replace /new #c"
  expect changes(`{"a":[#a,1]}`, `{"a":[#a,2],"b":[#a,1]}`) == "copy /a /b; replace /a/1 2"
  expect changes(`{"a":{"c":#a}}`, `{"b":[#a,2]}`) == "add /b [2]; copy /a/c /b/0; remove /a"
  expect changes(`{"a":[#a]}`, `[#a]`) == "copy /a "
}

test "values that trade places, or get wrapped, go by way of a spare place" {
  expect changes(`{"a":#a,"b":#b}`, `{"a":#b,"b":#a}`) == "copy /b /_0; copy /a /b; move /_0 /a"
  expect changes(`{"_0":#a}`, `{"_0":[#a]}`) == "copy /_0 /_1; replace /_0 []; move /_1 /_0/0"
  expect changes(`[#a]`, `[[#a]]`) == "copy /0 /1; replace /0 []; move /1 /0/0"
}

// Returns members "k0" and so on, in each of which $ is a long string of its own.
fn members(count: Size, form: Str) -> Text {
  List.filled_by(count, at => "\"k{at}\":{form.replace("$", "\"{at.zero_pad(200)}\"")}").join(",")
}

test "over 200 spares wait in one list, and each is taken from its end" {
  expect changes("\{{members(200, "$")}\}", "\{{members(200, "[$]")}\}")
    .starts_with("copy /k0 /_0; copy /k1 /_1; ")

  patch = changes("\{{members(201, "$")}\}", "\{{members(201, "[$]")}\}")
  expect patch.starts_with("add /_0 []; copy /k200 /_0/0; copy /k199 /_0/1; ")
  expect patch.contains("; copy /k0 /_0/200; replace /k0 []; move /_0/200 /k0/0; ")
  expect patch.ends_with("; move /_0/0 /k200/0; remove /_0")
}

test "a spare that would be nested too deeply in that list waits beside it" {
  deep = "[".repeat(9_997) + "]".repeat(9_997)
  before = "\{\"a\":#a,\"b\":{deep},{members(201, "$")}\}"
  after = "\{\"a\":{deep},\"b\":#a,{members(201, "[$]")}\}"
  expect changes(before, after).contains("copy /b /_1; copy /a /b; move /_1 /a")
}

test "a wrapped or unwrapped value is copied, and not edited part by part" {
  numbers = "{List.filled_by(100, at => at).map(at => "{at}").join(",")}"
  expect changes("\{\"a\":[[{numbers}]]\}", "\{\"a\":[{numbers}]\}") == "copy /a/0 /a"
  expect changes("[[{numbers}]]", "[{numbers}]") == "copy /0 "
  expect changes("\{\"a\":[{numbers}]\}", "\{\"a\":[[{numbers}]]\}")
    == "copy /a /_0; replace /a []; move /_0 /a/0"
}

test "a value that's edited as it changes place is moved, or copied if its place is overwritten" {
  expect changes(`{"a":[#a,1]}`, `{"b":[#a,2]}`) == "move /a /b; replace /b/1 2"
  expect changes(`{"a":{"x":[#a,#b,1]}}`, `{"b":{"y":[#a,#b,2]}}`)
    == "move /a /b; move /b/x /b/y; replace /b/y/2 2"
  expect changes(`{"a":[#a,1],"b":0}`, `{"a":0,"b":[#a,2]}`)
    == "copy /a /b; replace /a 0; replace /b/1 2"
  expect changes(`{"a":[#a,1]}`, `[#a,2]`) == "copy /a ; replace /1 2"
}

test "a value isn't moved and edited if sending it around a copy is shorter" {
  expect changes(`{"a":[#a,#b,1,2,3,4,5]}`, `{"b":[#a,#b,6,7,8,9,0]}`)
    == "add /b [6,7,8,9,0]; copy /a/0 /b/0; copy /a/1 /b/1; remove /a"
}

test "a value that was moved and edited is complete before it's copied" {
  expect changes(`{"a":[#a,#b,#c,#d]}`, `{"b":[#a,#b,#c],"c":[#a,#b,#c],"d":#d}`)
    == "copy /a/3 /d; move /a /b @0; remove /b/3; copy /b /c @1"
}

test "a document that's wrapped, or changes type, isn't sent again" {
  (before, after) = each(
    (`[#a,#b,#c,#d]`, `{"data":[#a,#b,#c,#d]}`),
    (`{"a":[#a,#b,#c,#d],"n":1}`, `[[#a,#b,#c,#d],2]`),
  )

  expect not changes(before, after).contains("#")
}

test "a new top level is built in a copy of the document, whatever members the old one has" {
  expect changes(`[#a,#b,#c,#d]`, `{"data":[#a,#b,#c,#d]}`)
    == "copy  /0; copy /0 /1; replace /0 \{\}; move /1 /0/data; move /0 "
  expect changes(`{"_0":[#a,#b],"_1":[#c,#d]}`, `[[#c,#d],[#a,#b]]`)
    == "copy  /_0; copy /_0/_1 /_1; copy /_0/_0 /_2; replace /_0 []; move /_1 /_0/0; move /_2 /_0/1; move /_0 "
  expect changes(`[#a]`, `{"data":[#a]}`) == `replace  {"data":[#a]}`
}

fn tested_changes(before: Str, after: Str) -> Text { changes(before, after, with_tests: true) }

test "a test comes right before what destroys or moves its value" {
  expect tested_changes(`[1,#a,2,#b]`, `[#a,3,#b]`)
    == "test /0 1; remove /0; test /1 2; replace /1 3"
  expect tested_changes(`{"a":#a}`, `{"b":#a}`) == "test /a #a; move /a /b @0"
  expect tested_changes(`[[#a,0],#b,#c]`, `[#b,#c,[#a,1]]`)
    == "test /0 [#a,0]; move /0 /2 @0; test /2/1 0; replace /2/1 1"
  expect tested_changes(`{"a":#a,"b":1,"c":2}`, `{"b":1,"c":2,"a":#a}`) == "move /a /a @2"
}

test "a value that's moved and edited is tested whole just once" {
  expect tested_changes(`{"a":{"x":[#a,#b,#c,1]}}`, `{"b":{"y":[#a,#b,#c,2]}}`)
    == `test /a {"x":[#a,#b,#c,1]}; move /a /b @0; move /b/x /b/y @0; test /b/y/3 1; replace /b/y/3 2`
}

test "a tested patch inserts into a list, and removes a narrow object's member before a move there" {
  expect tested_changes(`[#a]`, `[1,#a]`) == "add /0 1 @0"
  expect tested_changes(`{"a":#a,"z":#z,"b":1}`, `{"z":#z,"b":#a}`)
    == "test /b 1; remove /b; test /a #a; move /a /b @1"
  expect tested_changes(`{"a":#a,"b":[1,#b]}`, `{"b":[#a,#b]}`)
    == "test /a #a; move /a /b/0 @0; test /b/1 1; remove /b/1"
}

test "a tested patch moves a value straight over the member of a wide object that it tested" {
  rest = members(200, "$")
  expect tested_changes("[\{\"a\":1,\"b\":[#a,#b],{rest}\}]", "[\{\"a\":#a,\"b\":[#b],{rest}\}]")
    == "test /0/b/0 #a; test /0/a 1; move /0/b/0 /0/a"
}

// Returns the patch with tests that moves an item over a member, in an object of this many members.
fn move_over_member(width: Size) -> Text {
  (x, y) = ("\"{"x".repeat(100)}\"", "\"{"y".repeat(100)}\"")
  rest = List.filled_by(width - 2, at => "\"k{at}\":{at}").join(",")
  tested_changes("\{\"a\":1,\"b\":[{x},{y}],{rest}\}", "\{\"a\":{x},\"b\":[{y}],{rest}\}")
    .replace(x, "X")
}

test "an object is wide if it has over 200 members" {
  expect move_over_member(200) == "test /a 1; remove /a; test /b/0 X; move /b/0 /a @0"
  expect move_over_member(201) == "test /b/0 X; test /a 1; move /b/0 /a"
}

test "a tested patch checks that its list of spares is empty" {
  expect tested_changes("\{{members(201, `{"a":$}`)}\}", "\{{members(201, `{"a":[$]}`)}\}")
    .ends_with("; test /_0 []; remove /_0")
}

fn with_copies(count: Size) -> Text { "\{\"z\":#z,\"a\":\{{members(count, "#a")}\}\}" }

test "an object that thousands of members are copied into arrives with null for each" {
  expect changes(`{"z":#z}`, with_copies(1_000)).starts_with(`add /a {"k0":#a}; copy /a/k0 /a/k1; `)
  expect changes(`{"z":#z}`, with_copies(8_000)).starts_with(`add /a {"k0":#a,"k1":null,"k2":null,`)
  expect tested_changes(`{"z":#z}`, with_copies(8_000))
    .ends_with("; test /a/k7999 null; copy /a/k0 /a/k7999")
}

fn ranking(id_at: fn(Size) -> Int, version: Int) -> Text {
  records = List.filled_by(500, at => {
    id = id_at(at)
    "\"k{at}\":\{\"id\":{id},\"v\":{version},\"text\":\"{id.zero_pad(240)}\"\}"
  })

  "[\{{records.join(",")}\},1]"
}

test "a list of spares in a plan that's rejected anyway doesn't get the whole document replaced" {
  patch = tested_changes(ranking(at => at, 1), ranking(at => 499 - at, 2))
  expect patch.count(7.zero_pad(240)) == 1
}

test "a tested patch copies only from what it tests, and says that a member is new" {
  expect tested_changes(`{"a":#a}`, `{"a":#a,"b":#a}`) == "add /b #a @1"
  expect tested_changes(`{"a":#a,"b":1}`, `{"a":2,"b":#a}`)
    == "test /b 1; copy /a /b; test /a #a; replace /a 2"
}

test "a tested patch copies from a value that it drops, though an equal one stays" {
  expect tested_changes(`{"a":#a,"b":[#a]}`, `{"a":#a,"b":1,"c":#a}`)
    == "copy /b/0 /c @2; test /b [#a]; replace /b 1"
}

test "the tests count toward the choice between editing and replacing" {
  expect tested_changes(`{"a":#a,"b":[1,2,3]}`, `{"a":#a,"b":[4,2,6]}`)
    == "test /b [1,2,3]; replace /b [4,2,6]"
}

test "the test of an overwritten value doesn't count against a move or a copy, since both sides need it" {
  expect tested_changes(`{"a":#a,"z":#z,"b":#b}`, `{"z":#z,"b":#a}`)
    == "test /b #b; remove /b; test /a #a; move /a /b @1"
  expect tested_changes(`{"a":#a,"b":#b,"z":#z}`, `{"a":2,"b":#a,"z":#z}`)
    == "test /b #b; copy /a /b; test /a #a; replace /a 2"
  expect tested_changes(`{"a":#a,"z":#z,"b":[#b,#c]}`, `{"b":#a,"z":#z}`)
    == "test /b [#b,#c]; remove /b; test /a #a; move /a /b @0"
}

test "moves into a new subtree are never longer than the parts that they save" {
  members = List.filled_by(9, at => "\"m{at}\":\"{at.zero_pad(42)}\"").join(",")
  inner = "\{{members},\"n\":1\}"
  expect changes(
    "\{\"z\":[#b,#c,#d,#z],\"a\":0,{members}\}",
    "\{\"z\":[#b,#c,#d,#z],\"a\":{inner}\}",
  ).starts_with("replace /a {inner};")
}

// Each link takes its cargo from the next, so replacing one link spoils another's move.
fn links(name: Str, offset: Int) -> Text {
  List
    .filled_by(12, at => "\"{at}\":\{\"{name}\":\"{(at + offset).zero_pad(15)}\",\"n\":1\}")
    .join(",")
}

// Each pair's values are twice as long as those of the last.
fn pairs(first: Str, second: Str) -> Text {
  List
    .filled_by(10, at => {
      long = "x".repeat(20 << at)
      "\"p{at}\":\{\"{first}\":\"1{long}\",\"{second}\":\"2{long}\"\}"
    })
    .join(",")
}

test "renamed members are moved, though another part of the document takes many rounds to plan" {
  kept = "\"kept\":\"{"k".repeat(5_000)}\""
  before = "\{{links("out", 0)},{pairs("a", "b")},{kept}\}"
  after = "\{{links("in", 1)},{pairs("c", "d")},{kept}\}"
  expect changes(before, after).count("x".repeat(320)) == 0
}

// Returns the patch's kinds of operations, when every fourth of these items becomes the next kind.
fn kinds_for_repeats(count: Size, item_size: Size) -> Set<Text> {
  item = List.filled_by(4, kind => Value.text("{kind}".repeat(item_size)))
  before = List.filled_by(count, at => item[at / 100 % 4])
  after = List.filled_by(count, at => item[(at / 100 + if at % 4 == 0 { 2 } else { 0 }) % 4])
  operations = generate(:list(before), :list(after), with_tests: false).operations
  Set.of(operations.map(operation => Text(operation.kind())))
}

test "repeated items are still moved, unless that's slow and they're short" {
  expect kinds_for_repeats(2_000, 60).has("move")
  expect kinds_for_repeats(40_000, 200).has("move")
  expect kinds_for_repeats(40_000, 60).keys() == ["replace"]
}

test "repeats aren't copied into a long list that's replaced, if that's slow, but are into a new one" {
  long = Value.text("x".repeat(100))
  after: Value =
    :list([long, :list(List.filled_by(60_000, at => if at % 2 == 0 { long } else { :null }))])
  ones = Value.list(List.filled(60_000, Value.bool(true)))
  expect generate(:list([long, ones]), after, with_tests: false).operations.size == 1
  expect generate(:list([long]), after, with_tests: false).operations.size == 30_001
}

test "a repeated record that isn't to be copied is edited, though copying it would be shorter" {
  record = List.filled_by(2, kind => {
    Value.parse(
      "\{\"a\":{kind},\"b\":{kind},\"c\":{kind},\"d\":{kind},\"e\":[{"100,".repeat(45)}1]\}"
    )
  })

  // A long list of anything makes shifts slow.
  rest = List.filled(100_000, Value.null)
  before = List.filled_by(6_000, at => record[at / 3_000]) + rest
  after = List.filled(6_000, record[1]) + rest
  operations = generate(:list(before), :list(after), with_tests: false).operations
  expect operations.all(operation => operation is :replace([_, _], _))
}
