import ../core/value { Value }

fn aligned(before: Str, after: Str) -> List<Row> {
  old_value = Value.parse(before)
  new_value = Value.parse(after)
  outline = Outline.new(old_value, new_value)
  align(outline, outline.nodes[0], outline.nodes[outline.new_root])
}

test "members are paired by name" {
  expect aligned(`{"a":1,"b":2,"c":3,"d":4}`, `{"d":5,"a":1,"c":3,"e":2}`)
    == [:displaced(3, 0), :kept(0, 1), :removed(1), :kept(2, 2), :added(3), :vacated(3)]
}

test "equal items are paired, and then their neighbors" {
  expect aligned("[1,2,3,4]", "[0,1,9,4]")
    == [:added(0), :kept(0, 1), :kept(1, 2), :removed(2), :kept(3, 3)]
  expect aligned("[0,0,1]", "[0,1,1]") == [:kept(0, 0), :kept(1, 1), :kept(2, 2)]
}

test "edited items are paired by what only they share" {
  expect aligned(
    `[{"id":1,"v":0},{"id":2,"v":0},{"id":3,"v":0}]`,
    `[{"id":2,"v":5},{"id":3,"v":5}]`,
  ) == [:removed(0), :kept(1, 0), :kept(2, 1)]
}

test "a nested id isn't confused with one under another name" {
  expect aligned(
    `[{"a":{"id":1,"v":0},"b":{"id":2,"v":0}},{"a":{"id":2,"v":0},"b":{"id":1,"v":0}}]`,
    `[{"a":{"id":2,"v":5},"b":{"id":1,"v":5}}]`,
  ) == [:removed(0), :kept(1, 0)]
}

test "items that are nearly all of their lists are paired, unless that would displace another" {
  (a, b) = ("[[\"{"a".repeat(60)}\"]]", "[[\"{"b".repeat(60)}\"]]")
  expect aligned("[{a},1]", "[0,{b},1]") == [:added(0), :kept(0, 1), :kept(1, 2)]
  expect aligned("[{a},1]", "[1,{b}]") == [:removed(0), :kept(1, 0), :added(1)]
}

test "an edited item is displaced only if it shares enough to pay for the move" {
  long = "\"{"x".repeat(60)}\""
  expect aligned("[[{long},0],1,2]", "[1,2,[{long},5]]")
    == [:vacated(0), :kept(1, 0), :kept(2, 1), :displaced(0, 2)]
  expect aligned("[[7,0],1,2]", "[1,2,[7,5]]") == [:removed(0), :kept(1, 0), :kept(2, 1), :added(2)]
}

test "long equal items are paired wherever they are" {
  a = "\"{"a".repeat(60)}\""
  b = "\"{"b".repeat(60)}\""
  expect aligned("[{a},1,2,{b}]", "[{b},1,2,{a}]")
    == [:displaced(3, 0), :vacated(0), :kept(1, 1), :kept(2, 2), :displaced(0, 3), :vacated(3)]
}

fn as_list(items: [(u8, u8)]) -> Text {
  "[{items.map(((id, v)) => "[\"{"{id % 8}".repeat(60)}\",{v % 2}]").join(",")}]"
}

test "the rows list both sides in order" (before: List<(u8, u8)>, after: List<(u8, u8)>) {
  var old_order = List<Size>(), new_order = List<Size>()
  var vacated = List<Size>(), displaced = List<Size>()
  for row in aligned(as_list(before), as_list(after)) {
    if row is :removed(at) | :vacated(at) | :kept(at, _) { old_order.push(at) }
    if row is :added(at) | :displaced(_, at) | :kept(_, at) { new_order.push(at) }
    if row is :vacated(at) { vacated.push(at) }
    if row is :displaced(at, _) { displaced.push(at) }
  }

  expect old_order == List.filled_by(before.size, at => at)
  expect new_order == List.filled_by(after.size, at => at)
  expect vacated == displaced.sorted()
}
