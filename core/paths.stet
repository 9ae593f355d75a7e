// Paths into a document, and their spelling as JSON Pointers (RFC 6901).

// The steps from the top of a document to a value. Each is a member's name or, in a list, an index
// in decimal. The empty path is the whole document.
pub type Path = List<Text>

// Returns the index that a step names in a list. It has no sign and no leading zero.
pub fn index_of(step: Str) -> Size? {
  claim if result is some(index) { step.bytes == decimal(index) } by { one_decimal(step.bytes) }

  if step.size > 1 and step[0] == '0' { return none }
  Size.of(try step.bytes.parse_digits(10))
}

pub fn step_of(index: Size) -> Text {
  claim index_of(result) == index

  "{index}"
}

// Returns true if `path` leads to a part of the value at `outer`, and not to all of it.
pub fn is_inside(path: [Text], outer: [Text]) -> Bool {
  path.size > outer.size and path[..outer.size] == outer
}

// Returns the path as a JSON Pointer, such as "/users/0/name".
pub fn pointer(path: [Text]) -> Text {
  var out = ""
  for step in path {
    out.push('/')
    if step.has('~') or step.has('/') {
      out.add(step.replace("~", "~0").replace("/", "~1"))
    } else {
      out.add(step)
    }
  }

  out
}

// Reads a JSON Pointer, or returns none if the text isn't one.
pub fn parse_pointer(text: Str) -> Path? {
  var path = List<Text>()
  if text.is_empty() { return path }
  for step in (try text.strip_prefix("/")).split('/') {
    if step.count("~") != step.count("~0") + step.count("~1") { return none }
    path.push(step.replace("~1", "/").replace("~0", "~"))
  }

  path
}
