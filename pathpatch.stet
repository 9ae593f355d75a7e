// Generates, applies and reverses patches to JSON values.

pub module

import ./core/patch
import ./core/paths
import ./core/value

pub type Value = value.Value
pub type Members = value.Members
pub type Path = paths.Path
pub type Operation = patch.Operation
pub type Patch = patch.Patch

// Returns the path as a JSON Pointer, such as "/users/0/name".
pub fn pointer(path: [Text]) -> Text { paths.pointer(path) }

// Reads a JSON Pointer, or returns none if the text isn't one.
pub fn parse_pointer(text: Str) -> Path? { paths.parse_pointer(text) }
