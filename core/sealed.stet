// Sealed patches, and their encoding as JSON.

import json
import ./fingerprints { Fingerprint }
import ./patch { Operation }
import ./value

// Operations, with the fingerprints of the document that they apply to and of the one that they
// give.
pub data SealedPatch { before: Fingerprint, after: Fingerprint, operations: List<Operation> }

// Returns a JSON list of the seal and then the operations, with no whitespace. The seal has no
// "op", so this can't be read as a plain patch.
pub fn SealedPatch.json(self) -> Text {
  var out = "[\{\"before\":\"{@before}\",\"after\":\"{@after}\"\}"
  for operation in @operations {
    out.push(',')
    operation.write_json(edit out)
  }

  out.push(']')
  out
}

// Reads a sealed patch. An error's path is a place in the JSON, so "[1].op" is in operation 0.
pub fn SealedPatch.parse(source: [u8]) -> SealedPatch fails json.Error {
  document = value.parse_losslessly(source, value.max_reader_depth)
  var items = document.root().items()
  seal = items.next() else fail document.root().error("must start with a seal")
  seal.deny_unknown_names(["before", "after"])
  SealedPatch {
    before: read_fingerprint(seal.at("before")),
    after: read_fingerprint(seal.at("after")),
    operations: items.map(node => patch.read_operation(node)),
  }
}

fn read_fingerprint(node: json.Node) -> Fingerprint fails json.Error {
  Fingerprint.of(node.text()) else fail node.error("must be 64 lowercase hex digits")
}
