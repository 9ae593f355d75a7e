// Checks how a failure prints, since it may go to a log and its patch may be a stranger's.

import pathpatch { Failure, Patch, SealedPatch, Value }

// Returns the failure of these operations on the document 1, which has to be the same with a seal.
fn failure_of(operations: Str) -> Failure {
  document = Value.parse("1")
  version = pathpatch.fingerprint(document)
  plain = Patch.parse("[{operations}]")
  with_seal =
    SealedPatch.parse("[\{\"before\":\"{version}\",\"after\":\"{version}\"\},{operations}]")
  _ = pathpatch.apply(document, plain) catch failure {
    _ = pathpatch.apply_sealed(document, with_seal) catch sealed {
      expect "{sealed}" == "{failure}"
      return failure
    }
  }

  panic("the patch should have failed")
}

test "a path is printed as the patch's JSON writes it, and is still read as it is" {
  forged = failure_of(`{"op":"remove","path":"/a\"\nb"}`)
  expect "{forged}" == `operation 0 (remove "/a\"\nb") failed: the path isn't in the document`
  expect forged.path == ["a\"\nb"]

  plain = failure_of(`{"op":"remove","path":"/é/a~1b"}`)
  expect "{plain}" == `operation 0 (remove "/é/a~1b") failed: the path isn't in the document`
}
