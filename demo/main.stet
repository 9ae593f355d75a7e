// A service sends the changes to its order book, and a receiver applies them and takes them back.

import pathpatch { Patch, Value }

const monday: [u8] = embed "monday.json"
const tuesday: [u8] = embed "tuesday.json"

fn main() {
  // The service has both versions.
  before = Value.parse(monday)
  after = Value.parse(tuesday)
  message = pathpatch.diff(before, after).json()
  Console.print("The patch, {message.size} bytes in place of {after.json().size}:\n{message}\n")

  // The receiver has only the old one.
  var document = Value.parse(monday)
  undo = pathpatch.apply_in_place(edit document, Patch.parse(message))
  Console.print("The patched document:\n{document.json()}\n")
  Console.print("The undo patch:\n{undo.json()}\n")

  // A sealed patch notices that the receiver isn't at its version, and changes nothing.
  sealed = pathpatch.diff_sealed(before, after)
  _ = pathpatch.apply_sealed_in_place(edit document, sealed) catch failure {
    Console.print("Applying it again, sealed:\n{failure}\n")
  }

  _ = pathpatch.apply_in_place(edit document, undo)
  Console.print("Undone exactly: {document == before}\n")

  // A patch with tests won't move an order that the receiver has changed.
  amendment = Patch.parse(`[{"op":"add","path":"/open/0/items/-","value":"ink"}]`)
  _ = pathpatch.apply_in_place(edit document, amendment)
  tested = pathpatch.diff(before, after, with_tests: true)
  _ = pathpatch.apply_in_place(edit document, tested) catch failure {
    Console.print("Applying it with tests, after an order was amended:\n{failure}")
  }
}
