test "the demo shows a move, a refused repeat, an exact undo and a failed test" {
  expect main() == 0
  printed = Console.print.calls.map(call => "{call.args.t}").join("\n")
  expect printed.contains(`{"op":"move","from":"/open/0","path":"/shipped/0"}`)
  expect printed.contains("the patch is a repeat")
  expect printed.contains("Undone exactly: true")
  expect printed.contains(`(test "/open/0") failed: the document has a different value there`)
}
