// Checks how long a sealed patch takes on 6 MB documents, and how much memory a history takes.

import pathpatch { History, SealedPatch, Value }
import tasks
import ./texts { list, part_record }

fn check_sealed(title: Str, body: Str) {
  var document = Value.parse("\{\"v\":1,\"body\":{body}\}")
  wanted = Value.parse("\{\"v\":2,\"body\":{body}\}")
  patch = SealedPatch.parse(pathpatch.diff_sealed(document, wanted).json())
  started = Clock.monotonic()
  applied = pathpatch.apply_sealed(document, patch)
  copied = Clock.monotonic()
  _ = pathpatch.apply_sealed_in_place(edit document, patch)
  took = max(copied - started, Clock.monotonic() - copied)
  if applied.document != wanted or document != wanted { panic("the patch made the wrong document") }

  Console.print("{title}: {body.size} bytes, apply {took.ms()} ms")
  if took >= 1s { panic("a sealed patch takes a second to apply") }
}

fn sealed_patches() {
  check_sealed("sealed, records", list(82_000, id => part_record(id, 0)))
  check_sealed("sealed, digits", list(3_000_000, at => "{at % 10}"))
  check_sealed("sealed, escapes", `"` + `\n\u0001é`.repeat(600_000) + `"`)
}

// Each version edits a record, and the two long lists trade places. Every third is wrapped too.
fn version(v: Int) -> Value {
  edited = list(1_000, id => part_record(id, if id == v { 1 } else { 0 }))
  other = list(6_000, at => "\"note {at}\"")
  (left, right) = if v % 2 == 0 { (edited, other) } else { (other, edited) }
  text = "\{\"left\":{left},\"right\":{right}\}"
  Value.parse(if v % 3 == 2 { "[{text}]" } else { text })
}

fn long_history() {
  var history = History.new(version(0), 100), sent_size = 0
  for v in 1..=110 { sent_size += history.record(version(v)).json().size }

  started = Clock.monotonic()
  for v in [10, 60, 109] {
    patch = history.patch_from(pathpatch.fingerprint(version(v))) else panic("it's remembered")
    if pathpatch.apply_sealed(version(v), patch).document != version(110) {
      panic("the receiver didn't catch up")
    }
  }

  took = Clock.monotonic() - started
  Console.print("a history: 110 patches {sent_size}, three receivers caught up in {took.ms()} ms")
}

fn main() {
  // Keeping each version, or each undo patch, would pass this limit.
  tasks.isolated(limits: tasks.Limits { memory: 32 << 20 }, long_history)
  sealed_patches()
}
