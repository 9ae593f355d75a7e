// Times a patch's trip there and back, for the scripts here. A step with no limit is only timed.

import pathpatch { Patch, Value }

// Returns a patch as its sender writes it.
pub fn generate(
  title: Str,
  before: Value,
  after: Value,
  time_limit: Duration?,
  with_tests: Bool = false,
  ignore_member_order: Bool = false,
) -> Text {
  started = Clock.monotonic()
  sent = pathpatch.diff(before, after, with_tests, ignore_member_order).json()
  check_time("{title}: generating {sent.size} bytes", started, time_limit)
  sent
}

// Applies a patch and its undo, each within the limit, and checks what they give.
pub fn receive(
  title: Str,
  held: Value,
  sent: Str,
  wanted: Value,
  time_limit: Duration?,
  ignore_member_order: Bool = false,
) {
  var document = copy held
  started = Clock.monotonic()
  undo = pathpatch.apply_in_place(edit document, Patch.parse(sent))
  check_time("{title}: applying", started, time_limit)
  is_right = if ignore_member_order {
    document.equals_in_any_order(wanted)
  } else {
    document == wanted
  }

  if not is_right { panic("the patch made the wrong document") }

  undoing = Clock.monotonic()
  _ = pathpatch.apply_in_place(edit document, undo)
  check_time("{title}: undoing", undoing, time_limit)
  if document != held { panic("the undo patch made the wrong document") }
}

fn check_time(job: Str, started: MonotonicTime, time_limit: Duration?) {
  took = Clock.monotonic() - started
  allowed = time_limit.map(limit => " of {limit.ms()}") else ""
  Console.print("{job} took {took.ms()} ms{allowed}")
  if time_limit is some(limit) and took >= limit { panic("that's too slow") }
}
