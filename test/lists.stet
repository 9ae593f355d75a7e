// Checks the patches for runs that come and go in long lists, and for flags that are flipped.

import pathpatch { Value }
import ./texts { list }
import ./trips

type Draws { x: Int = 1 }

fn Draws.next(edit self) -> Int {
  @x = @x * 48_271 % 2_147_483_647
  @x
}

fn drawn_numbers(count: Size) -> List<Int> {
  var draws = Draws {}
  List.filled_by(count, _ => draws.next() % 1_000)
}

fn check<T: Shown>(
  title: Str,
  old_items: [T],
  new_items: [T],
  max_size: Size,
  apply_limit: Duration,
) {
  before = Value.parse(list(old_items.size, at => "{old_items[at]}"))
  after = Value.parse(list(new_items.size, at => "{new_items[at]}"))
  sent = trips.generate(title, before, after, 5s + apply_limit)
  if sent.size > max_size { panic("the patch is too long") }
  trips.receive(title, before, sent, after, apply_limit)
}

fn a_run() {
  drawn = drawn_numbers(102_000)
  short = drawn[..100_000]
  var long = drawn[..50_000] + drawn[100_000..] + drawn[50_000..100_000]
  check("a run inserted", short, long, 85_000, 3s)
  check("a run removed", long, short, 67_000, 3s)
  long[0] = -1
  long[101_999] = -1
  check("a run inserted, and both ends changed", short, long, 85_000, 3s)
}

// Each removal shifts the whole list, so the longer one is allowed a minute.
fn a_window() {
  drawn = drawn_numbers(1_001_000)
  check("a window", drawn[..100_000], drawn[1_000..101_000], 72_000, 3s)
  check("a long window", drawn[..1_000_000], drawn[1_000..], 73_000, 60s)
}

fn flipped_flags() {
  var draws = Draws {}
  before = List.filled_by(1_000_000, _ => draws.next() % 2 == 1)
  after = before.map(flag => flag != (draws.next() % 25 == 0))
  check("flipped flags", before, after, 2_100_000, 3s)
}

fn main() {
  a_run()
  a_window()
  flipped_flags()
}
