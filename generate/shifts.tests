test "each rule starts to apply just past its limit" {
  extra = each(0, 1)
  applies = extra == 1
  expect prefers_replaces(500 + extra, 1_000_000) == applies
  expect changes_repeats_in_place(250 + extra, 1_000_000) == applies
  expect sends_repeats_with_list(500 + extra, 1_000_500 + extra) == applies
  expect reserves_members(625 + extra, 100_000) == applies
  expect reserves_members(200 + extra, 1_000_000) == applies
  expect shelves_spares(200 + extra) == applies
  expect overwrites_members(200 + extra) == applies
}

test "a list's copies go uncounted only if no number of them would be slow" {
  list_size = each(0, 1, 44_720, 44_721, 44_722, 44_723)
  counts = List.filled_by(list_size + 1, copies => copies)
  expect may_send_repeats_with_list(list_size)
    == counts.any(copies => sends_repeats_with_list(copies, list_size))
}
