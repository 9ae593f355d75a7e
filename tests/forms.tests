// Fills in the forms that tests write their documents as.

import pathpatch { Value }

// A mark in a form, and the JSON that it stands for.
pub type Fill = (Text, Text)

// Replaces each mark in turn, so that one's JSON may have the marks after it.
pub fn filled_in(form: Str, fills: [Fill]) -> Text {
  var out: Text = form
  for (mark, filling) in fills { out = out.replace(mark, filling) }
  out
}

fn quoted(letter: Str, count: Size) -> Text { "\"{letter.repeat(count)}\"" }

// Marks for values that are long enough to be worth keeping.
pub const long_values: List<Fill> = [
  ("D", `{"title":T,"draft":1}`),
  ("T", `"A long report that we'd rather not send twice"`),
  ("K", quoted("k", 400)),
  ("#a", quoted("a", 100)),
  ("#b", quoted("b", 100)),
  ("#c", quoted("c", 100)),
  ("#d", quoted("d", 100)),
  ("#z", quoted("z", 100)),
]

// Returns the document that a form stands for, with these fills and then the long values.
pub fn parsed(form: Str, fills: [Fill] = []) -> Value {
  Value.parse(filled_in(filled_in(form, fills), long_values)) catch _ { panic("not JSON") }
}
