fn of_text(text: Str) -> Fingerprint { fingerprint(Value.parse(text)) }

test "a fingerprint ignores whitespace and escapes, but not order or how a number is spelled" {
  wanted = "09ad9fd2fb648cb2f62141215828ea00a62c299db05d20aa9ade2f527a301cc6"
  expect of_text(`{"a":1,"b":"é"}`) == wanted
  expect of_text(`{ "a": 1, "b": "\u00e9" }`) == wanted
  expect of_text(`{"a":1.0,"b":"é"}`) != wanted
  expect of_text(`{"b":"é","a":1}`) != wanted
  expect of_text(`{"a":1.0,"b":"é"}`) != of_text(`{"b":"é","a":1}`)
}

// How README.md says that a character is written in a string.
fn as_described(character: Char) -> Text {
  match Int(character) {
    0x22 => `\"`
    0x5c => `\\`
    0x08 => `\b`
    0x09 => `\t`
    0x0a => `\n`
    0x0c => `\f`
    0x0d => `\r`
    code => if code < 0x20 { `\u` + code.hex(4) } else { "{character}" }
  }
}

test "every character is written as README.md says, in a name and in a string" {
  var text = "", written = ""
  for code in 0..=0x10ffff {
    character = Char.of(u32(code)) else continue
    text.push_char(character)
    written.add(as_described(character))
  }

  document = Value.of_members([text], [:text(text)]) else panic("one name isn't repeated")
  is_as_described = document.json() == "\{\"{written}\":\"{written}\"\}"
  expect is_as_described
}

test "README.md's example has the fingerprint that sha256sum gives its text" {
  document = Value.parse(`{ "n": [1.50, -0, 1E+2], "s": "\u00e9\/\u000a\u001F\"" }`)
  expect document.json() == `{"n":[1.50,-0,1E+2],"s":"é/\n\u001f\""}`
  expect fingerprint(document) == "80f1cecb0ae38468feb8a622e92ea35dc0dbea565323a281127d085f20795808"
}
