test index_of {
  "0"                    => 0
  "10"                   => 10
  "01"                   => none
  "-1"                   => none
  "+1"                   => none
  "1e0"                  => none
  ""                     => none
  "99999999999999999999" => none
}

test "pointers are read as RFC 6901 says" {
  expect parse_pointer("") == some([])
  expect parse_pointer("/") == some([""])
  expect parse_pointer("/a~1b/m~0n/0/") == some(["a/b", "m~n", "0", ""])
  expect parse_pointer("/~01") == some(["~1"])
  expect parse_pointer(each("a", "/~", "/~2", "/~~0")) is none
}

test "a pointer reads back" (path: List<Text>) { expect parse_pointer(pointer(path)) == path }
