test name_to_save {
  "save a.sail"              => "a.sail"
  " SAVE\t My  Game.sail \r" => "My  Game.sail"
  "save\u{a0}save"           => "save"
  "save "                    => ""
  "saves a"                  => none
  "try save a"               => none
  ""                         => none
}

test "only a matching pair of quotes around the whole name is dropped" {
  (typed, name) = each(
    (`" a "`, " a "),
    (`"'a'"`, "'a'"),
    (`"a" "b"`, `a" "b`),
    ("''", ""),
    (`"""`, `"`),
    ("'", "'"),
    (`"`, `"`),
    (`"a'`, `"a'`),
    (`a"`, `a"`),
    (`"a"b`, `"a"b`),
    (`~/"a"`, `~/"a"`),
  )
  expect name_to_save("save {typed} ") == name
}
