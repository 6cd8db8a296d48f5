fn at(written: Str, column: Size) -> Text {
  line: List<Cell?> = written.chars.map(char => match char {
    '?' => none
    '-' => :gap
    else => :sound("{char}")
  })

  around(line, column).text()
}

expect at("pat", 0) == "#_a" and at("pat", 1) == "p_t" and at("pat", 2) == "a_#"
expect at("-p--a-", 1) == "#_a" and at("-p--a-", 3) == "p_a"
expect at("p?-at", 3) == "?_t"
expect at("???", each(0..3)) == "?_?"
