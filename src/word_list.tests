fn summary(text: Str) -> Text {
  list = read(text)
  rows = list.rows.map(row => {
    "{row.meaning}: {row.words.map(entry => entry.map(found => found.text()) else "?").join(" ")}"
  })

  "{list.languages.join(" ")}; {rows.join("; ")}"
}

fn problem(text: Str) -> Text {
  _ = read(text) catch e { return "{e.line}: {e.problem}" }
  "none"
}

test "commas, semicolons and tabs all separate columns" {
  text = "meaning,A,B\nfish,pisk,fisk\n".replace(",", each(",", ";", "\t"))
  expect summary(text) == "A B; fish: pisk fisk"
}

test "a spreadsheet's habits are accepted" {
  expect summary("\u{feff}# By me, today\r\n,A,B,\r\n\"go, walk\", ala ,ara,\r\n,,,\r\n")
    == "A B; go, walk: ala ara"
}

test "empty and absent cells are missing words" {
  expect summary("m,A,B,C\none,,ta\ntwo,lu,-,?\nsix")
    == "A B C; one: ? ta ?; two: lu ? ?; six: ? ? ?"
}

test "a mistake is reported with its line" {
  expect problem("") == "1: the list is empty"
  expect problem("m,A,B") == "1: no words follow the header"
  expect problem("m,A\nx,a") == "1: the header needs a meaning and at least two languages"
  expect problem("m,A,A\nx,a,a") == "1: A is named twice"
  expect problem("m,,B\nx,a,a") == "1: column 2 has no language's name"
  expect problem("# Note\nm,A,B\n\nx,a,b,c") == "4: there are more words than languages"
  expect problem("m,A,B\n,a,b") == "2: the first column needs a meaning"
  expect problem("m,A,B\nx,a/e,b").starts_with("2: '/' in 'a/e' isn't a sound")
  expect problem("m,A,B\nx,\"a,b").starts_with("2: ")
}

test "any text is read or refused" (text: Text) {
  _ = problem(text)
  _ = problem("m,A,B\nx,{text}")
}
