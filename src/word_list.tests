import ./file_format { problem, summary }

test "commas, semicolons and tabs all separate columns" {
  text = "meaning,A,B\nfish,pisk,fisk\n".replace(",", each(",", ";", "\t"))
  expect summary(text) == "A B; fish: pisk fisk"
}

test "a spreadsheet's habits are accepted" {
  expect summary("\u{feff}# By me, today\r\n,A,B,\r\n\"go, walk\", ala ,ara,\r\n,,,\r\n")
    == "A B; go, walk: ala ara"
}

test "a comment after a blank line isn't taken for the header" {
  expect summary("# A list\n\n# From Smith, Jones, Brown\nm,A,B\nfish,pisk,fisk")
    == "A B; fish: pisk fisk"
}

test "comments and blank lines above the header change nothing but the lines' numbers" (
  choices: List<u8>,
) {
  (separator, ending) = (each(",", ";", "\t"), each("\n", "\r\n"))

  // A spreadsheet fills out its short lines with separators.
  kinds = ["", " ", ",,", "#", "#,,", "# Note", "# Note,,", "# Smith, Jones, Brown", "# Say \"a"]
  top = choices.map(choice => "{kinds[choice % kinds.size]}\n").join("")
  list = "{top}m,A,B\nfish,pisk,fisk\n".replace(",", separator).replace("\n", ending)
  expect summary(list) == "A B; fish: pisk fisk"
  expect problem("{list}x{separator}a/e").starts_with("{choices.size + 3}: '/'")
}

// A column of numbers is often headed by # alone.
expect summary("#,A,B\n1,pisk,fisk") == "A B; 1: pisk fisk"

test "empty and absent cells are missing words" {
  expect summary("m,A,B,C\none,,ta\ntwo,lu,-,?\nsix")
    == "A B C; one: ? ta ?; two: lu ? ?; six: ? ? ?"
}

test "a minus sign, a typeset hyphen or a cell that only looks empty is a missing word" {
  cell = each("−", "‐", "\u{200b}")
  expect summary("m,A,B,C\nfish,pisk,{cell},fisk") == "A B C; fish: pisk ? fisk"
}

test "a mistake is reported with its line" {
  expect problem("") == "1: the list is empty"
  expect problem("m,A,B") == "1: no words follow the header"
  expect problem("m,A\nx,a") == "1: the header needs a meaning and at least two languages"
  expect problem("m,A,A\nx,a,a") == "1: A is named twice"
  expect problem("m,,B\nx,a,a") == "1: column 2 has no language's name"
  expect problem("# Note\nm,A,B\n\nx,a,b,c") == "4: there are more words than languages"
  expect problem("m,A,B\n,a,b") == "2: the first column needs a meaning"
  expect problem("m,A,B\nx,a/e,b").starts_with("2: '/' in 'a/e' isn't a sound")
  expect problem("m,A,B\nx,\"a,b").starts_with("2: ")
}

test "an entry of two words is refused with its line" {
  entry = each("te ika", "pomme de terre")
  expect problem("meaning,A,B\nfish,ika,{entry}")
    == "2: '{entry}' looks like several words. Give one word, in its sounds alone"
}

test "any text is read or refused" (text: Text) {
  _ = problem(text)
  _ = problem("m,A,B\nx,{text}")
}

test "a word list still can't have brackets, even as saved work writes them" {
  entry = each("pat(elo)", "(pero)", "p a t ( e l o )", "( t a ) t a", "k u m [loan]")
  expect problem("m,A,B\nx,fat,{entry}").contains(" in '{entry}' isn't a sound")
}

test "a Greek question mark is refused like the semicolon that it would be saved as" {
  expect problem("m,A,B\nwhat,ti\u{37e},ti").starts_with("2: ';' in")
}

test "a damaged proposal is reported" {
  line = each("p,p,f", "*,p,f", "*p,p f,f")
  expect problem("m,A,B\nx,p,f\n# Ancestral sounds\n{line}").starts_with("4: a proposal needs")
}
