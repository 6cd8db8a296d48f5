import server/scenarios
import ./main { press, screen, start, with_no_list }
import ./screen_reader { screen_after }

test "the help opens and closes" {
  expect screen_after("?").contains("Open a gap") and not screen_after("??").contains("Open a gap")
}

test "the help has the keys that set aside and w, and fits on the screen" with scenarios {
  with_no_list(() => {
    program = start("--invent 3", "water")
    press(program, "?", "w           Write the reports and the rows to a sheet")
    help = screen(program).words().list().join(" ")
    expect help.contains("b o Set this word aside as a loan or as unrelated, or take it back.")
    expect help.contains("( ) The same for a suffix from this sound, or a prefix up to it.")
    expect help.contains("1 Align Line up") and help.contains("since a word is missing.")
  })
}
