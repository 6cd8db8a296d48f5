// These tests run the real main on a simulated machine.
import extra/tui
import server/scenarios { HostProcess, becomes_true, run_command, start_command, write_file }

const words = "meaning,Old,New\nfish,pisk,fisk\nfire,hapi,afi\n"

fn screen(program: HostProcess) -> Text {
  var pane = tui.Pane.new(80, 24, 0)
  _ = pane.push(program.terminal_output().bytes)
  pane.frame(0).text()
}

// Types the keys, and waits for the screen to show the text.
fn press(program: HostProcess, keys: Str, expected: Str) {
  program.type_text(keys)
  expect becomes_true(5s, () => screen(program).contains(expected))
}

fn start(arguments: Str, expected: Str) -> HostProcess {
  program = start_command(arguments, has_terminal: true)
  press(program, "", expected)
  program
}

test "a word list opens, and q or Ctrl-C ends the program" with scenarios {
  (key, code) = each(("q", 0), ("\x03", 130))
  scenarios.run(main, autostart: false, () => {
    write_file("words.csv", words)
    program = start("words.csv", "fish")
    program.type_text(key)
    expect program.wait_for_exit(1s) == code
  })
}

test "it says what's wrong with a file, or that there's no terminal" with scenarios {
  scenarios.run(main, autostart: false, () => {
    write_file("words.csv", words)
    write_file("bad.csv", "m,A,B\nx,a,b,c\n")
    expect run_command("bad.csv").stderr == "sisters: line 2: there are more words than languages\n"
    expect run_command("absent.csv").exit_code == 1
    expect run_command("words.csv").stderr.contains("can't use the terminal")
  })
}

test "an invented family opens by its number, and comes with answers" with scenarios {
  scenarios.run(main, autostart: false, () => {
    program = start("--invent 7", "Belmi")
    press(program, "S", "You have 0 of the 48 ancestral words right")
    expect run_command("words.csv --invent 7").exit_code == 2
  })
}
