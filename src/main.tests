// These tests run the real main on a simulated machine, and see how it starts and ends. Its helpers
// serve the other tests that run main too.
import tasks
import extra/tui
import server/scenarios {
  HostProcess, becomes_true, read_file, run_command, start_command, write_file,
}
import ./helpers { stops }

pub const words = "meaning,Old,New\nfish,pisk,fisk\nfire,hapi,afi\n"

// Each of these runs a scene on a new machine, whose current folder has just the list that it
// names.
pub fn with_no_list(scene: fn()) { scenarios.run(main, autostart: false, scene) }

pub fn with_words(scene: fn()) { with_list("words.csv", words, scene) }

pub fn with_stops(scene: fn()) { with_list("stops.csv", stops, scene) }

fn with_list(name: Str, contents: Str, scene: fn()) {
  with_no_list(() => {
    write_file(name, contents)
    scene()
  })
}

pub fn screen(program: HostProcess) -> Text {
  var pane = tui.Pane.new(80, 24, 0)
  _ = pane.push(program.terminal_output().bytes)
  pane.frame(0).text()
}

// Types the keys, and waits for the screen to show the text.
pub fn press(program: HostProcess, keys: Str, expected: Str) {
  program.type_text(keys)
  expect becomes_true(5s, () => screen(program).contains(expected))
}

pub fn start(arguments: Str, expected: Str) -> HostProcess {
  program = start_command(arguments, has_terminal: true)
  press(program, "", expected)
  program
}

pub fn press_and_wait(program: HostProcess, keys: Str) {
  program.type_text(keys)
  _ = tasks.sleep(2s)
}

pub fn quit_after(program: HostProcess, keys: Str) {
  program.type_text(keys)
  expect program.wait_for_exit(10s) == 0
}

pub fn has_text(path: Str, expected: Str) -> Bool {
  read_file(path) is some(text) and text.contains(expected)
}

test "a word list opens, and q or Ctrl-C ends the program" with scenarios {
  (key, code) = each(("q", 0), ("\x03", 130))
  with_words(() => {
    program = start("words.csv", "fish")
    program.type_text(key)
    expect program.wait_for_exit(1s) == code
  })
}

test "the program says what's wrong with a file, or that there's no terminal" with scenarios {
  with_words(() => {
    write_file("bad.csv", "m,A,B\nx,a,b,c\n")
    expect run_command("bad.csv").stderr == "sisters: line 2: there are more words than languages\n"
    write_file("two.csv", "meaning,A,B\nfish,ika,te ika\n")
    refusal = run_command("two.csv")
    expect refusal.exit_code == 1 and refusal.stderr.starts_with("sisters: line 2: 'te ika' ")
    expect run_command("absent.csv").exit_code == 1
    expect run_command("words.csv").stderr.contains("can't use the terminal")
  })
}

test "with no arguments, a menu offers an invented family and the lists in the folder"
    with scenarios {
  with_words(() => {
    write_file("bad.csv", "m,A,B\nx,a,b,c\n")
    press(start("", "Invent a family"), "\r", "times seen")
    quit_after(start("", "Open words.csv"), "q")

    program = start("", "Open bad.csv")
    press(program, "\x1b[B\r", "line 2: there are more words than languages")
    press(program, "\x1b[B\r", "times seen")
    quit_after(program, "*1q")
    expect has_text("words.work.tsv", "*p\tp\tf")
  })
}

test "an invented family opens by its number, and comes with its solution" with scenarios {
  with_no_list(() => {
    program = start("--invent 7", "Belmi")
    press(program, "S", "You have 0 of the 48 ancestral words right")
    expect run_command("words.csv --invent 7").exit_code == 2
  })
}
