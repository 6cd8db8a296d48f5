// These tests run the real main on a simulated machine.
import file_details
import tasks
import extra/tui
import server/scenarios {
  HostProcess, becomes_true, main_host, read_file, run_command, start_command, write_file,
}

const words = "meaning,Old,New\nfish,pisk,fisk\nfire,hapi,afi\n"

fn screen(program: HostProcess) -> Text {
  var pane = tui.Pane.new(80, 24, 0)
  _ = pane.push(program.terminal_output().bytes)
  pane.frame(0).text()
}

// Types the keys, and waits for the screen to show the text.
fn press(program: HostProcess, keys: Str, expected: Str) {
  program.type_text(keys)
  expect becomes_true(5s, () => screen(program).contains(expected))
}

fn start(arguments: Str, expected: Str) -> HostProcess {
  program = start_command(arguments, has_terminal: true)
  press(program, "", expected)
  program
}

test "a word list opens, and q or Ctrl-C ends the program" with scenarios {
  (key, code) = each(("q", 0), ("\x03", 130))
  scenarios.run(main, autostart: false, () => {
    write_file("words.csv", words)
    program = start("words.csv", "fish")
    program.type_text(key)
    expect program.wait_for_exit(1s) == code
  })
}

test "it says what's wrong with a file, or that there's no terminal" with scenarios {
  scenarios.run(main, autostart: false, () => {
    write_file("words.csv", words)
    write_file("bad.csv", "m,A,B\nx,a,b,c\n")
    expect run_command("bad.csv").stderr == "sisters: line 2: there are more words than languages\n"
    write_file("two.csv", "meaning,A,B\nfish,ika,te ika\n")
    refusal = run_command("two.csv")
    expect refusal.exit_code == 1 and refusal.stderr.starts_with("sisters: line 2: 'te ika' ")
    expect run_command("absent.csv").exit_code == 1
    expect run_command("words.csv").stderr.contains("can't use the terminal")
  })
}

test "an invented family opens by its number, and comes with answers" with scenarios {
  scenarios.run(main, autostart: false, () => {
    program = start("--invent 7", "Belmi")
    press(program, "S", "You have 0 of the 48 ancestral words right")
    expect run_command("words.csv --invent 7").exit_code == 2
  })
}

fn quit_after(program: HostProcess, keys: Str) {
  program.type_text(keys)
  expect program.wait_for_exit(10s) == 0
}

fn has_text(path: Str, expected: Str) -> Bool {
  read_file(path) is some(text) and text.contains(expected)
}

test "work is saved beside the list, and can be carried on" with scenarios {
  scenarios.run(main, autostart: false, () => {
    write_file("words.csv", words)
    quit_after(start("words.csv", "fish"), "q")
    expect read_file("words.work.tsv") is none

    quit_after(start("words.csv", "fish"), "*1]j q")
    quit_after(start("words.work.tsv", "*ancestor    p"), "]*2q")
    expect has_text(
      "words.work.tsv",
      "fire\th a p i\t- a f i\n# Ancestral sounds\n*p\tp\tf\n*-\th\t-\n",
    )
    expect read_file("words.csv") == words and read_file("words-2.work.tsv") is none
  })
}

test "a suffix and the gap before it are there when the work is carried on" with scenarios {
  scenarios.run(main, autostart: false, () => {
    write_file("words.csv", "meaning,A,B\none,pat,fat\ntwo,pit,fit\nthree,patelo,fatu\n")
    quit_after(start("words.csv", "three"), "]]lll( q")
    program = start("words.work.tsv", "three")
    press(program, "]]", "p  a  t  - (e  l  o) suffix")
    press(program, "4", "A: pat(elo) ‘three’ suffix")
  })
}

test "a fresh start on the same list leaves the earlier work alone" with scenarios {
  scenarios.run(main, autostart: false, () => {
    write_file("words.csv", words)
    quit_after(start("words.csv", "fish"), "*1q")
    quit_after(start("words.csv", "Open words.work.tsv"), "*2q")
    expect has_text("words.work.tsv", "*p\tp\tf") and has_text("words-2.work.tsv", "*f\tp\tf")
  })
}

test "a word list isn't overwritten, even if it's named like saved work" with scenarios {
  scenarios.run(main, autostart: false, () => {
    write_file("words.work.tsv", words)
    quit_after(start("words.work.tsv", "fish"), "*1q")
    expect read_file("words.work.tsv") == words and has_text("words-2.work.tsv", "*p\tp\tf")
  })
}

test "a file that someone changes between two saves is left as they made it" with scenarios {
  scenarios.run(main, autostart: false, () => {
    write_file("words.csv", words)
    program = start("words.csv", "fish")
    press(program, "*1", "words.work.tsv")
    edited = (read_file("words.work.tsv") else panic("it wasn't saved")).replace("fire", "fume")
    write_file("words.work.tsv", edited)
    quit_after(program, "*2q")
    expect read_file("words.work.tsv") == edited and has_text("words-2.work.tsv", "*f\tp\tf")
  })
}

test "saved work that's read-only is left alone" with scenarios {
  scenarios.run(main, autostart: false, () => {
    write_file("words.csv", words)
    quit_after(start("words.csv", "fish"), "*1q")
    file_details.chmod("words.work.tsv", 0o444)
    quit_after(start("words.work.tsv", "fish"), "*2q")
    expect has_text("words.work.tsv", "*p\tp\tf") and has_text("words-2.work.tsv", "*f\tp\tf")
  })
}

test "work is still saved after the folder that it was opened from has been moved" with scenarios {
  scenarios.run(main, autostart: false, () => {
    write_file("words.csv", words)
    quit_after(start("words.csv", "fish"), "*1q")
    io.make_folders("stick")
    io.rename("words.work.tsv", "stick/words.work.tsv")
    program = start("stick/words.work.tsv", "fish")
    io.rename("stick", "moved")
    quit_after(program, "*2q")
    expect has_text("moved/words.work.tsv", "*p\tp\tf") and has_text("words.work.tsv", "*f\tp\tf")
  })
}

test "undoing a change that has been saved is saved too" with scenarios {
  scenarios.run(main, autostart: false, () => {
    write_file("words.csv", words)
    program = start("words.csv", "fish")
    press(program, "*1", "words.work.tsv")
    quit_after(program, "uq")
    expect has_text("words.work.tsv", "fish") and not has_text("words.work.tsv", "*p")
    expect read_file("words-2.work.tsv") is none
  })
}

test "two runs on one file both keep their work" with scenarios {
  scenarios.run(main, autostart: false, () => {
    write_file("words.csv", words)
    quit_after(start("words.csv", "fish"), "]j q")
    programs = [start("words.work.tsv", "fish"), start("words.work.tsv", "fish")]
    for index, program in programs { program.type_text("*{index + 1}q") }
    for program in programs { expect program.wait_for_exit(10s) == 0 }
    for proposal in ["*p\tp\tf", "*f\tp\tf"] {
      expect has_text("words.work.tsv", proposal) != has_text("words-2.work.tsv", proposal)
    }
  })
}

test "work survives a signal, and a kill once it has been saved" with scenarios {
  is_killed = each(false, true)
  scenarios.run(main, autostart: false, () => {
    write_file("words.csv", words)
    program = start("words.csv", "fish")
    press(program, "*1", if is_killed { "words.work.tsv" } else { "*ancestor    p" })
    program.signal(if is_killed { :kill } else { :term })
    _ = program.wait_for_exit(10s)
    expect has_text("words.work.tsv", "*p\tp\tf")
  })
}

test "work that can't be saved is printed at the end" with scenarios {
  scenarios.run(main, autostart: false, () => {
    write_file("words.csv", words)
    program = start("words.csv", "fish")
    main_host().edit_disk(disk => { disk.free_bytes = 0 })
    press(program, "*1", "NOT SAVED")
    program.type_text("q")
    expect program.wait_for_exit(10s) == 1 and program.terminal_output().contains("*p\tp\tf")
  })
}

test "a failed save doesn't hide that other rows lost an ancestor" with scenarios {
  scenarios.run(main, autostart: false, () => {
    write_file("words.csv", "meaning,A,B,C\none,pa,fa,\ntwo,pi,fi,\nthree,pu,fu,hu\n")
    program = start("words.csv", "three")
    main_host().edit_disk(disk => { disk.free_bytes = 0 })
    press(program, "*1]]jj ", "Your work isn't saved")
    _ = tasks.sleep(3s)
    expect screen(program).contains("2 other rows lost an ancestor")
    expect screen(program).count("Your work isn't saved") == 1
  })
}

test "a failure during a save leaves the old work or the new, and the list as it was"
    with scenarios {
  scenarios.run(main, autostart: false, () => {
    write_file("words.csv", words)
    quit_after(start("words.csv", "fish"), "]j q")
    before = read_file("words.work.tsv") else panic("it wasn't saved")
    program = start("words.work.tsv", "fish")
    simulate(() => {
      program.type_text("*1q")
      _ = program.wait_for_exit(10s)
    })

    after = read_file("words.work.tsv")
    expect after == before or after == before + "# Ancestral sounds\n*p\tp\tf\n"
    expect read_file("words.csv") == words
  })
}

test "with no arguments, a menu offers an invented family and the lists in the folder"
    with scenarios {
  scenarios.run(main, autostart: false, () => {
    write_file("bad.csv", "m,A,B\nx,a,b,c\n")
    write_file("words.csv", words)
    press(start("", "Invent a family"), "\r", "times seen")
    quit_after(start("", "Open words.csv"), "q")

    program = start("", "Open bad.csv")
    press(program, "\x1b[B\r", "line 2: there are more words than languages")
    press(program, "\x1b[B\r", "times seen")
    quit_after(program, "*1q")
    expect has_text("words.work.tsv", "*p\tp\tf")
  })
}
