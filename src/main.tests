// These tests run the real main on a simulated machine.
import file_details
import tasks
import extra/tui
import server/scenarios {
  HostProcess, becomes_true, main_host, read_file, read_file_bytes, run_command, start_command,
  write_file,
}
import ./helpers { changed_study, stops }
import ./screen_reader { Student }

const words = "meaning,Old,New\nfish,pisk,fisk\nfire,hapi,afi\n"

// Each of these runs a scene on a new machine, whose current folder has just the list that it
// names.
fn with_no_list(scene: fn()) { scenarios.run(main, autostart: false, scene) }

fn with_words(scene: fn()) { with_list("words.csv", words, scene) }

fn with_stops(scene: fn()) { with_list("stops.csv", stops, scene) }

fn with_list(name: Str, contents: Str, scene: fn()) {
  with_no_list(() => {
    write_file(name, contents)
    scene()
  })
}

fn screen(program: HostProcess) -> Text {
  var pane = tui.Pane.new(80, 24, 0)
  _ = pane.push(program.terminal_output().bytes)
  pane.frame(0).text()
}

// Types the keys, and waits for the screen to show the text.
fn press(program: HostProcess, keys: Str, expected: Str) {
  program.type_text(keys)
  expect becomes_true(5s, () => screen(program).contains(expected))
}

fn start(arguments: Str, expected: Str) -> HostProcess {
  program = start_command(arguments, has_terminal: true)
  press(program, "", expected)
  program
}

test "a word list opens, and q or Ctrl-C ends the program" with scenarios {
  (key, code) = each(("q", 0), ("\x03", 130))
  with_words(() => {
    program = start("words.csv", "fish")
    program.type_text(key)
    expect program.wait_for_exit(1s) == code
  })
}

test "it says what's wrong with a file, or that there's no terminal" with scenarios {
  with_words(() => {
    write_file("bad.csv", "m,A,B\nx,a,b,c\n")
    expect run_command("bad.csv").stderr == "sisters: line 2: there are more words than languages\n"
    write_file("two.csv", "meaning,A,B\nfish,ika,te ika\n")
    refusal = run_command("two.csv")
    expect refusal.exit_code == 1 and refusal.stderr.starts_with("sisters: line 2: 'te ika' ")
    expect run_command("absent.csv").exit_code == 1
    expect run_command("words.csv").stderr.contains("can't use the terminal")
  })
}

test "an invented family opens by its number, and comes with answers" with scenarios {
  with_no_list(() => {
    program = start("--invent 7", "Belmi")
    press(program, "S", "You have 0 of the 48 ancestral words right")
    expect run_command("words.csv --invent 7").exit_code == 2
  })
}

fn quit_after(program: HostProcess, keys: Str) {
  program.type_text(keys)
  expect program.wait_for_exit(10s) == 0
}

fn has_text(path: Str, expected: Str) -> Bool {
  read_file(path) is some(text) and text.contains(expected)
}

test "work is saved beside the list, and can be carried on" with scenarios {
  with_words(() => {
    quit_after(start("words.csv", "fish"), "q")
    expect read_file("words.work.tsv") is none

    quit_after(start("words.csv", "fish"), "*1]j q")
    quit_after(start("words.work.tsv", "*ancestor    p"), "]*2q")
    expect has_text(
      "words.work.tsv",
      "fire\th a p i\t- a f i\n# Ancestral sounds\n*p\tp\tf\n*-\th\t-\n",
    )
    expect read_file("words.csv") == words and read_file("words-2.work.tsv") is none
  })
}

test "a suffix and the gap before it are there when the work is carried on" with scenarios {
  with_no_list(() => {
    write_file("words.csv", "meaning,A,B\none,pat,fat\ntwo,pit,fit\nthree,patelo,fatu\n")
    quit_after(start("words.csv", "three"), "]]lll( q")
    program = start("words.work.tsv", "three")
    press(program, "]]", "p  a  t  - (e  l  o) suffix")
    press(program, "4", "A: pat(elo) ‘three’ suffix")
  })
}

test "a fresh start on the same list leaves the earlier work alone" with scenarios {
  with_words(() => {
    quit_after(start("words.csv", "fish"), "*1q")
    quit_after(start("words.csv", "Open words.work.tsv"), "*2q")
    expect has_text("words.work.tsv", "*p\tp\tf") and has_text("words-2.work.tsv", "*f\tp\tf")
  })
}

test "a word list isn't overwritten, even if it's named like saved work" with scenarios {
  with_no_list(() => {
    write_file("words.work.tsv", words)
    quit_after(start("words.work.tsv", "fish"), "*1q")
    expect read_file("words.work.tsv") == words and has_text("words-2.work.tsv", "*p\tp\tf")
  })
}

test "a file that someone changes between two saves is left as they made it" with scenarios {
  with_words(() => {
    program = start("words.csv", "fish")
    press(program, "*1", "words.work.tsv")
    edited = (read_file("words.work.tsv") else panic("it wasn't saved")).replace("fire", "fume")
    write_file("words.work.tsv", edited)
    quit_after(program, "*2q")
    expect read_file("words.work.tsv") == edited and has_text("words-2.work.tsv", "*f\tp\tf")
  })
}

test "saved work that's read-only is left alone" with scenarios {
  with_words(() => {
    quit_after(start("words.csv", "fish"), "*1q")
    file_details.chmod("words.work.tsv", 0o444)
    quit_after(start("words.work.tsv", "fish"), "*2q")
    expect has_text("words.work.tsv", "*p\tp\tf") and has_text("words-2.work.tsv", "*f\tp\tf")
  })
}

test "work is still saved after the folder that it was opened from has been moved" with scenarios {
  with_words(() => {
    quit_after(start("words.csv", "fish"), "*1q")
    io.make_folders("stick")
    io.rename("words.work.tsv", "stick/words.work.tsv")
    program = start("stick/words.work.tsv", "fish")
    io.rename("stick", "moved")
    quit_after(program, "*2q")
    expect has_text("moved/words.work.tsv", "*p\tp\tf") and has_text("words.work.tsv", "*f\tp\tf")
  })
}

test "undoing a change that has been saved is saved too" with scenarios {
  with_words(() => {
    program = start("words.csv", "fish")
    press(program, "*1", "words.work.tsv")
    quit_after(program, "uq")
    expect has_text("words.work.tsv", "fish") and not has_text("words.work.tsv", "*p")
    expect read_file("words-2.work.tsv") is none
  })
}

test "two runs on one file both keep their work" with scenarios {
  with_words(() => {
    quit_after(start("words.csv", "fish"), "]j q")
    programs = [start("words.work.tsv", "fish"), start("words.work.tsv", "fish")]
    for index, program in programs { program.type_text("*{index + 1}q") }
    for program in programs { expect program.wait_for_exit(10s) == 0 }
    for proposal in ["*p\tp\tf", "*f\tp\tf"] {
      expect has_text("words.work.tsv", proposal) != has_text("words-2.work.tsv", proposal)
    }
  })
}

test "work survives a signal, and a kill once it has been saved" with scenarios {
  is_killed = each(false, true)
  with_words(() => {
    program = start("words.csv", "fish")
    press(program, "*1", if is_killed { "words.work.tsv" } else { "*ancestor    p" })
    program.signal(if is_killed { :kill } else { :term })
    _ = program.wait_for_exit(10s)
    expect has_text("words.work.tsv", "*p\tp\tf")
  })
}

test "work that can't be saved is printed at the end" with scenarios {
  with_words(() => {
    program = start("words.csv", "fish")
    main_host().edit_disk(disk => { disk.free_bytes = 0 })
    press(program, "*1", "NOT SAVED")
    program.type_text("q")
    expect program.wait_for_exit(10s) == 1 and program.terminal_output().contains("*p\tp\tf")
  })
}

test "a failed save doesn't hide that other rows lost an ancestor" with scenarios {
  with_no_list(() => {
    write_file("words.csv", "meaning,A,B,C\none,pa,fa,\ntwo,pi,fi,\nthree,pu,fu,hu\n")
    program = start("words.csv", "three")
    main_host().edit_disk(disk => { disk.free_bytes = 0 })
    press(program, "*1]]jj ", "Your work isn't saved")
    _ = tasks.sleep(3s)
    expect screen(program).contains("2 other rows lost an ancestor")
    expect screen(program).count("Your work isn't saved") == 1
  })
}

test "a failure during a save leaves the old work or the new, and the list as it was"
    with scenarios {
  with_words(() => {
    quit_after(start("words.csv", "fish"), "]j q")
    before = read_file("words.work.tsv") else panic("it wasn't saved")
    program = start("words.work.tsv", "fish")
    simulate(() => {
      program.type_text("*1q")
      _ = program.wait_for_exit(10s)
    })

    after = read_file("words.work.tsv")
    expect after == before or after == before + "# Ancestral sounds\n*p\tp\tf\n"
    expect read_file("words.csv") == words
  })
}

test "with no arguments, a menu offers an invented family and the lists in the folder"
    with scenarios {
  with_words(() => {
    write_file("bad.csv", "m,A,B\nx,a,b,c\n")
    press(start("", "Invent a family"), "\r", "times seen")
    quit_after(start("", "Open words.csv"), "q")

    program = start("", "Open bad.csv")
    press(program, "\x1b[B\r", "line 2: there are more words than languages")
    press(program, "\x1b[B\r", "times seen")
    quit_after(program, "*1q")
    expect has_text("words.work.tsv", "*p\tp\tf")
  })
}

fn sheet_lines(name: Str) -> List<Text> {
  written = read_file(name) else panic("it wasn't written")
  expect sheet.is_unedited(written)
  sheet.squeezed(written)
}

test "w writes the sheet, and only w replaces it" with scenarios {
  with_stops(() => {
    // The simulated machine comes with the folder data.
    expect io.list_names(".") == ["data", "stops.csv"]
    program = start("stops.csv", "four")
    press(program, "*1]]]*1w", "Wrote stops.txt.")
    first = sheet_lines("stops.txt")
    expect first == [
      "*p is unexplained: 2 patterns, 4 examples",
      "✓ A: *p > p",
      "✗ B: *p > f or p, and no condition was found to separate them",
      "Exceptions to f:",
      "pa ‘four’ #_a has p, not f",
      "0 of 4 rows reconstructed, with 1 exception",
      "Meaning Ancestor A B",
      "one *p? pa fa",
      "~ two *p? pi fi",
      "~ three *p? pu fu",
      "✗ four *p? pa pa",
      "*p in B: pa ‘four’ #_a has p, not f",
    ]

    press(program, "jb", "loan")
    expect becomes_true(5s, () => has_text("stops.work.tsv", "[loan]"))
    expect sheet_lines("stops.txt") == first

    press(program, "4w", "Wrote stops.txt.")
    second = sheet_lines("stops.txt")
    expect second[0] == "*p is regular: 1 pattern, 4 examples"
    expect second.has("✓ B: *p > f") and second.has("Set aside:")
    expect second.has("0 of 4 rows reconstructed, with 0 exceptions, and 1 set aside")
    expect second.count(line => line == "B: (pa) ‘four’ loan") == 2
    expect not has_text("stops.txt", "has p, not f")

    quit_after(program, "uq")
    expect sheet_lines("stops.txt") == second
    expect io.list_names(".") == ["data", "stops.csv", "stops.txt", "stops.work.tsv"]
  })
}

test "w works on each screen, and is no change to the work" with scenarios {
  key = each("", "2", "3", "4", "2\t")
  with_stops(() => {
    program = start("stops.csv", "four")
    press(program, "{key}w", "Wrote stops.txt.")
    lines = sheet_lines("stops.txt")
    expect lines[0] == "0 of 4 rows reconstructed, with 0 exceptions"
    expect lines.size == 6 and lines.count(line => line.contains(" *?? ")) == 4
    press(program, "u", "There's nothing to undo.")
    quit_after(program, "q")
    expect io.list_names(".") == ["data", "stops.csv", "stops.txt"]
  })
}

test "the sheet has the keys before w and none after, and redo outlasts it" with scenarios {
  with_stops(() => {
    quit_after(start("stops.csv", "four"), "*1*2uwrq")
    expect sheet_lines("stops.txt")[0] == "*p is regular: 1 pattern, 3 examples"
    expect has_text("stops.work.tsv", "*f\tp\tf")
  })
}

test "an invented family's sheet has no solution" with scenarios {
  with_no_list(() => {
    program = start("--invent 3", "water")
    press(program, "S", "borrowed")
    program.type_text("\x1b")
    expect becomes_true(5s, () => not screen(program).contains("borrowed"))
    press(program, "w", "Wrote family-3.txt.")
    expect sheet_lines("family-3.txt").size == 2 + 48
    expect not has_text("family-3.txt", "borrowed") and not has_text("family-3.txt", ">")
  })
}

test "w can still be typed as an ancestor, and saved work gives its list's sheet" with scenarios {
  with_stops(() => {
    quit_after(start("stops.csv", "four"), "*w\r?w?q")
    expect has_text("stops.work.tsv", "*w\tp\tf") and read_file("stops.txt") is none
    press(start("stops.work.tsv", "four"), "w", "Wrote stops.txt.")
    expect sheet_lines("stops.txt")[0] == "*w is regular: 1 pattern, 3 examples"
  })
}

test "the help has w, and still fits on the screen" with scenarios {
  with_no_list(() => {
    program = start("--invent 3", "water")
    press(program, "?", "w           Write the reports and the rows to a sheet")
    expect screen(program).contains("Line up") and screen(program).contains("a word is missing.")
  })
}

test "a word list that has the sheet's name is left alone, and so are notes" with scenarios {
  (opened, contents, message) = each(
    ("stops.txt", stops, "Can't write stops.txt: it's the file that you opened."),
    ("stops.csv", stops, "Can't write stops.txt: a file of that name isn't a sheet."),
    ("stops.csv", "Ask about four.\n", "Can't write stops.txt: a file of that name isn't a sheet."),
  )

  with_stops(() => {
    write_file("stops.txt", contents)
    program = start(opened, "four")
    press(program, "*1w", message)
    expect read_file("stops.txt") == contents
    io.rename("stops.txt", "mine.txt")
    press(program, "w", "Wrote stops.txt.")
    expect sheet_lines("stops.txt")[0] == "*p is regular: 1 pattern, 3 examples"
  })
}

test "a sheet that was opened as a word list is left alone too" with scenarios {
  with_stops(() => {
    quit_after(start("stops.csv", "four"), "bwq")
    before = read_file("stops.txt")
    press(start("stops.txt", "four"), "w", "it's the file that you opened")
    expect read_file("stops.txt") == before
  })
}

test "a later run replaces the sheet, in the current folder wherever the list is" with scenarios {
  with_no_list(() => {
    io.make_folders("stick")
    write_file("stick/stops.csv", stops)
    quit_after(start("stick/stops.csv", "four"), each("wq", "*1wq"))
    quit_after(start("stick/stops.csv", "four"), "*2wq")
    expect sheet_lines("stops.txt")[0] == "*f is regular: 1 pattern, 3 examples"
    expect io.list_names("stick") == ["stops.csv"]
  })
}

test "if the sheet can't be written, the message says why and work goes on" with scenarios {
  (is_full, reason) = each((true, "the disk is full"), (false, "access is denied"))
  with_stops(() => {
    program = start("stops.csv", "four")
    press(program, "w", "Wrote stops.txt.")
    before = read_file("stops.txt")
    if is_full {
      main_host().edit_disk(disk => { disk.free_bytes = 0 })
    } else {
      file_details.chmod("stops.txt", 0o444)
    }

    press(program, "*1w", "Can't write ")
    expect screen(program).contains(reason) and read_file("stops.txt") == before

    main_host().edit_disk(disk => { disk.free_bytes = 1_000_000 })
    file_details.chmod("stops.txt", 0o644)
    press(program, "*2w", "Wrote stops.txt.")
    expect sheet_lines("stops.txt")[0] == "*f is regular: 1 pattern, 3 examples"
  })
}

test "a failure while it's written leaves the old sheet or the new" with scenarios {
  with_stops(() => {
    quit_after(start("stops.csv", "four"), "*1wq")
    fresh = read_file("stops.txt")
    quit_after(start("stops.csv", "four"), "wq")
    stale = read_file("stops.txt")
    program = start("stops.work.tsv", "four")
    simulate(() => {
      program.type_text("wq")
      _ = program.wait_for_exit(10s)
    })

    after = read_file("stops.txt")
    expect stale != fresh and (after == fresh or after == stale)
    expect after == fresh or not program.terminal_output().contains("Wrote")
  })
}

test "two runs that write the sheet at once leave one whole sheet" with scenarios {
  with_stops(() => {
    programs = [start("stops.csv", "four"), start("stops.csv", "four")]
    for index, program in programs { program.type_text("*{index + 1}w") }
    for program in programs { press(program, "", "Wrote stops.txt.") }
    lines = sheet_lines("stops.txt")
    ancestor = lines[0].cut(' ').0
    expect ancestor is "*p" | "*f" and lines.size == 9
    expect lines.count(line => line.contains(" {ancestor}? ")) == 3
  })
}

// Quits, and returns the name of the file that the work is said to be in.
fn quit_for_name(program: HostProcess) -> Text? {
  quit_after(program, "q")
  named_file(program)
}

fn named_file(program: HostProcess) -> Text? {
  output = program.terminal_output()
  (try output.cut_text("Your work is in ").1).cut_text(". Open ").0.trim_prefix("./")
}

fn press_and_wait(program: HostProcess, keys: Str) {
  program.type_text(keys)
  _ = tasks.sleep(2s)
}

test "saved work that has been deleted is written again at the end, even with no change"
    with scenarios {
  with_stops(() => {
    program = start("stops.csv", "four")
    press_and_wait(program, "*1")
    press_and_wait(program, "]]]*1jb")
    io.remove("stops.work.tsv")
    expect quit_for_name(program) == "stops.work.tsv"
    expect has_text("stops.work.tsv", "*p\tp\tf")
    expect has_text("stops.work.tsv", "four\tp a\tp a [loan]")

    saved = read_file("stops.work.tsv")
    reopened = start("stops.work.tsv", "four")
    io.remove("stops.work.tsv")
    expect quit_for_name(reopened) == "stops.work.tsv" and read_file("stops.work.tsv") == saved
  })
}

test "an older copy that's put back is left alone, and the work takes the next name"
    with scenarios {
  with_stops(() => {
    program = start("stops.csv", "four")
    press_and_wait(program, "*1")
    older = read_file("stops.work.tsv") else panic("it wasn't saved")
    press_and_wait(program, "]]]*1jb")
    write_file("stops.work.tsv", older)
    expect quit_for_name(program) == "stops-2.work.tsv"
    expect read_file("stops.work.tsv") == older and has_text("stops-2.work.tsv", "p a [loan]")
    press(start("stops-2.work.tsv", "four"), "w", "Wrote stops.txt.")
  })
}

table Edit | keys: Str {
  propose  | "*1"
  other    | "*f\r"
  loan     | "b"
  next_row | "]"
  undo     | "u"
}

type Mishap = nothing | deleted | older_copy | cut_short | commented
type Exit = quit | ctrl_c | terminated | hung_up

// One run of the program. The mishap befalls the saved work once the earlier edits have been saved.
data Sitting { earlier: List<Edit>, mishap: Mishap, later: List<Edit>, exit: Exit }

// The student has the same keys, and no files.
fn make_edits(program: HostProcess, edit student: Student, edits: [Edit], pause: Duration) {
  for each in edits.first_items(3) {
    program.type_text(each.keys)
    _ = student.press(each.keys)
  }

  _ = tasks.sleep(pause)
}

// Returns what someone else has left in the file, if that's not what it held.
fn befall(name: Text, mishap: Mishap, older: Text?) -> Text? {
  saved = try read_file(name)
  left: Text = match mishap {
    :nothing => return none
    :deleted => {
      io.remove("./{name}")
      return none
    }
    :older_copy => try older
    :cut_short => saved.cut_text("three").0
    :commented => saved.replace("\nmeaning", "\n# Ask about four.\nmeaning")
  }

  write_file(name, left)
  if left == saved { none } else { left }
}

fn end_run(program: HostProcess, exit: Exit) {
  match exit {
    :quit => program.type_text("q")
    :ctrl_c => program.type_text("\x03")
    :terminated => program.signal(:term)
    :hung_up => program.signal(:hup)
  }

  expect program.wait_for_exit(10s) is not none
}

fn has_work(name: Str, student: Student) -> Bool {
  saved = word_list.read(read_file(name) else return false) catch _ { return false }
  saved.rows == student.state.study.rows and saved.proposals == student.state.study.proposals
}

fn folder_state() -> List<(Text, io.Stat?)> {
  io.list_names(".").map(name => (name, io.stat("./{name}")))
}

test "however a run ends and whatever befalls its file, the one that's named has the work" (
  sittings: List<Sitting>,
) with scenarios {
  set_time_limit(120s)
  with_stops(() => {
    var opened = "stops.csv", work = word_list.read(stops)
    for sitting in sittings.first_items(3) {
      own: Text = if opened == "stops.csv" { "stops.work.tsv" } else { opened }
      older = read_file(own)
      program = start(opened, "four")
      var student = Student.new(work, (80, 24))
      make_edits(program, edit student, sitting.earlier, 2s)
      foreign = befall(own, sitting.mishap, older)
      make_edits(program, edit student, sitting.later, 100ms)
      (was_saved, before) = (has_work(own, student), folder_state())
      end_run(program, sitting.exit)

      named = named_file(program) else {
        expect opened == "stops.csv" and student.state.revision == 0
        expect folder_state() == before
        continue
      }

      expect has_work(named, student)
      expect if foreign is none { named == own } else { read_file(own) == foreign }
      if was_saved { expect named == own and folder_state() == before }
      (opened, work) = (named, student.state.study.value)
    }
  })
}

test "saved work that's only looked at isn't written, even if it's read-only or laid out by hand"
    with scenarios {
  with_stops(() => {
    quit_after(start("stops.csv", "four"), "*1q")
    _ = befall("stops.work.tsv", :commented, none)
    file_details.chmod("stops.work.tsv", each(0o644, 0o444))
    before = folder_state()
    program = start("stops.work.tsv", "four")
    program.type_text(each("", "bu"))
    expect quit_for_name(program) == "stops.work.tsv" and folder_state() == before
  })
}

test "if deleted work can't be written again, it's printed and no file is named" with scenarios {
  with_stops(() => {
    program = start("stops.csv", "four")
    press(program, "*1", "stops.work.tsv")
    io.remove("stops.work.tsv")
    main_host().edit_disk(disk => { disk.free_bytes = 0 })
    program.type_text("q")
    expect program.wait_for_exit(10s) == 1 and program.terminal_output().contains("*p\tp\tf")
    expect named_file(program) is none
  })
}

const edited_message = "Can't write stops.txt: it has been edited"

test "a sheet that has been edited is left alone until it's renamed" with scenarios {
  is_added_to = each(true, false)
  with_stops(() => {
    program = start("stops.csv", "four")
    press(program, "*1w", "Wrote stops.txt.")
    written = read_file("stops.txt") else panic("it wasn't written")
    mine = if is_added_to {
      written + "My answer to question 2\n"
    } else {
      written.replace("fu", "fo")
    }

    write_file("stops.txt", mine)
    press_and_wait(program, "]]]*1w")
    expect read_file("stops.txt") == mine
    expect screen(program).contains(edited_message) and screen(program).contains("Rename")
    quit_after(program, "q")

    later = start("stops.work.tsv", "four")
    press(later, "w", edited_message)
    expect read_file("stops.txt") == mine
    io.rename("stops.txt", "mine.txt")
    press(later, "w", "Wrote stops.txt.")
    expect sheet_lines("stops.txt")[0] == "*p is unexplained: 2 patterns, 4 examples"
    quit_after(later, "q")

    first = read_file("stops.txt")
    press(start("stops.work.tsv", "four"), "w", "Wrote stops.txt.")
    expect read_file("stops.txt") == first and read_file("mine.txt") == mine
  })
}

// What an editor may do to a sheet, at some byte or line of it.
type Damage =
  | nothing
  | insert(u8)
  | overwrite(u8)
  | delete
  | cut
  | drop_line
  | swap_lines
  | crlf
  | mark
  | double

fn damaged(written: Text, damage: Damage, position: u16) -> List<u8> {
  var bytes = copy written.bytes, lines = written.lines()
  (at, line) = (position % bytes.size, position % lines.size)
  match damage {
    :nothing => {}
    :insert(byte) => bytes.insert(bytes.size - position % (bytes.size + 1), byte)
    :overwrite(byte) => bytes[at] = byte
    :delete => _ = bytes.remove(bytes.size - 1 - at)
    :cut => bytes.truncate(at)
    :drop_line => {
      _ = lines.remove(lines.size - 1 - line)
      return concat([lines.join("\n"), "\n"])
    }
    :swap_lines => {
      lines.swap(line, (line + 1) % lines.size)
      return concat([lines.join("\n"), "\n"])
    }
    :crlf => return written.replace("\n", "\r\n").into_bytes()
    :mark => return concat(["\u{feff}", written])
    :double => return concat([written, written])
  }

  bytes
}

test "w replaces the sheet of any run or list just if it's exactly as it was written" (
  seed: u32,
  damages: List<(Damage, u16)>,
) with scenarios {
  set_time_limit(120s)
  with_stops(() => {
    // Without its first line, saved work is a word list.
    io.make_folders("other")
    write_file("other/stops.tsv", word_list.write(changed_study(seed)).cut('\n').1 else "")
    quit_after(start("other/stops.tsv", "m0"), "wq")
    written = read_file("stops.txt") else panic("it wasn't written")
    program = start("stops.csv", "four")
    press(program, "w", "Wrote stops.txt.")
    fresh = read_file_bytes("stops.txt")
    expect sheet_lines("stops.txt")[0] == "0 of 4 rows reconstructed, with 0 exceptions"

    for (damage, position) in damages.first_items(8) {
      left = damaged(written, damage, position)
      write_file("stops.txt", left)
      press_and_wait(program, "w")
      if left == written.bytes {
        expect read_file_bytes("stops.txt") == fresh
      } else {
        expect read_file_bytes("stops.txt") == left
        expect screen(program).contains("Can't write stops.txt: ")
      }
    }
  })
}

test "a sheet from before there were checksums is left alone" with scenarios {
  with_stops(() => {
    program = start("stops.csv", "four")
    press(program, "w", "Wrote stops.txt.")
    older = "{(read_file("stops.txt") else panic("it wasn't written")).cut_text("Checksum").0}"
    write_file("stops.txt", older)
    press(program, "w", "or is from an older version. Rename")
    expect read_file("stops.txt") == older
  })
}

test "a second attempt at a family writes the family's sheet" with scenarios {
  with_no_list(() => {
    quit_after(start("--invent 3", "water"), "Aq")
    quit_after(start("--invent 3", "water"), "Awq")
    press(start("family-3-2.work.tsv", "water"), "*1w", "Wrote family-3.txt.")
    expect sheet_lines("family-3.txt")[0].starts_with("*i is ")
    expect read_file("family-3-2.txt") is none
  })
}

test "a second attempt at a list doesn't replace another list's sheet" with scenarios {
  with_stops(() => {
    write_file("stops-2.csv", words)
    quit_after(start("stops-2.csv", "fish"), "wq")
    other = read_file("stops-2.txt")
    for _ in 0..2 { quit_after(start("stops.csv", "four"), "*1q") }
    press(start("stops-2.work.tsv", "four"), "w", "Wrote stops.txt.")
    expect read_file("stops-2.txt") == other
  })
}

test "a list's own name may end in a number, and outlasts renaming the work" with scenarios {
  with_no_list(() => {
    write_file("stops-2.csv", stops)
    quit_after(start("stops-2.csv", "four"), "*1q")
    program = start("stops-2.work.tsv", "four")
    press(program, "w", "Wrote stops-2.txt.")
    quit_after(program, "q")
    io.rename("stops-2.work.tsv", "mine.work.tsv")
    press(start("mine.work.tsv", "four"), "w", "Wrote stops-2.txt.")
  })
}

// How saved work comes by another name or folder between two runs.
type Journey = renamed(u8) | moved | displaced

const odd_names = [
  "stops", "stops-2", "family-7", "a.b", "x.work.y", " ñ, 100% \"ə\" ", "two\nlines",
]

test "the sheet is named after what the work began from, wherever the work has been" (
  origin: u8?,
  journeys: List<Journey>,
) with scenarios {
  set_time_limit(120s)
  with_no_list(() => {
    name: Text = if origin is some(choice) {
      odd_names[choice % odd_names.size]
    } else {
      "family-3"
    }

    io.make_folders("stick")

    // A list goes by its own name, even if it was copied from an invented family.
    write_file("stick/{name}.csv", "# Invented family 7\n{stops}")
    first = start(if origin is none { "--invent 3" } else { "'stick/{name}.csv'" }, "times seen")
    quit_after(first, "bq")
    io.rename("./{name}.work.tsv", "first.work.tsv")

    var file = "first.work.tsv"
    for index, journey in journeys.first_items(3) {
      saved = read_file(file) else panic("it was saved")
      file = match journey {
        :renamed(choice) => "{odd_names[choice % odd_names.size]}.work.tsv"
        :moved => "stick/copy{index}.tsv"
        :displaced => "taken{index}.work.tsv"
      }

      write_file(file, saved)
      program = start("'{file}'", "times seen")
      if journey is :displaced {
        write_file(file, "Someone else's file")
        file = "taken{index}-2.work.tsv"
      }

      quit_after(program, "bwq")
      expect io.list_names(".").filter(each => each.ends_with(".txt")) == ["{name}.txt"]
      expect not io.list_names("stick").any(each => each.ends_with(".txt"))
      io.remove("./{name}.txt")
    }
  })
}

test "older saved work opens, and keeps the name that it went by once it's saved again"
    with scenarios {
  (comment, sheet_name) = each(("", "stops-2.txt"), ("# Invented family 3\n", "family-3.txt"))
  with_no_list(() => {
    heading = "# Work saved by sisters, which rewrites this file as you go on.\n"
    older = "{heading}{comment}meaning\tA\tB\none\tp a\tf a\n"
    write_file("stops-2.work.tsv", older)
    quit_after(start("stops-2.work.tsv", "one"), "wq")
    expect read_file(sheet_name) is not none and read_file("stops-2.work.tsv") == older

    quit_after(start("stops-2.work.tsv", "one"), "*1q")
    io.rename("stops-2.work.tsv", "mine.work.tsv")
    press(start("mine.work.tsv", "one"), "w", "Wrote {sheet_name}.")
  })
}

test "the solution begins by saying how to read it, and still fits on the screen" with scenarios {
  with_no_list(() => {
    program = start("--invent 7", "Belmi")
    press(program, "]".repeat(12), "s   a   ɲ")
    press(program, "S", "You have 0 of the 48 ancestral words right.")
    lines = screen(program).cut_text("Answers").1?.lines() else panic("the solution is open")
    expect lines[1].contains(
      "│ The changes happen all at once, and each condition is in the ancestor. "
    )
    expect lines[2].contains("│ Belmi ") and lines[3].contains("*h > ∅ at the start of a word")
  })
}
