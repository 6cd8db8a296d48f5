// These tests run the real main, and follow what becomes of saved work.
import file_details
import io
import tasks
import server/scenarios { HostProcess, main_host, read_file, write_file }
import ./file_format
import ./helpers { stops }
import ./main {
  has_text, press, press_and_wait, quit_after, screen, start, with_no_list, with_stops, with_words,
  words,
}
import ./screen_reader { Student }

fn named_file(program: HostProcess) -> Text? {
  output = program.terminal_output()
  (try output.cut_text("Your work is in ").1).cut_text(". Open ").0.trim_prefix("./")
}

// Quits, and returns the name of the file that the work is said to be in.
fn quit_for_name(program: HostProcess) -> Text? {
  quit_after(program, "q")
  named_file(program)
}

fn folder_state() -> List<(Text, io.Stat?)> {
  io.list_names(".").map(name => (name, io.stat("./{name}")))
}

test "work is saved beside the list, and can be carried on" with scenarios {
  with_words(() => {
    quit_after(start("words.csv", "fish"), "q")
    expect read_file("words.work.tsv") is none

    quit_after(start("words.csv", "fish"), "*1]j q")
    quit_after(start("words.work.tsv", "*ancestor    p"), "]*2q")
    expect has_text(
      "words.work.tsv",
      "fire\th a p i\t- a f i\n# Ancestral sounds\n*p\tp\tf\n*-\th\t-\n",
    )
    expect read_file("words.csv") == words and read_file("words-2.work.tsv") is none
  })
}

test "a suffix and the gap before it are there when the work is carried on" with scenarios {
  with_no_list(() => {
    write_file("words.csv", "meaning,A,B\none,pat,fat\ntwo,pit,fit\nthree,patelo,fatu\n")
    quit_after(start("words.csv", "three"), "]]lll( q")
    program = start("words.work.tsv", "three")
    press(program, "]]", "p  a  t  - (e  l  o) suffix")
    press(program, "4", "A: pat(elo) ‘three’ suffix")
  })
}

test "undoing a change that has been saved is saved too" with scenarios {
  with_words(() => {
    program = start("words.csv", "fish")
    press(program, "*1", "words.work.tsv")
    quit_after(program, "uq")
    expect has_text("words.work.tsv", "fish") and not has_text("words.work.tsv", "*p")
    expect read_file("words-2.work.tsv") is none
  })
}

test "work survives a signal, and a kill once it has been saved" with scenarios {
  is_killed = each(false, true)
  with_words(() => {
    program = start("words.csv", "fish")
    press(program, "*1", if is_killed { "words.work.tsv" } else { "*ancestor    p" })
    program.signal(if is_killed { :kill } else { :term })
    _ = program.wait_for_exit(10s)
    expect has_text("words.work.tsv", "*p\tp\tf")
  })
}

test "a fresh start on the same list leaves the earlier work alone" with scenarios {
  with_words(() => {
    quit_after(start("words.csv", "fish"), "*1q")
    quit_after(start("words.csv", "Open words.work.tsv"), "*2q")
    expect has_text("words.work.tsv", "*p\tp\tf") and has_text("words-2.work.tsv", "*f\tp\tf")
  })
}

test "a word list isn't overwritten, even if it's named like saved work" with scenarios {
  with_no_list(() => {
    write_file("words.work.tsv", words)
    quit_after(start("words.work.tsv", "fish"), "*1q")
    expect read_file("words.work.tsv") == words and has_text("words-2.work.tsv", "*p\tp\tf")
  })
}

test "a file that someone changes between two saves is left as they made it" with scenarios {
  with_words(() => {
    program = start("words.csv", "fish")
    press(program, "*1", "words.work.tsv")
    edited = (read_file("words.work.tsv") else panic("it wasn't saved")).replace("fire", "fume")
    write_file("words.work.tsv", edited)
    quit_after(program, "*2q")
    expect read_file("words.work.tsv") == edited and has_text("words-2.work.tsv", "*f\tp\tf")
  })
}

test "saved work that's read-only is left alone" with scenarios {
  with_words(() => {
    quit_after(start("words.csv", "fish"), "*1q")
    file_details.chmod("words.work.tsv", 0o444)
    quit_after(start("words.work.tsv", "fish"), "*2q")
    expect has_text("words.work.tsv", "*p\tp\tf") and has_text("words-2.work.tsv", "*f\tp\tf")
  })
}

test "saved work with a byte-order mark is carried on, but under the next name" with scenarios {
  with_stops(() => {
    quit_after(start("stops.csv", "four"), "*1]]]jbq")
    marked = "\u{feff}{read_file("stops.work.tsv") else panic("it wasn't saved")}"
    write_file("stops.work.tsv", marked)
    program = start("stops.work.tsv", "four")
    press(program, "*2w", "Wrote stops.txt.")
    expect quit_for_name(program) == "stops-2.work.tsv" and read_file("stops.work.tsv") == marked
    expect has_text("stops-2.work.tsv", "p a [loan]") and has_text("stops-2.work.tsv", "*f\tp\tf")
  })
}

test "work is still saved after the folder that it was opened from has been moved" with scenarios {
  with_words(() => {
    quit_after(start("words.csv", "fish"), "*1q")
    io.make_folders("stick")
    io.rename("words.work.tsv", "stick/words.work.tsv")
    program = start("stick/words.work.tsv", "fish")
    io.rename("stick", "moved")
    quit_after(program, "*2q")
    expect has_text("moved/words.work.tsv", "*p\tp\tf") and has_text("words.work.tsv", "*f\tp\tf")
  })
}

test "two runs on one file both keep their work" with scenarios {
  with_words(() => {
    quit_after(start("words.csv", "fish"), "]j q")
    programs = [start("words.work.tsv", "fish"), start("words.work.tsv", "fish")]
    for index, program in programs { program.type_text("*{index + 1}q") }
    for program in programs { expect program.wait_for_exit(10s) == 0 }
    for proposal in ["*p\tp\tf", "*f\tp\tf"] {
      expect has_text("words.work.tsv", proposal) != has_text("words-2.work.tsv", proposal)
    }
  })
}

test "a failed save doesn't hide that other rows lost an ancestor" with scenarios {
  with_no_list(() => {
    write_file("words.csv", "meaning,A,B,C\none,pa,fa,\ntwo,pi,fi,\nthree,pu,fu,hu\n")
    program = start("words.csv", "three")
    main_host().edit_disk(disk => { disk.free_bytes = 0 })
    press(program, "*1]]jj ", "Your work isn't saved")
    _ = tasks.sleep(3s)
    expect screen(program).contains("2 other rows lost an ancestor")
    expect screen(program).count("Your work isn't saved") == 1
  })
}

test "a failure during a save leaves the old work or the new, and the list as it was"
    with scenarios {
  with_words(() => {
    quit_after(start("words.csv", "fish"), "]j q")
    before = read_file("words.work.tsv") else panic("it wasn't saved")
    program = start("words.work.tsv", "fish")
    simulate(() => {
      program.type_text("*1q")
      _ = program.wait_for_exit(10s)
    })

    after = read_file("words.work.tsv")
    expect after == before or after == before + "# Ancestral sounds\n*p\tp\tf\n"
    expect read_file("words.csv") == words
  })
}

test "work that can't be saved is printed at the end" with scenarios {
  with_words(() => {
    program = start("words.csv", "fish")
    main_host().edit_disk(disk => { disk.free_bytes = 0 })
    press(program, "*1", "NOT SAVED")
    program.type_text("q")
    expect program.wait_for_exit(10s) == 1 and program.terminal_output().contains("*p\tp\tf")
  })
}

test "if deleted work can't be written again, it's printed and no file is named" with scenarios {
  with_stops(() => {
    program = start("stops.csv", "four")
    press(program, "*1", "stops.work.tsv")
    io.remove("stops.work.tsv")
    main_host().edit_disk(disk => { disk.free_bytes = 0 })
    program.type_text("q")
    expect program.wait_for_exit(10s) == 1 and program.terminal_output().contains("*p\tp\tf")
    expect named_file(program) is none
  })
}

test "saved work that has been deleted is written again at the end, even with no change"
    with scenarios {
  with_stops(() => {
    program = start("stops.csv", "four")
    press_and_wait(program, "*1")
    press_and_wait(program, "]]]*1jb")
    io.remove("stops.work.tsv")
    expect quit_for_name(program) == "stops.work.tsv"
    expect has_text("stops.work.tsv", "*p\tp\tf")
    expect has_text("stops.work.tsv", "four\tp a\tp a [loan]")

    saved = read_file("stops.work.tsv")
    reopened = start("stops.work.tsv", "four")
    io.remove("stops.work.tsv")
    expect quit_for_name(reopened) == "stops.work.tsv" and read_file("stops.work.tsv") == saved
  })
}

test "an older copy that's put back is left alone, and the work takes the next name"
    with scenarios {
  with_stops(() => {
    program = start("stops.csv", "four")
    press_and_wait(program, "*1")
    older = read_file("stops.work.tsv") else panic("it wasn't saved")
    press_and_wait(program, "]]]*1jb")
    write_file("stops.work.tsv", older)
    expect quit_for_name(program) == "stops-2.work.tsv"
    expect read_file("stops.work.tsv") == older and has_text("stops-2.work.tsv", "p a [loan]")
    press(start("stops-2.work.tsv", "four"), "w", "Wrote stops.txt.")
  })
}

test "saved work that's only looked at isn't written, even if it's read-only or laid out by hand"
    with scenarios {
  with_stops(() => {
    quit_after(start("stops.csv", "four"), "*1q")
    _ = befall("stops.work.tsv", :commented, none)
    file_details.chmod("stops.work.tsv", each(0o644, 0o444))
    before = folder_state()
    program = start("stops.work.tsv", "four")
    program.type_text(each("", "bu"))
    expect quit_for_name(program) == "stops.work.tsv" and folder_state() == before
  })
}

table Edit | keys: Str {
  propose  | "*1"
  other    | "*f\r"
  loan     | "b"
  next_row | "]"
  undo     | "u"
}

type Mishap = nothing | deleted | older_copy | cut_short | commented
type Exit = quit | ctrl_c | terminated | hung_up

// One run of the program. The mishap befalls the saved work once the earlier edits have been saved.
data Sitting { earlier: List<Edit>, mishap: Mishap, later: List<Edit>, exit: Exit }

// The student has the same keys, and no files.
fn make_edits(program: HostProcess, edit student: Student, edits: [Edit], pause: Duration) {
  for each in edits.first_items(3) {
    program.type_text(each.keys)
    _ = student.press(each.keys)
  }

  _ = tasks.sleep(pause)
}

// Returns what someone else has left in the file, if that's not what it held.
fn befall(name: Text, mishap: Mishap, older: Text?) -> Text? {
  saved = try read_file(name)
  left: Text = match mishap {
    :nothing => return none
    :deleted => {
      io.remove("./{name}")
      return none
    }
    :older_copy => try older
    :cut_short => saved.cut_text("three").0
    :commented => saved.replace("\nmeaning", "\n# Ask about four.\nmeaning")
  }

  write_file(name, left)
  if left == saved { none } else { left }
}

fn end_run(program: HostProcess, exit: Exit) {
  match exit {
    :quit => program.type_text("q")
    :ctrl_c => program.type_text("\x03")
    :terminated => program.signal(:term)
    :hung_up => program.signal(:hup)
  }

  expect program.wait_for_exit(10s) is not none
}

fn has_work(name: Str, student: Student) -> Bool {
  saved = file_format.read(read_file(name) else return false) catch _ { return false }
  saved.rows == student.state.study.rows and saved.proposals == student.state.study.proposals
}

test "however a run ends and whatever befalls its file, the one that's named has the work" (
  sittings: List<Sitting>,
) with scenarios {
  set_time_limit(120s)
  with_stops(() => {
    var opened = "stops.csv", work = file_format.read(stops)
    for sitting in sittings.first_items(3) {
      own: Text = if opened == "stops.csv" { "stops.work.tsv" } else { opened }
      older = read_file(own)
      program = start(opened, "four")
      var student = Student.new(work, (80, 24))
      make_edits(program, edit student, sitting.earlier, 2s)
      foreign = befall(own, sitting.mishap, older)
      make_edits(program, edit student, sitting.later, 100ms)
      (was_saved, before) = (has_work(own, student), folder_state())
      end_run(program, sitting.exit)

      named = named_file(program) else {
        expect opened == "stops.csv" and student.state.revision == 0
        expect folder_state() == before
        continue
      }

      expect has_work(named, student)
      expect if foreign is none { named == own } else { read_file(own) == foreign }
      if was_saved { expect named == own and folder_state() == before }
      (opened, work) = (named, student.state.study.value)
    }
  })
}
