// sisters [FILE | --invent NUMBER]
//
// A table for aligning related words and testing proposed ancestral sounds.
import cli
import io
import screen_io { ScreenIo }
import terminal
import extra/term_ui as ui
import ./app { App }
import ./invent { FamilyNumber }
import ./look
import ./saved_work
import ./sheet
import ./start_screen
import ./view
import ./work_file { NameTaken, Opened, WorkFile }

// The program only ever writes a file under a name that's free, over its own saved work, or over an
// unedited sheet.
claim never uses files except [files.read, io.save_new, work_file.replace_own, WorkFile.save_sheet]

// Aligns related words, gathers their sound correspondences and tests ancestral sounds.
data Options {
  file: cli.File?,        // a word list as CSV or TSV, or saved work to carry on with
  invent: FamilyNumber?,  // start on the invented family that has this number
} where file is none or invent is none, "give a file or --invent, but not both"

Options is cli.Cli { file as "FILE", invent as "--invent NUMBER" }

// How long the program has to finish after a signal such as SIGTERM.
const time_to_stop = 5s
const save_interval = 1s

// `saved_revision` is the revision of the app's study that the file holds.
data Work { app: App, file: WorkFile, saved_revision: Int = 0 }

fn Work.new(take opened: Opened) -> Work {
  Opened { study, file } = take opened
  var state = App.new(study)
  state.file_status = file.name() else ""

  // This is only a hint, so it doesn't matter if the folder can't be read.
  earlier = file.earlier_work() catch _ { none }
  if earlier is some(name) {
    state.notice = "This is a fresh start. Open {name} to carry on with earlier work."
  }

  Work { app: state, file }
}

fn Work.has_changes(self) -> Bool { @saved_revision != @app.revision }

fn Work.save(edit self) {
  @file.save(@app.study.value)
  @saved_revision = @app.revision
  @app.file_status = @file.name() else panic("it was just saved")
}

// After a failure the student can go on working, and the save is tried again.
fn autosave(edit work: Work) {
  if work.has_changes() and ui.every("save", save_interval) {
    work.save() catch e {
      work.app.file_status = "NOT SAVED"

      // The last key's message stays, since it may be a warning.
      heading = "Your work isn't saved: "
      earlier = work.app.notice.cut_text(heading).0.trim()
      work.app.notice = "{earlier} {heading}{e}".trim()
    }
  }
}

// Returns the message. The work is only read, so there's nothing to save or to undo.
fn Work.write_sheet(self) -> Text {
  name = sheet.file_name(@app)
  @file.save_sheet(name, sheet.text(@app)) catch e {
    return match e {
      NameTaken(taken) => "Can't write {name}: {taken.message}"
      io.Error(error) => "Can't write {error.unquoted()}"
    }
  }

  "Wrote {name}."
}

// If there's no work yet, the student first chooses what to open.
fn run_views(edit work: Work?) -> ui.Ending {
  if work is none {
    var menu = start_screen.Menu.new()
    ending = ui.run(edit menu, (edit draft, edit provider) => with ui.View = edit provider {
      start_screen.show(edit draft)
    })

    work = Work.new(menu.opened else return ending)
  }

  edit current = work else panic("something has been opened")
  ui.run(edit current, (edit draft, edit provider) => with ui.View = edit provider {
    view.show(edit draft.app)
    if look.is_typed("w") { draft.app.notice = draft.write_sheet() }
    autosave(edit draft)
  })
}

fn run_on_screen(edit work: Work?) -> ui.Ending {
  (ending, received) = terminal.full_screen(time_to_stop, screen => with ScreenIo = screen.io() {
    run_views(edit work)
  })

  // This takes effect when main returns.
  if received is some(signal) { Signals.exit_with_signal(signal) }
  ending
}

fn open(options: Options) -> Work? {
  if options.file is some(file) { return Work.new(work_file.open(file.path())) }
  Work.new(work_file.open_invented(try options.invent))
}

table exit_code(ending: ui.Ending) -> u8 {
  :quit        => 0
  :interrupted => 130  // as a shell reports Ctrl-C
}

// However the screen was closed, the work is saved, or else printed so that it isn't lost.
fn finish(edit work: Work) {
  // Anything may have become of the file since the last change, so it's only named after a save.
  claim before io.print_error(_) {
    last WorkFile.save(_, saved) returned _ and saved == (old work).app.study.value
  }

  if not work.has_changes() and work.file.name() is none { return }
  work.save() catch e {
    Console.print(saved_work.write(work.app.study.value))
    fail e
  }

  name = work.file.name() else panic("it was just saved")
  io.print_error("Your work is in {name}. Open that file to carry on.")
}

fn main() -> u8 {
  options = cli.read<Options>("sisters") catch e { return cli.report(e) }
  var work = open(options) catch e { return io.report(1, "sisters: {e}") }
  code = exit_code(run_on_screen(edit work)) catch e {
    io.report(1, "sisters: can't use the terminal: {e}")
  }

  if edit work is some(current) {
    finish(edit current) catch e {
      return io.report(1, "sisters: can't save your work, so it's printed above: {e}")
    }
  }

  code
}
