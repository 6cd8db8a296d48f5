// sisters [FILE | --invent NUMBER]
//
// A table for aligning related words and testing proposed ancestral sounds.
import cli
import io
import screen_io { ScreenIo }
import terminal
import extra/term_ui as ui
import ./app { App }
import ./invent { FamilyNumber }
import ./study { Study }
import ./view
import ./word_list

// Aligns related words, gathers their sound correspondences and tests ancestral sounds.
data Options {
  file: cli.File?,        // a word list, as CSV or TSV
  invent: FamilyNumber?,  // start on the invented family that has this number
} where file is none or invent is none, "give a file or --invent, but not both"

Options is cli.Cli { file as "FILE", invent as "--invent NUMBER" }

// How long the program has to finish after a signal such as SIGTERM.
const time_to_stop = 5s

fn run_on_screen(edit state: App) -> ui.Ending {
  (ending, received) = terminal.full_screen(time_to_stop, screen => with ScreenIo = screen.io() {
    ui.run(edit state, (edit draft, edit provider) => with ui.View = edit provider {
      view.show(edit draft)
    })
  })

  // This takes effect when main returns.
  if received is some(signal) { Signals.exit_with_signal(signal) }
  ending
}

fn open(options: Options) -> Study {
  if options.file is some(file) { return word_list.read(io.read_text(file.path())) }
  invent.family(options.invent else FamilyNumber(1 + Random.below(9999))).puzzle()
}

fn main() -> u8 {
  options = cli.read<Options>("sisters") catch e { return cli.report(e) }
  opened = open(options) catch e { return io.report(1, "sisters: {e}") }

  var state = App.new(opened)
  ending = run_on_screen(edit state) catch e {
    return io.report(1, "sisters: can't use the terminal: {e}")
  }

  match ending {
    :quit => 0
    :interrupted => 130  // as a shell reports Ctrl-C
  }
}
