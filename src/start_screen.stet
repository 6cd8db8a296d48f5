// The screen that's shown when the command line names nothing to open.
import io
import extra/term_ui as ui
import ./invent { FamilyNumber }
import ./look
import ./work_file { Opened }

// The random families have numbers that are short enough to pass around a class.
const largest_number = 9999

pub data Menu { files: List<Text>, selected: Size = 0, problem: Text = "", opened: Opened? = none }

pub fn Menu.new() -> Menu {
  names = io.list_names(".") catch e {
    return Menu { files: [], problem: "Can't list this folder: {e}" }
  }

  Menu { files: names.filter(name => name.lower_ascii().cut_last('.').1 is some("csv" | "tsv")) }
}

// This quits once something has been opened.
pub fn show(edit menu: Menu) {
  ui.panel("Sounds Across Sister Languages", height: :fill, gap: 1, padding: (2, 1), () => {
    ui.text(
      "Line up related words sound by sound, find the matches that recur, and work out the sounds of the language that they all came from."
    )
    menu.selected = ui.list("choices", menu.files.size + 1, menu.selected, index => {
      ui.label(
        if index == 0 { "Invent a family of languages" } else { "Open {menu.files[index - 1]}" }
      )
    })

    if not menu.problem.is_empty() { ui.text(menu.problem, style: look.wrong) }
    ui.text(
      "A word list is a CSV or TSV file in this folder, with the meanings in its first column and a column for each language.",
      style: look.muted,
    )
  })

  look.key_line([("↑↓", "choose"), ("Enter", "open"), ("q", "quit")])
  if look.is_typed("q") { ui.quit() }
  if ui.is_pressed(:enter) {
    menu.opened = open_selected(menu) catch e {
      menu.problem = "Can't open it: {e}"
      return
    }

    ui.quit()
  }
}

fn open_selected(menu: Menu) -> Opened {
  if menu.selected > 0 { return work_file.open("./{menu.files[menu.selected - 1]}") }
  work_file.open_invented(FamilyNumber(1 + Random.below(largest_number)))
}
