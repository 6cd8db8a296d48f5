// A Session runs the view with no terminal.
import extra/tui { Frame }
import ./word_list

const words = "meaning,Old,New,Far\nfire,hapi,afi,api\nfish,pisk,fisk,\n"

type Tester { state: App, session: ui.Session }

fn Tester.new(list: Str, size: (Int, Int) = (80, 24)) -> Tester {
  Tester { state: App.new(word_list.read(list)), session: ui.Session.new(size) }
}

fn Tester.frame(edit self, keys: Str) -> Frame {
  @session.send_keys(keys)
  @session.render((edit provider) => with ui.View = edit provider { show(edit @state) })
}

// Returns the screen after these keys, with one space between words.
fn Tester.press(edit self, keys: Str) -> Text { @frame(keys).text().words().list().join(" ") }

fn screen_after(keys: Str, list: Str = words) -> Text {
  var tester = Tester.new(list)
  tester.press(keys)
}

test "keys shift sounds and gaps" {
  expect screen_after("").contains("New a f i -")
  expect screen_after(each("j ", "j>", "\x1b[B\x1b[1;2C")).contains("New - a f i")
  expect screen_after("j x").contains("New a f i -")
  expect screen_after("j><").contains("New a - f i")
}

test "a missing word has no gaps, and can't be given any" {
  expect screen_after("]").contains("Far (no word)")
  expect screen_after("]jj ").contains("This word is missing")
  expect not screen_after("]jj k").contains("This word is missing")
}

test "undo goes back to the change, and redo makes it again" {
  expect screen_after("j ]u").contains("New a f i -")
  expect screen_after("j ur").contains("New - a f i")
  expect screen_after("j uj r").contains("nothing to redo")
}

test "the grid scrolls to the cursor" {
  var tester = Tester.new("m,A,B,C,D\nlong,a,a,a,abcdefghijklmnopqrstuvwxyz", (50, 7))
  expect ui.highlighted_text(tester.frame("jjj" + "l".repeat(30))) == "long\nz"
}

test "no keys or clicks change a word, on a screen of any size" (
  columns: u8,
  rows: u8,
  choices: List<u8>,
) {
  var tester = Tester.new(words, (Int(columns), Int(rows % 40)))
  _ = tester.frame("")
  for choice in choices.first_items(60) {
    events = tester.session.active_events()
    tester.session.send_event(events[choice % events.size])
    _ = tester.frame("")
  }

  spelled = tester.state.study.rows.flat_map(
    row => row.words.map(entry => entry.map(w => w.text()) else "?")
  )
  expect spelled == ["hapi", "afi", "api", "pisk", "fisk", "?"]
}
