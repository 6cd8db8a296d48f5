// These tests press drawn keys, which may lead to any screen or dialog.
import ./analysis { analyze }
import ./file_format
import ./helpers { losses, palatals }
import ./saved_work
import ./screen_reader { Student }

test "no keys or clicks change a word, on a screen of any size" (
  columns: u8,
  rows: u8,
  choices: List<u8>,
) {
  var student = Student.open(losses, (Int(columns), Int(rows % 40)))
  _ = student.frame("")
  for choice in choices.first_items(60) {
    events = student.session.active_events()
    student.session.send_event(events[choice % events.size])
    _ = student.frame("")
  }

  spelled = student.state.study.rows.flat_map(
    row => row.words.map(entry => entry.map(w => w.text()) else "?")
  )
  expect spelled == ["hapi", "afi", "api", "pisk", "fisk", "?"]
}

test "after any keys, undoing everything gives back the list as it was" (choices: List<u8>) {
  keys = "1 2 3 4 h j k l [ ] < > - x a A b o ( ) n e u r S *1 *2 *-\r *\r".split(' ').list()
    + ["\r", "\t", "\x1b[B", "\x1b[C", "\x1b[F"]
  list = palatals + "none,,\nalone,aki,\nkilo,ki,ki\n"
  var student = Student.open(list)
  for choice in choices.first_items(40) { _ = student.frame(keys[choice % keys.size]) }
  student.session.send_event(:key(:escape, :plain))
  _ = student.frame("")
  _ = student.frame("u".repeat(student.state.past.size))
  expect saved_work.write(student.state.study.value) == saved_work.write(file_format.read(list))
}

test "after each key, the screens show the work as it now is, and it's marked for saving" (
  choices: List<u8>,
) {
  keys = "j l ] [ < > - x a A b o ( ) u r *1 *2 *-\r *\r".split(' ').list()
  var student = Student.open(palatals + "none,,\nalone,aki,\nkilo,ki,ki\n")
  for choice in choices.first_items(30) {
    (before, revision) = (saved_work.write(student.state.study.value), student.state.revision)
    _ = student.frame(keys[choice % keys.size])
    saved = saved_work.write(student.state.study.value)
    expect saved == before or student.state.revision > revision

    // They're what a later run would show, from the saved work alone.
    reopened = analyze(file_format.read(saved))
    expect student.state.patterns == reopened.patterns
      and student.state.findings == reopened.findings
  }
}
