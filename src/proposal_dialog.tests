import ./helpers { palatals }
import ./screen_reader { Student, screen_after }

test "a proposal can be withdrawn, undone, refused or picked from the list's sounds" {
  expect screen_after(each("*1*\r", "*1u"), palatals).contains("*ancestor ? ?")
  expect screen_after("*k w\r", palatals).contains("Give one sound")
  expect screen_after("*\x1b[A\r", palatals).contains("*ancestor a ?")
  expect screen_after("*q1\r3", palatals).contains("No language keeps")
}

test "Esc cancels a proposal" {
  var student = Student.open(palatals)
  _ = student.whole_screen("*k")
  student.session.send_event(:key(:escape, :plain))
  expect not student.whole_screen("").contains("Ancestor of")
    and student.state.study.proposals.is_empty()
}
