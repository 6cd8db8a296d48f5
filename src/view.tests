// A Session runs the view with no terminal.
import ./word_list

test "the screen lists the words" {
  var state = App.new(word_list.read("m,A,B\nfish,pisk,\n")), session = ui.Session.new((40, 10))
  frame = session.render((edit provider) => with ui.View = edit provider { show(edit state) })
  expect frame.text().contains("fish: pisk  ?")
}
