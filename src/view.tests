// A Session runs the view with no terminal.

test "the screen shows the unit table" {
  var session = ui.Session.new((80, 24))
  frame = session.render((edit provider) => with ui.View = edit provider { show() })
  expect frame.text().contains("1 in = 2.54 cm")
}
