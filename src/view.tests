// A Session runs the view with no terminal.

const clear = "\x15"

// Returns the text on the screen after these keys are typed.
fn screen_after(keys: Str) -> Text {
  var app = App {}, session = ui.Session.new((80, 24))
  session.send_keys(keys)
  frame = session.render((edit provider) => with ui.View = edit provider { show(edit app) })
  frame.text()
}

test "the form starts with a sample, and Enter accepts what's typed" {
  expect screen_after("").contains("Vessari, Orrow")
  expect screen_after("{clear}moon\r").contains("seed moon")
}

test "a form that's refused says why" {
  expect screen_after("\t{clear}\r").contains("Name from 1 to 10 peoples")
}
