// A Session runs the view with no terminal.

// Returns the text on the screen after these keys are typed.
fn screen_after(keys: Str) -> Text {
  var app = App.new(), session = ui.Session.new((80, 24))
  session.send_keys(keys)
  frame = session.render((edit provider) => with ui.View = edit provider { show(edit app) })
  frame.text()
}

test "an arrow moves the cook" {
  expect screen_after("").contains(`### .  .  @  . \_/`)
  expect screen_after("\x1b[C").contains(`### .  .  .  @ \_/`)
}

test "a refused move says why" { expect screen_after("s").contains("no open gate") }
