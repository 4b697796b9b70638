// A Session runs the view with no terminal.
import ./helpers { solutions }

type Player { app: App, session: ui.Session }

fn Player.new(size: (Int, Int) = (80, 24)) -> Player {
  var app = App.new()
  app.enter(1)
  Player { app, session: ui.Session.new(size) }
}

fn Player.screen(edit self) -> Text {
  @session.render((edit provider) => with ui.View = edit provider { show(edit @app) }).text()
}

// Types these keys, where U, D, L and R are the arrows, and returns the screen.
fn Player.press(edit self, keys: Str) -> Text {
  vertical = keys.replace("D", "\x1b[B").replace("U", "\x1b[A")
  @session.send_keys(vertical.replace("R", "\x1b[C").replace("L", "\x1b[D"))
  @screen()
}

fn Player.wait(edit self, beats: Int) -> Text {
  for _ in 0..beats {
    @session.advance(beat_time)
    _ = @screen()
  }

  @screen()
}

fn screen_after(keys: Str) -> Text {
  var player = Player()
  player.press(keys)
}

test "an arrow moves the cook" {
  expect screen_after("").contains(`### .  .  @  . \_/`)
  expect screen_after("R").contains(`### .  .  .  @ \_/`)
}

test "a refused move says why" { expect screen_after("s").contains("no open gate") }

test "the ledger follows an animal's training" {
  expect screen_after("").contains("Pg1 pig   ♪ 0   ♪[2]  ♪ 0   *")
  expect screen_after("g").contains("Pg1 pig   ♪ 0 ? ♪[2]  ♪ 0   *")
  expect screen_after("gf").contains("Pg1 pig   ♪[3]  ♪ 2   ♪ 0   *")
}

test "a rush is shown a step at a time" {
  var player = Player()
  _ = player.press("UUUw")
  expect player.app.yard.animals[1].at.y == 5
  _ = player.wait(1)
  expect player.app.yard.animals[1].at.y == 4
  _ = player.wait(9)
  expect not player.app.yard.is_in_motion()
}

test "typing ahead of a rush gives the same yard as waiting for it" {
  var patient = Player()
  _ = patient.press("UUUw")
  _ = patient.wait(10)
  expect patient.press("f") == screen_after("UUUwf")
}

test "the news tells of lessons, losses and wins" {
  expect screen_after("gf").contains("More trust in the gong from Pg1 and Pg2")
  expect screen_after("gfUUURRRRRDDDgR").contains("supper is ruined")
  var player = Player()
  _ = player.press(solutions[1])
  expect player.wait(30).contains("That took 4 noises, which is par.")
}
