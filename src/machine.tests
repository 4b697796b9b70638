// Runs the real main on a simulated machine, with a terminal of 80 by 24.
import extra/tui
import server/scenarios { HostProcess, read_file, start_command, wait }
import ./helpers { file_of, typed }
import ./main

pub fn on_machine(variables: [Str] = [], story: fn()) {
  scenarios.run(main.main, autostart: false, settings: variables, story)
}

pub fn launch(arguments: Str = "--save progress") -> HostProcess {
  game = start_command(arguments, has_terminal: true)
  wait(100ms)
  game
}

pub fn screen(game: HostProcess) -> Text {
  var pane = tui.Pane.new(80, 24, 0)
  _ = pane.push(game.terminal_output().bytes)
  pane.frame(0).text()
}

// Types the keys, and allows the second that a save may take.
pub fn press(game: HostProcess, keys: Str) {
  game.type_text(typed(keys))
  wait(1s)
}

// Types the keys with q straight after them, and returns the exit code.
pub fn quit_after(game: HostProcess, keys: Str, patience: Duration = 5s) -> Int? {
  game.type_text(typed("{keys}q"))
  game.wait_for_exit(patience)
}

pub type Ending = q | ctrl_c | sigterm | sighup | end_of_input

// Returns the exit code, or none if the game is still running.
pub fn end_by(game: HostProcess, ending: Ending) -> Int? {
  match ending {
    :q => game.type_text("q")
    :ctrl_c => game.type_text("\x03")
    :sigterm => game.signal(:term)
    :sighup => game.signal(:hup)
    :end_of_input => game.close_input()
  }

  game.wait_for_exit(5s)
}

pub fn expect_file(lines: Str) { expect read_file("progress") == file_of(lines) }
