// dinner-gong
//
// Runs the game on the terminal until the player quits.
import cli
import io
import screen_io { ScreenIo }
import sockets
import tasks
import terminal
import extra/term_ui as ui
import ./autosave
import ./held_cleanup { Cleanup, CleanupBuffer, DeferringScreenIo }
import ./save_file { SaveFile }
import ./stuck_view { ViewStatus, ViewWatch }
import ./view { Screen, Stop }

// A farmyard puzzle in which animals learn what your noises mean. Press ? in the game for help.
data Options {
  save: cli.File?,  // keep progress in FILE, and not under XDG_STATE_HOME or ~/.local/state
}

Options is cli.Cli { save as "--save FILE" }

// How long the program has to finish after a signal such as SIGTERM.
const time_to_stop = 5s

pub fn main() -> u8 {
  options = cli.read<Options>("dinner-gong") catch e { return cli.report(e) }
  file = if options.save is some(chosen) {
    SaveFile.chosen(chosen.path())
  } else {
    SaveFile.usual()
  }

  progress = file.load() catch e { return io.report(1, "dinner-gong: can't load progress: {e}") }
  var screen = Screen(progress)
  (exit_code, received) = terminal.full_screen(time_to_stop, taken => with ScreenIo = taken.io() {
    run_game(edit screen, file)
  }) catch e {
    return io.report(1, "dinner-gong: can't use the terminal: {e}")
  }

  // If a signal stopped the program, it exits by that signal once main has returned.
  if received is some(signal) { Signals.exit_with_signal(signal) }
  exit_code
}

// Returns the exit code. Each time that the view stops, progress is saved, then the terminal is put
// back, and only then does the game end or suspend. Saving comes first because the rest can wait
// forever on a frozen terminal.
fn run_game(edit screen: Screen, file: SaveFile) -> u8 {
  loop {
    // Suspending takes a SIGTSTP that isn't caught, so it has to come after this call.
    stopped_by = sockets.receive_signals([:tstp], signals => with Cleanup = CleanupBuffer {} {
      stop = with ScreenIo = DeferringScreenIo {} { run_until_stopped(edit screen, file, signals) }
      autosave.save_before(stop, edit screen.app, file)
      Cleanup.write_to_terminal()
      stop
    })

    match stopped_by {
      :quit => return if screen.app.is_saved() { 0 } else { 1 }
      :interrupt => return 130  // as a shell reports Ctrl-C
      :suspend => _ = ScreenIo.suspend()
    }
  }
}

fn run_until_stopped(edit screen: Screen, file: SaveFile, signals: sockets.SignalQueue) -> Stop {
  (by_key, by_signal) = with ViewWatch = ViewStatus(screen.app) {
    tasks.race(() => run_view(edit screen, file), () => watch_signals(file, signals))
  }

  by_key else by_signal
}

// Returns none if the view was interrupted.
fn run_view(edit screen: Screen, file: SaveFile) -> Stop? {
  ending = ui.run(edit screen, (edit draft, edit provider) => with ui.View = edit provider {
    view.show(edit draft)
    ViewWatch.note_running(draft.app)
    autosave.save_when_due(edit draft.app, file)
  })

  ViewWatch.note_ended()
  asked = screen.stop_asked.take()
  if ending is :quit { asked } else { none }
}

// Waits for SIGTSTP, or to be canceled by another signal or the end of the view. It then stops the
// view, and saves in its place if it's stuck.
fn watch_signals(file: SaveFile, signals: sockets.SignalQueue) -> Stop {
  stop: Stop = if signals.next() is some(:tstp) { :suspend } else { :interrupt }
  tasks.cancel_siblings()
  var app = stuck_view.app_if_stuck() else return stop
  autosave.save_before(stop, edit app, file)
  stop
}
