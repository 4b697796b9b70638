// dinner-gong
//
// Runs the game on the terminal until the player quits.
import cli
import io
import screen_io { ScreenIo }
import sockets
import terminal
import extra/term_ui as ui
import ./app { App }
import ./save_file { SaveFile }
import ./view { Screen }

// A farmyard puzzle in which animals learn what your noises mean. Press ? in the game for help.
data Options {
  save: cli.File?,  // keep progress in FILE, and not under XDG_STATE_HOME or ~/.local/state
}

Options is cli.Cli { save as "--save FILE" }

// Changes are saved this long after the first, so that a held key doesn't wait for the disk at
// every step.
const save_delay = 200ms

// How long the program has to finish after a signal such as SIGTERM.
const time_to_stop = 5s

// How long a save waits for another game's. In play, the screen stands still meanwhile. The last
// save has no second chance, but has to fit in the time to stop.
const wait_in_play = 500ms
const wait_at_exit = 3s

fn save(edit app: App, file: SaveFile, wait: Duration) {
  file.save(app.progress, app.played, wait)
  app.note_saved()
}

// What was saved earlier has to be saved again if the file has since been removed or emptied.
fn save_if_needed(edit app: App, file: SaveFile, wait: Duration) {
  if not app.is_saved() or (not app.progress.is_empty() and file.is_blank()) {
    save(edit app, file, wait)
  }
}

// Takes over the terminal, runs the view until it ends, and then puts the terminal back.
fn run_on_screen(edit state: Screen, file: SaveFile) -> ui.Ending {
  (ending, received) = terminal.full_screen(time_to_stop, screen => with ScreenIo = screen.io() {
    ui.run(edit state, (edit draft, edit provider) => with ui.View = edit provider {
      view.show(edit draft)
      if draft.app.is_save_due and ui.every("save", save_delay) {
        save(edit draft.app, file, wait_in_play) catch _ { draft.app.note_failed_save() }
      }
    })
  })

  // If a signal stopped the program, it exits by that signal once main has returned.
  if received is some(signal) { Signals.exit_with_signal(signal) }
  ending
}

// Returns whether all progress is saved, and otherwise says why not.
fn save_before_exit(edit app: App, file: SaveFile) -> Bool {
  // A closed terminal may bring a second SIGHUP, from the shell.
  sockets.ignore_signals(
    [:hup, :int, :term],
    () => save_if_needed(edit app, file, wait_at_exit),
  ) catch e {
    Log.line("dinner-gong: progress isn't saved: {e}")
    return false
  }

  true
}

pub fn main() -> u8 {
  options = cli.read<Options>("dinner-gong") catch e { return cli.report(e) }
  file = if options.save is some(chosen) {
    SaveFile.chosen(chosen.path())
  } else {
    SaveFile.usual()
  }

  progress = file.load() catch e { return io.report(1, "dinner-gong: can't load progress: {e}") }
  var state = Screen(progress)
  ending = run_on_screen(edit state, file) catch e {
    _ = save_before_exit(edit state.app, file)
    return io.report(1, "dinner-gong: can't use the terminal: {e}")
  }

  is_saved = save_before_exit(edit state.app, file)
  match ending {
    :quit => if is_saved { 0 } else { 1 }
    :interrupted => 130  // as a shell reports Ctrl-C
  }
}
