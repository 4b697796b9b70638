// dinner-gong
//
// Runs the game on the terminal until the player quits.
import cli
import io
import screen_io { ScreenIo }
import sockets
import tasks
import terminal
import extra/term_ui as ui
import ./app { App }
import ./held_cleanup { Held, HeldText, Holder }
import ./save_file { SaveFile }
import ./view { Screen }

// A farmyard puzzle in which animals learn what your noises mean. Press ? in the game for help.
data Options {
  save: cli.File?,  // keep progress in FILE, and not under XDG_STATE_HOME or ~/.local/state
}

Options is cli.Cli { save as "--save FILE" }

// Changes are saved this long after the first, so that a held key doesn't wait for the disk at
// every step.
const save_delay = 200ms

// How long the program has to finish after a signal such as SIGTERM.
const time_to_stop = 5s

// How long a save waits for another game's. In play, the screen stands still meanwhile. A save
// before ending or suspending may have no second chance, but has to fit in the time to stop.
const wait_in_play = 500ms
const wait_on_leaving = 3s

// A view that's still running this long after a signal is stuck partway through a frame.
const time_for_view_to_end = 500ms

// The app as the view last had it, or none once the view has ended.
shared port Latest = Snapshot { put, get }

type Snapshot { app: App? }

fn Snapshot.put(edit self, take app: App?) { @app = app }
fn Snapshot.get(self) -> App? { @app }

fn save(edit app: App, file: SaveFile, wait: Duration) {
  file.save(app.progress, app.played, wait)
  app.note_saved()
}

// Saves whatever the file lacks, even after a signal. If that fails, a game that's ending says why,
// and one that's suspending shows it later.
fn save_before_leaving(edit app: App, file: SaveFile, is_suspending: Bool) {
  tasks.uncanceled(forever, () => {
    // What was saved earlier has to be saved again if the file has since been removed or emptied.
    if not app.is_saved() or (not app.progress.is_empty() and file.is_blank()) {
      save(edit app, file, wait_on_leaving)
    }
  }) catch e {
    app.note_failed_save()
    if not is_suspending { Log.line("dinner-gong: progress isn't saved: {e}") }
  }
}

fn run_view(edit state: Screen, file: SaveFile, view_ended: tasks.Notify) -> ui.Ending {
  ending = ui.run(edit state, (edit draft, edit provider) => with ui.View = edit provider {
    view.show(edit draft)
    Latest.put(draft.app)
    if draft.app.is_save_due and ui.every("save", save_delay) {
      save(edit draft.app, file, wait_in_play) catch _ { draft.app.note_failed_save() }
    }
  })

  Latest.put(none)
  view_ended.wake_all()
  ending
}

// Waits until the view ends or a signal stops it, and returns whether that was SIGTSTP. A view that
// has sent half a frame to a frozen terminal can't end, so this saves in its place.
fn watch_view(file: SaveFile, signals: sockets.SignalQueue, view_ended: tasks.Notify) -> Bool {
  is_suspending = signals.next() is some(:tstp)
  tasks.cancel_siblings()
  _ = tasks.uncanceled(time_for_view_to_end, () => {
    view_ended.wait_until(() => Latest.get() is none)
  })

  var app = Latest.get() else return is_suspending
  save_before_leaving(edit app, file, is_suspending)
  is_suspending
}

// Runs the view, and saves before anything else can wait for the terminal. Returns none if the game
// is to be suspended.
fn play(edit state: Screen, file: SaveFile, signals: sockets.SignalQueue) -> ui.Ending? {
  view_ended = tasks.Notify.new()
  with Latest = Snapshot { app: state.app }, Held = HeldText {} {
    (ending, is_by_signal) = with ScreenIo = Holder {} {
      tasks.race(
        () => run_view(edit state, file, view_ended),
        () => watch_view(file, signals, view_ended),
      )
    }

    is_by_key = replace(edit state.wants_to_suspend, false)
    is_suspending = if ending is :quit { is_by_key } else { is_by_signal }
    save_before_leaving(edit state.app, file, is_suspending)
    Held.send()
    if is_suspending { none } else { ending }
  }
}

// Takes over the terminal for the game, and then puts it back.
fn run_on_screen(edit state: Screen, file: SaveFile) -> ui.Ending {
  (ending, received) = terminal.full_screen(time_to_stop, screen => with ScreenIo = screen.io() {
    loop {
      // Suspending takes a SIGTSTP that isn't caught, so it has to come after this call.
      played = sockets.receive_signals([:tstp], signals => play(edit state, file, signals))
      if played is some(ending) { return ending }
      _ = ScreenIo.suspend()
    }
  })

  // If a signal stopped the program, it exits by that signal once main has returned.
  if received is some(signal) { Signals.exit_with_signal(signal) }
  ending
}

pub fn main() -> u8 {
  options = cli.read<Options>("dinner-gong") catch e { return cli.report(e) }
  file = if options.save is some(chosen) {
    SaveFile.chosen(chosen.path())
  } else {
    SaveFile.usual()
  }

  progress = file.load() catch e { return io.report(1, "dinner-gong: can't load progress: {e}") }
  var state = Screen(progress)
  ending = run_on_screen(edit state, file) catch e {
    return io.report(1, "dinner-gong: can't use the terminal: {e}")
  }

  match ending {
    :quit => if state.app.is_saved() { 0 } else { 1 }
    :interrupted => 130  // as a shell reports Ctrl-C
  }
}
