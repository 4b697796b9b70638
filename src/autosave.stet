// When progress is saved, and what comes of a save that fails.
import tasks
import extra/term_ui as ui
import ./app { App }
import ./save_file { SaveFile }
import ./view { Stop }

// Changes are saved this long after the first, so that a held key doesn't wait for the disk at
// every step.
const save_delay = 200ms

// How long a save waits for another game's. In play, the screen stands still meanwhile. A save
// before ending or suspending may have no second chance, but has to fit in main's `time_to_stop`.
const wait_in_play = 500ms
const wait_on_stopping = 3s

// This is a timer's handler, so it belongs in the view.
pub fn save_when_due(edit app: App, file: SaveFile) {
  if app.is_save_due and ui.every("save", save_delay) {
    save(edit app, file, wait_in_play) catch _ { app.note_failed_save() }
  }
}

// Saves whatever the file lacks, even after a signal. If that fails, a game that's ending says why,
// and one that's suspending shows it later.
pub fn save_before(stop: Stop, edit app: App, file: SaveFile) {
  tasks.uncanceled(forever, () => {
    // What was saved earlier has to be saved again if the file has since been removed or emptied.
    if not app.is_saved() or (not app.progress.is_empty() and file.is_blank()) {
      save(edit app, file, wait_on_stopping)
    }
  }) catch e {
    app.note_failed_save()
    if stop is not :suspend { Log.line("dinner-gong: progress isn't saved: {e}") }
  }
}

fn save(edit app: App, file: SaveFile, wait: Duration) {
  file.save(app.progress, app.played, wait)
  app.note_saved()
}
