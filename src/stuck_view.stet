// A view that has sent half a frame to a frozen terminal can't end, and so never hands back its
// app. This lets another task get the app, and save it in the view's place.
import tasks
import ./app { App }

// A view that's still running this long after it was canceled is stuck.
const time_to_end = 500ms

pub shared port ViewWatch = ViewStatus { note_running, note_ended, latest_app, changes }

pub type ViewStatus {
  app: App?,  // as the view last had it, or none once the view has ended
  notify: tasks.Notify,
}

pub fn ViewStatus.new(take app: App) -> ViewStatus {
  ViewStatus { app, notify: tasks.Notify.new() }
}

pub fn ViewStatus.note_running(edit self, take app: App) { @app = app }

pub fn ViewStatus.note_ended(edit self) {
  @app = none
  @notify.wake_all()
}

pub fn ViewStatus.latest_app(self) -> App? { @app }
pub fn ViewStatus.changes(self) -> tasks.Notify { @notify }

// Waits for a canceled view to end, and returns its app if it doesn't.
pub fn app_if_stuck() -> App? {
  _ = tasks.uncanceled(time_to_end, () => {
    ViewWatch.changes().wait_until(() => ViewWatch.latest_app() is none)
  })

  ViewWatch.latest_app()
}
