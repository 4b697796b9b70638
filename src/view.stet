// The screen's pages, and how the player moves between them.
part keys, layout, footer

import extra/term_ui as ui
import extra/tui { Key, Run, Style }
import ./app { App }
import ./art { Scale }
import ./board
import ./game { Game }
import ./grid
import ./guide
import ./ledger
import ./levels { LevelIndex }
import ./menu
import ./mind { Sound }
import ./news
import ./progress { Progress }
import ./replay { Replay }
import ./yard { Move }

const beat_time = 90ms

// What's written below the yard. None of these covers the ledger.
type Pane = brief | hint | rules

type Page = menu(selected: LevelIndex) | yard | replay(Replay)

// Why the view has stopped.
pub type Stop =
  | quit       // by q
  | suspend    // by Ctrl-Z or SIGTSTP
  | interrupt  // by Ctrl-C, another signal or the end of the input

pub type Screen {
  pub app: App,
  page: Page,
  pane: Pane = :brief,
  previewed: Sound? = none,
  pub stop_asked: Stop? = none,  // by a key, until main has acted on it
}

pub fn Screen.new(progress: Progress) -> Screen {
  Screen { app: App(progress), page: :menu(progress.last else 0) }
}

// This runs again after every key or timer, so it changes the state only inside a handler.
pub fn show(edit screen: Screen) {
  match screen.page {
    :menu(selected) => screen.page = :menu(menu.show(screen.app, selected))
    :yard | :replay(_) => show_what_fits(screen)
  }

  handle_keys(edit screen)
  if screen.game().yard().is_in_motion() and ui.every("beat", beat_time) { screen.beat() }
}

// Returns the game that's being played or replayed.
fn Screen.game(self) -> read Game {
  if @page is :replay(replay) { replay.game } else { @app.game() }
}

fn Screen.beat(edit self) {
  if edit @page is :replay(replay) { replay.beat() } else { @app.beat() }
}

fn Screen.toggle(edit self, pane: Pane) {
  @pane = if @pane == pane { :brief } else { pane }
}

fn Screen.enter(edit self, index: LevelIndex) {
  @app.enter(index)
  (@page, @pane) = (:yard, :brief)
}

fn Screen.open_replay(edit self, index: LevelIndex) {
  best = @app.progress.best(index) else return
  (@page, @pane) = (:replay(Replay(best)), :brief)
}

fn Screen.leave(edit self) {
  @app.finish_motion()
  @page = :menu(@game().level_index)
}

// After a win, this goes to the next yard, or from the last one to the menu.
fn Screen.go_on(edit self) {
  @app.finish_motion()
  if not @app.game().is_won() { return }
  if LevelIndex.of(@app.game().level_index + 1) is some(next) { @enter(next) } else { @leave() }
}
