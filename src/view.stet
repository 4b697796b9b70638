// What the screen shows, and what each key does.
part layout, footer

import extra/term_ui as ui
import extra/tui { Key, Run, Style }
import ./app { App }
import ./art { Scale }
import ./board
import ./game { Game }
import ./grid
import ./guide
import ./ledger
import ./levels { LevelIndex }
import ./menu
import ./mind { Sound }
import ./news
import ./progress { Progress }
import ./replay { Replay }
import ./yard { Move }

const beat_time = 90ms

const move_keys: List<(Key, Move)> = [
  (:up, :walk(:up)),
  (:down, :walk(:down)),
  (:left, :walk(:left)),
  (:right, :walk(:right)),
  (:char('s'), :shut_gates),
  (:char('g'), :call(:gong)),
  (:char('w'), :call(:whistle)),
  (:char('p'), :call(:pail)),
  (:char('f'), :feed),
]

// What's written below the yard. None of these covers the ledger.
type Pane = brief | hint | rules

type Page = menu(selected: LevelIndex) | yard | replay(Replay)

pub type Screen {
  pub app: App,
  page: Page,
  pane: Pane = :brief,
  previewed: Sound? = none,
  pub wants_to_suspend: Bool = false,
}

pub fn Screen.new(progress: Progress) -> Screen {
  Screen { app: App(progress), page: :menu(progress.last else 0) }
}

// This runs again after every key or timer, so it changes the state only inside a handler.
pub fn show(edit screen: Screen) {
  match screen.page {
    :menu(selected) => menu_page(edit screen, selected)
    :yard => yard_page(edit screen)
    :replay(_) => replay_page(edit screen)
  }

  if ui.is_pressed(:char('q')) { ui.quit() }

  // Left alone, Ctrl-Z would suspend the game before main could save.
  if ui.is_pressed(:char('z'), mods: :ctrl) {
    screen.wants_to_suspend = true
    ui.quit()
  }
}

fn menu_page(edit screen: Screen, selected: LevelIndex) {
  chosen = menu.show(screen.app, selected)
  screen.page = :menu(chosen)
  if ui.is_pressed(:enter) { screen.enter(chosen) }
  if ui.is_pressed(:char('v')) { screen.open_replay(chosen) }
}

fn yard_page(edit screen: Screen) {
  show_what_fits(screen)
  for (key, move) in move_keys {
    if ui.is_pressed(key) { screen.app.play(move) }
    if move is :walk(direction) and ui.is_pressed(key, mods: :shift) {
      screen.app.stride(direction)
    }
  }

  if ui.is_pressed(:char('u')) { screen.app.undo() }
  if ui.is_pressed(:char('r')) { screen.app.restart() }
  if ui.is_pressed(:enter) { screen.go_on() }
  handle_shared_keys(edit screen)
  skip_at_other_keys(edit screen)
  if is_beat_due(screen.app.game()) { screen.app.beat() }
}

// This only sees the keys that the calls before it haven't taken, and passes them on.
fn skip_at_other_keys(edit screen: Screen) {
  ui.on_event(event => {
    match event {
      :key(:char('c' | 'l' | 'z'), :ctrl) => {}  // These interrupt, redraw and suspend.
      :key(_, _) => screen.app.finish_motion()
      else => {}
    }

    false
  })
}

fn replay_page(edit screen: Screen) {
  show_what_fits(screen)
  if edit screen.page is :replay(replay) {
    if ui.is_pressed(:right) { replay.forward() }
    if ui.is_pressed(:left) { replay.back() }
    if is_beat_due(replay.game) { replay.beat() }
  }

  if screen.game().is_won() and ui.is_pressed(:enter) { screen.leave() }
  handle_shared_keys(edit screen)
}

fn is_beat_due(game: Game) -> Bool { game.yard().is_in_motion() and ui.every("beat", beat_time) }

// These work both in a yard and in a replay.
fn handle_shared_keys(edit screen: Screen) {
  if ui.is_pressed(:char('e')) { screen.previewed = next_preview(screen.previewed) }
  if ui.is_pressed(:char('h')) { screen.toggle(:hint) }
  if ui.is_pressed(:char('?')) { screen.toggle(:rules) }
  if ui.is_pressed(:escape) { screen.leave() }
}

table next_preview(previewed: Sound?) -> Sound? {
  none           => :gong
  some(:gong)    => :whistle
  some(:whistle) => :pail
  some(:pail)    => none
}

// Returns the game that's being played or replayed.
fn Screen.game(self) -> read Game {
  if @page is :replay(replay) { replay.game } else { @app.game() }
}

fn Screen.toggle(edit self, pane: Pane) {
  @pane = if @pane == pane { :brief } else { pane }
}

fn Screen.enter(edit self, index: LevelIndex) {
  @app.enter(index)
  (@page, @pane) = (:yard, :brief)
}

fn Screen.open_replay(edit self, index: LevelIndex) {
  best = @app.progress.best(index) else return
  (@page, @pane) = (:replay(Replay(best)), :brief)
}

fn Screen.leave(edit self) {
  @app.finish_motion()
  @page = :menu(@game().level_index)
}

// After a win, this goes to the next yard, or from the last one to the menu.
fn Screen.go_on(edit self) {
  @app.finish_motion()
  if not @app.game().is_won() { return }
  if LevelIndex.of(@app.game().level_index + 1) is some(next) { @enter(next) } else { @leave() }
}
