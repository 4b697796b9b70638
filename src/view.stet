// What the screen shows, and what each key does.
import extra/term_ui as ui
import extra/tui { Key, Style }
import ./app { App }
import ./board
import ./ledger
import ./levels { LevelIndex }
import ./yard { Move, Refusal }

const beat_time = 90ms

const move_keys: List<(Key, Move)> = [
  (:up, :walk(:up)),
  (:down, :walk(:down)),
  (:left, :walk(:left)),
  (:right, :walk(:right)),
  (:char('s'), :shut_gates),
  (:char('g'), :call(:gong)),
  (:char('w'), :call(:whistle)),
  (:char('p'), :call(:pail)),
  (:char('f'), :feed),
]

table explain(refusal: Refusal) -> Str {
  :in_the_way      => "You can't walk there."
  :no_gate_to_shut => "There's no open gate beside you with nobody in it."
  :no_feed         => "The feed is all gone."
  :not_her_turn    => "This yard is over."
}

// This runs again after every key or timer, so it changes the state only inside a handler.
pub fn show(edit app: App) {
  level = app.level()
  ui.label("Yard {app.level_index + 1}: {level.title}    Feed: {app.yard.scoops}", style: Style {
    bold: true,
  })

  ui.row(gap: 2, () => {
    board.show(app.yard)
    ledger.show(app.yard)
  })

  if app.refusal is some(refusal) { ui.text(explain(refusal)) }
  ui.text(level.brief.replace("\n", " "))
  ui.spacer()
  ui.label("arrows walk  g gong  w whistle  p pail  f feed  s shut gate")
  ui.label("u undo  r restart  q quit")

  for (key, move) in move_keys {
    if ui.is_pressed(key) { app.play(move) }
  }

  if app.yard.is_in_motion() and ui.every("beat", beat_time) { app.beat() }
  if ui.is_pressed(:char('u')) { app.undo() }
  if ui.is_pressed(:char('r')) { app.restart() }
  if ui.is_pressed(:enter) {
    app.finish_motion()
    if app.yard.phase is :won and LevelIndex.of(app.level_index + 1) is some(next) {
      app.enter(next)
    }
  }

  if ui.is_pressed(:char('q')) { ui.quit() }
}
