// What the screen shows, and what each key does.
import extra/term_ui as ui
import extra/tui { Key, Style }
import ./app { App }
import ./board
import ./yard { Move, Refusal }

const move_keys: List<(Key, Move)> = [
  (:up, :walk(:up)),
  (:down, :walk(:down)),
  (:left, :walk(:left)),
  (:right, :walk(:right)),
  (:char('s'), :shut_gates),
]

table explain(refusal: Refusal) -> Str {
  :in_the_way      => "You can't walk there."
  :no_gate_to_shut => "There's no open gate beside you with nobody in it."
  :no_feed         => "The feed is all gone."
  :not_her_turn    => "This yard is over."
}

// This runs again after every key or timer, so it changes the state only inside a handler.
pub fn show(edit app: App) {
  ui.label("The Dinner Gong", style: Style { bold: true })
  board.show(app.yard)
  if app.refusal is some(refusal) { ui.text(explain(refusal)) }
  ui.spacer()
  ui.label("arrows walk  s shut gate  q quit")

  for (key, move) in move_keys {
    if ui.is_pressed(key) { app.play(move) }
  }

  if ui.is_pressed(:char('q')) { ui.quit() }
}
