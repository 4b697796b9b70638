// What the screen shows, and what each key does.
import extra/term_ui as ui
import extra/tui { Key, Style }
import ./app { App }
import ./board
import ./ledger
import ./levels { LevelIndex }
import ./news
import ./yard { Move }

const beat_time = 90ms

const move_keys: List<(Key, Move)> = [
  (:up, :walk(:up)),
  (:down, :walk(:down)),
  (:left, :walk(:left)),
  (:right, :walk(:right)),
  (:char('s'), :shut_gates),
  (:char('g'), :call(:gong)),
  (:char('w'), :call(:whistle)),
  (:char('p'), :call(:pail)),
  (:char('f'), :feed),
]

// This runs again after every key or timer, so it changes the state only inside a handler.
pub fn show(edit app: App) {
  level = app.level()
  ui.label("Yard {app.level_index + 1}: {level.title}    Feed: {app.yard.scoops}", style: Style {
    bold: true,
  })

  ui.row(gap: 2, () => {
    board.show(app.yard)
    ledger.show(app.yard)
  })

  show_news(app)
  ui.text(level.brief.replace("\n", " "))
  ui.spacer()
  ui.label("arrows walk  g gong  w whistle  p pail  f feed  s shut gate")
  ui.label("u undo  r restart  q quit")

  for (key, move) in move_keys {
    if ui.is_pressed(key) { app.play(move) }
  }

  if app.yard.is_in_motion() and ui.every("beat", beat_time) { app.beat() }
  if ui.is_pressed(:char('u')) { app.undo() }
  if ui.is_pressed(:char('r')) { app.restart() }
  if ui.is_pressed(:enter) {
    app.finish_motion()
    if app.yard.phase is :won and LevelIndex.of(app.level_index + 1) is some(next) {
      app.enter(next)
    }
  }

  if ui.is_pressed(:char('q')) { ui.quit() }
}

fn show_news(app: App) {
  match app.yard.phase {
    :won =>
      ui.text("{praise(app)} Press Enter to go on.", style: Style { color: :green, bold: true })
    :lost(mishap) =>
      ui.text("{news.mourn(mishap)} Press u to undo.", style: Style { color: :red, bold: true })
    :ready | :rushing(_) | :charging => ui.text(latest_news(app), style: Style { color: :yellow })
  }
}

fn latest_news(app: App) -> Text {
  match app.latest {
    some(:made(move, before)) => news.report(before, move, app.yard)
    some(:refused(refusal)) => news.explain(refusal)
    none => ""
  }
}

fn praise(app: App) -> Text {
  (noises, par) = (app.yard.noises, app.level().par)
  verdict = if noises < par {
    "which beats par"
  } else if noises == par {
    "which is par"
  } else {
    "and par is {par}"
  }

  "Everybody's home, and supper is safe! That took {noises} noises, {verdict}."
}
