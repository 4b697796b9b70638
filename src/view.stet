// What the screen shows, and what each key does.
import extra/term_ui as ui
import extra/tui { Key, Run, Style }
import ./app { App }
import ./art { Scale }
import ./board
import ./game { Game }
import ./grid
import ./guide
import ./ledger
import ./levels { LevelIndex }
import ./menu
import ./mind { Sound }
import ./news
import ./progress { Progress }
import ./replay { Replay }
import ./yard { Move }

const beat_time = 90ms

// What the screen needs besides the yard: the ledger to its right, and a heading, the news, the
// rules and the keys above and below it.
const gutter = 2
const rows_around_yard = 15

// Text below the yard wraps here, however wide the terminal is.
const max_text_width = 100

const move_keys: List<(Key, Move)> = [
  (:up, :walk(:up)),
  (:down, :walk(:down)),
  (:left, :walk(:left)),
  (:right, :walk(:right)),
  (:char('s'), :shut_gates),
  (:char('g'), :call(:gong)),
  (:char('w'), :call(:whistle)),
  (:char('p'), :call(:pail)),
  (:char('f'), :feed),
]

// What's written below the yard. None of these covers the ledger.
type Pane = brief | hint | rules

type Page = menu(selected: LevelIndex) | yard | replay(Replay)

pub type Screen {
  pub app: App,
  page: Page,
  pane: Pane = :brief,
  previewed: Sound? = none,
  pub wants_to_suspend: Bool = false,
}

pub fn Screen.new(progress: Progress) -> Screen {
  Screen { app: App(progress), page: :menu(progress.last else 0) }
}

// This runs again after every key or timer, so it changes the state only inside a handler.
pub fn show(edit screen: Screen) {
  match screen.page {
    :menu(selected) => menu_page(edit screen, selected)
    :yard => yard_page(edit screen)
    :replay(_) => replay_page(edit screen)
  }

  if ui.is_pressed(:char('q')) { ui.quit() }

  // Left alone, Ctrl-Z would suspend the game before main could save.
  if ui.is_pressed(:char('z'), mods: :ctrl) {
    screen.wants_to_suspend = true
    ui.quit()
  }
}

fn menu_page(edit screen: Screen, selected: LevelIndex) {
  chosen = menu.show(screen.app, selected)
  screen.page = :menu(chosen)
  if ui.is_pressed(:enter) { screen.enter(chosen) }
  if ui.is_pressed(:char('v')) { screen.open_replay(chosen) }
}

fn yard_page(edit screen: Screen) {
  show_what_fits(screen)
  for (key, move) in move_keys {
    if ui.is_pressed(key) { screen.app.play(move) }
    if move is :walk(direction) and ui.is_pressed(key, mods: :shift) {
      screen.app.stride(direction)
    }
  }

  if ui.is_pressed(:char('u')) { screen.app.undo() }
  if ui.is_pressed(:char('r')) { screen.app.restart() }
  if ui.is_pressed(:enter) { screen.go_on() }
  handle_shared_keys(edit screen)
  skip_at_other_keys(edit screen)
  if is_beat_due(screen.app.game()) { screen.app.beat() }
}

// This only sees the keys that the calls before it haven't taken, and passes them on.
fn skip_at_other_keys(edit screen: Screen) {
  ui.on_event(event => {
    match event {
      :key(:char('c' | 'l' | 'z'), :ctrl) => {}  // These interrupt, redraw and suspend.
      :key(_, _) => screen.app.finish_motion()
      else => {}
    }

    false
  })
}

fn replay_page(edit screen: Screen) {
  show_what_fits(screen)
  if edit screen.page is :replay(replay) {
    if ui.is_pressed(:right) { replay.forward() }
    if ui.is_pressed(:left) { replay.back() }
    if is_beat_due(replay.game) { replay.beat() }
  }

  if screen.game().is_won() and ui.is_pressed(:enter) { screen.leave() }
  handle_shared_keys(edit screen)
}

fn is_beat_due(game: Game) -> Bool { game.yard().is_in_motion() and ui.every("beat", beat_time) }

fn show_what_fits(screen: Screen) {
  ui.with_size((columns, rows) => {
    if Scale.all.last_where(scale => fits(scale, columns, rows)) is some(scale) {
      show_yard(screen, scale, columns)
    } else {
      ledger.show(screen.game().yard())
      ui.text("The yard needs a terminal of 80 by 24.")
    }
  })
}

fn ledger_column(scale: Scale) -> Size { grid.width * scale.columns + gutter }

fn fits(scale: Scale, columns: Size, rows: Size) -> Bool {
  columns >= ledger_column(scale) + ledger.width
    and rows >= grid.height * scale.rows + rows_around_yard
}

// These work both in a yard and in a replay.
fn handle_shared_keys(edit screen: Screen) {
  if ui.is_pressed(:char('e')) { screen.previewed = next_preview(screen.previewed) }
  if ui.is_pressed(:char('h')) { screen.toggle(:hint) }
  if ui.is_pressed(:char('?')) { screen.toggle(:rules) }
  if ui.is_pressed(:escape) { screen.leave() }
}

table next_preview(previewed: Sound?) -> Sound? {
  none           => :gong
  some(:gong)    => :whistle
  some(:whistle) => :pail
  some(:pail)    => none
}

// Returns the game that's being played or replayed.
fn Screen.game(self) -> read Game {
  if @page is :replay(replay) { replay.game } else { @app.game() }
}

fn Screen.toggle(edit self, pane: Pane) {
  @pane = if @pane == pane { :brief } else { pane }
}

fn Screen.enter(edit self, index: LevelIndex) {
  @app.enter(index)
  (@page, @pane) = (:yard, :brief)
}

fn Screen.open_replay(edit self, index: LevelIndex) {
  best = @app.progress.best(index) else return
  (@page, @pane) = (:replay(Replay(best)), :brief)
}

fn Screen.leave(edit self) {
  @app.finish_motion()
  @page = :menu(@game().level_index)
}

// After a win, this goes to the next yard, or from the last one to the menu.
fn Screen.go_on(edit self) {
  @app.finish_motion()
  if not @app.game().is_won() { return }
  if LevelIndex.of(@app.game().level_index + 1) is some(next) { @enter(next) } else { @leave() }
}

fn show_yard(screen: Screen, scale: Scale, columns: Size) {
  game = screen.game()
  show_heading(if screen.page is :replay(_) { "Replay" } else { "Yard" }, game, scale)
  ui.row(gap: gutter, () => {
    board.show(game.yard(), scale, screen.previewed)
    ledger.show(game.yard())
  })

  ui.column(width: :at_most(max_text_width), height: :fill, () => {
    if screen.pane is not :rules {
      guide.show_legend(game.yard(), scale, min(columns, max_text_width))
    }

    ui.column(height: :fixed(3), () => show_news(game))
    match screen.pane {
      :brief => guide.show_paragraph(game.level().brief)
      :hint => guide.show_paragraph("Hint: {game.level().hint}", Style { color: :cyan })
      :rules => guide.show_rules()
    }
  })

  show_footer(screen)
}

fn show_footer(screen: Screen) {
  earshot = if screen.previewed is some(sound) { "earshot: {sound.name}" } else { "earshot" }
  shared =
    key_runs([("e", earshot), ("h", "hint"), ("?", "rules"), ("Esc", "yards"), ("q", "quit")])
  notice = guide.save_notice(screen.app.has_save_failed)
  (upper, lower) = if screen.page is :replay(replay) {
    at_win: List<Run> = if replay.game.is_won() { key_runs([("Enter", "yards")]) } else { [] }
    (key_runs([("→", "next move"), ("←", "move back")]) + at_win + notice, shared)
  } else {
    moves = key_runs([
      ("←↑↓→", "walk"),
      ("+Shift", "stride"),
      ("g", "gong"),
      ("w", "whistle"),
      ("p", "pail"),
      ("f", "feed"),
      ("s", "shut gate"),
      ("u", "undo"),
    ])
    (moves, key_runs([("r", "restart")]) + shared + notice)
  }

  ui.styled_text(upper, wraps: false)
  ui.styled_text(lower, wraps: false)
}

fn show_heading(noun: Str, game: Game, scale: Scale) {
  (level, yard) = (game.level(), game.yard())
  spent = level.plan.scoops - yard.scoops
  scoops = if level.plan.scoops == 0 { "none" } else { "●".repeat(yard.scoops) + "○".repeat(spent) }
  score = "Feed {scoops.pad_end(6)} Noises {yard.noises} (par {level.par})"
  title = "{noun} {game.level_index + 1}: {level.title}"
  ui.label("{title.pad_end(ledger_column(scale))}{score}", style: Style { bold: true })
}

fn key_runs(keys: [(Str, Str)]) -> List<Run> {
  var runs = List<Run>()
  for (key, meaning) in keys {
    runs.push(Run { text: key, style: Style { color: :cyan, bold: true } })
    runs.push(Run { text: " {meaning}  " })
  }

  runs
}

fn show_news(game: Game) {
  match game.yard().phase {
    :won => ui.text("{news.praise(game)} Press Enter to go on.", style: Style {
      color: :green,
      bold: true,
    })
    :lost(mishap) =>
      ui.text("{news.mourn(mishap)} Press u to undo.", style: Style { color: :red, bold: true })
    :ready | :rushing(_) | :charging => ui.text(news.latest(game), style: Style { color: :yellow })
  }
}
