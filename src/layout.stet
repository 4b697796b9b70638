// Where everything goes on the screen, in a yard or a replay.
part of view

// What the screen needs besides the yard: the ledger to its right, and a heading, the news, the
// rules and the keys above and below it.
const gutter = 2
const rows_around_yard = 15

// Text below the yard wraps here, however wide the terminal is.
const max_text_width = 100

fn show_what_fits(screen: Screen) {
  ui.with_size((columns, rows) => {
    if Scale.all.last_where(scale => fits(scale, columns, rows)) is some(scale) {
      show_yard(screen, scale, columns)
    } else {
      ledger.show(screen.game().yard())
      ui.text("The yard needs a terminal of 80 by 24.")
    }
  })
}

fn fits(scale: Scale, columns: Size, rows: Size) -> Bool {
  columns >= ledger_column(scale) + ledger.width
    and rows >= grid.height * scale.rows + rows_around_yard
}

fn ledger_column(scale: Scale) -> Size { grid.width * scale.columns + gutter }

fn show_yard(screen: Screen, scale: Scale, columns: Size) {
  game = screen.game()
  show_heading(if screen.page is :replay(_) { "Replay" } else { "Yard" }, game, scale)
  ui.row(gap: gutter, () => {
    board.show(game.yard(), scale, screen.previewed)
    ledger.show(game.yard())
  })

  ui.column(width: :at_most(max_text_width), height: :fill, () => {
    if screen.pane is not :rules {
      guide.show_legend(game.yard(), scale, min(columns, max_text_width))
    }

    ui.column(height: :fixed(3), () => show_news(game))
    match screen.pane {
      :brief => guide.show_paragraph(game.level().brief)
      :hint => guide.show_paragraph("Hint: {game.level().hint}", Style { color: :cyan })
      :rules => guide.show_rules()
    }
  })

  show_footer(screen)
}

fn show_heading(noun: Str, game: Game, scale: Scale) {
  (level, yard) = (game.level(), game.yard())
  spent = level.plan.scoops - yard.scoops
  scoops = if level.plan.scoops == 0 { "none" } else { "●".repeat(yard.scoops) + "○".repeat(spent) }
  score = "Feed {scoops.pad_end(6)} Noises {yard.noises} (par {level.par})"
  title = "{noun} {game.level_index + 1}: {level.title}"
  ui.label("{title.pad_end(ledger_column(scale))}{score}", style: Style { bold: true })
}

fn show_news(game: Game) {
  match game.yard().phase {
    :won => ui.text("{news.praise(game)} Press Enter to go on.", style: Style {
      color: :green,
      bold: true,
    })
    :lost(mishap) =>
      ui.text("{news.mourn(mishap)} Press u to undo.", style: Style { color: :red, bold: true })
    :ready | :rushing(_) | :charging => ui.text(news.latest(game), style: Style { color: :yellow })
  }
}
