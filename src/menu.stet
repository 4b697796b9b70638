// The title page, where the player chooses a yard.
import extra/term_ui as ui
import extra/tui { Style }
import ./app { App }
import ./levels { LevelIndex, levels }

const banner = [
  `╤══╤═══╤══╤                                    `,
  `│  ╭┴─┴╮  │    T H E   D I N N E R   G O N G   `,
  `│ (( o )) │                                    `,
  `│  ╰───╯  │    They learn what your noises mean.`,
  `┴         ┴                                    `,
]

const story = """
  You're the new ranch cook, with a gong, a whistle, a rattling pail and a little feed. Get every
  animal into its own pen, and keep them all out of the ranch hands' supper.
  """

const ending = """
  Every animal on the ranch is home, and the hands eat in peace. They've taken to running at the
  sound of the gong themselves. Is there a ★ for par beside every yard?
  """

// Returns the yard that's selected once the list has handled its keys.
pub fn show(app: App, selected: LevelIndex) -> LevelIndex {
  var chosen = selected
  ui.column(width: :at_most(80), height: :fill, gap: 1, padding: (2, 1), () => {
    ui.column(() => {
      for line in banner { ui.label(line, style: Style { color: :yellow, bold: true }) }
    })

    ui.text((if has_won_all(app) { ending } else { story }).replace("\n", " "))
    chosen = ui.list("yards", levels.size, selected, index => ui.label(entry(app, index)))
    ui.label("↑↓ choose   Enter play   q quit", style: Style { dim: true })
  })

  chosen
}

fn has_won_all(app: App) -> Bool {
  every index in 0..levels.size { app.best(index) is not none }
}

fn entry(app: App, index: LevelIndex) -> Text {
  level = levels[index]
  record = match app.best(index) {
    some(noises) => "won with {noises} noises{if noises <= level.par { " ★" } else { "" }}"
    none => ""
  }

  "{"{index + 1}".pad_start(2)}  {level.title.pad_end(22)}par {level.par}   {record}"
}
