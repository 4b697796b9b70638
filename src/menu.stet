// The title page, where the player chooses a yard.
import extra/term_ui as ui
import extra/tui { Run, Style }
import ./app { App }
import ./guide
import ./levels { LevelIndex, levels }
import ./progress { Progress }

const banner = [
  `╤══╤═══╤══╤                                    `,
  `│  ╭┴─┴╮  │    T H E   D I N N E R   G O N G   `,
  `│ (( o )) │                                    `,
  `│  ╰───╯  │    They learn what your noises mean.`,
  `┴         ┴                                    `,
]

const story = """
  You're the new ranch cook, with a gong, a whistle, a rattling pail and a little feed. Get every
  animal into its own pen, and keep them all out of the ranch hands' supper.
  """

const ending = """
  Every animal on the ranch is home, and the hands eat in peace. They've taken to running at the
  sound of the gong themselves. Is there a ★ for par beside every yard?
  """

// Returns the yard that's selected once the list has handled its keys.
pub fn show(app: App, selected: LevelIndex) -> LevelIndex {
  progress = app.progress
  var chosen = selected
  ui.column(width: :at_most(80), height: :fill, gap: 1, padding: (2, 1), () => {
    ui.column(() => {
      for line in banner { ui.label(line, style: Style { color: :yellow, bold: true }) }
    })

    guide.show_paragraph(if has_won_all(progress) { ending } else { story })
    chosen = ui.list("yards", levels.size, selected, index => ui.label(entry(progress, index)))
    keys: List<Run> = [
      Run {
        text: "↑↓ choose   Enter play   v replay best win   q quit   ",
        style: Style { dim: true },
      },
    ]
    ui.styled_text(keys + guide.save_notice(app.has_save_failed), wraps: false)
  })

  chosen
}

fn has_won_all(progress: Progress) -> Bool {
  every index in 0..levels.size { progress.best(index) is not none }
}

fn entry(progress: Progress, index: LevelIndex) -> Text {
  level = levels[index]
  var record = List<Text>()
  if progress.best(index)?.noises is some(noises) {
    record.push("won with {noises} noises{if noises <= level.par { " ★" } else { "" }}")
  }

  if progress.game(index).is_in_play() { record.push("in play") }
  "{"{index + 1}".pad_start(2)}  {level.title.pad_end(22)}par {level.par}   {record.join(", ")}"
}
