// The two rows of keys at the foot of a yard or a replay.
part of view

fn show_footer(screen: Screen) {
  earshot = if screen.previewed is some(sound) { "earshot: {sound.name}" } else { "earshot" }
  shared =
    key_runs([("e", earshot), ("h", "hint"), ("?", "rules"), ("Esc", "yards"), ("q", "quit")])
  notice = guide.save_notice(screen.app.has_save_failed)
  (upper, lower) = if screen.page is :replay(replay) {
    at_win: List<Run> = if replay.game.is_won() { key_runs([("Enter", "yards")]) } else { [] }
    (key_runs([("→", "next move"), ("←", "move back")]) + at_win + notice, shared)
  } else {
    moves = key_runs([
      ("←↑↓→", "walk"),
      ("+Shift", "stride"),
      ("g", "gong"),
      ("w", "whistle"),
      ("p", "pail"),
      ("f", "feed"),
      ("s", "shut gate"),
      ("u", "undo"),
    ])
    (moves, key_runs([("r", "restart")]) + shared + notice)
  }

  ui.styled_text(upper, wraps: false)
  ui.styled_text(lower, wraps: false)
}

fn key_runs(keys: [(Str, Str)]) -> List<Run> {
  var runs = List<Run>()
  for (key, meaning) in keys {
    runs.push(Run { text: key, style: Style { color: :cyan, bold: true } })
    runs.push(Run { text: " {meaning}  " })
  }

  runs
}
