import colors { ColorSupport }

// Returns the style that a terminal with this palette is told to draw the sprite in.
fn as_seen(drawn: Sprite, palette: ColorSupport) -> Style {
  var terminal = tui.Pane.new(10, 1, 0)
  runs = [tui.Run { text: drawn.small, style: drawn.style }]
  _ = terminal.push(tui.format_runs(runs, palette))
  terminal.frame(0).runs()[0][0].style
}

test "in 16 colors, the dots on the grass can be seen" {
  grass = as_seen(tile(:grass), :ansi16)
  expect grass.color != grass.background
}

test "in 16 colors, a pig pen isn't colored like the bull's lane" {
  expect as_seen(tile(:pig_pen), :ansi16) != as_seen(lane(:pig_pen, :up), :ansi16)
}
