import colors { ColorSupport }

// Returns the style that a terminal with this palette is told to draw the sprite in.
fn as_seen(drawn: Sprite, palette: ColorSupport) -> Style {
  var terminal = tui.Pane.new(10, 1, 0)
  runs = [tui.Run { text: drawn.small, style: drawn.style }]
  _ = terminal.push(tui.format_runs(runs, palette))
  terminal.frame(0).runs()[0][0].style
}

test "in 16 colors, the dots on the grass can be seen" {
  grass = as_seen(tile(:grass), :ansi16)
  expect grass.color != grass.background
}

test "in 16 colors, a pig pen isn't colored like the bull's lane" {
  expect as_seen(tile(:pig_pen), :ansi16) != as_seen(lane(:pig_pen, :up), :ansi16)
}

test "in any palette, everything can be read, and only the bull and his lane are on their reds" {
  palette = each(ColorSupport.ansi16, ColorSupport.ansi256, ColorSupport.true_color)
  var dangers: List<Sprite> = [bull(:up)], others: List<Sprite> = [cook()]
  for ground in Tile.all {
    dangers.extend([lane(ground, :up), listening_lane(ground, :up, true)])
    others.extend([tile(ground), listening(ground, true), listening(ground, false)])
    others.push(listening_lane(ground, :up, false))
  }

  for kind in Kind.all { others.extend([animal(kind, 0), cook_beside(kind, 0)]) }

  for drawn in dangers + others {
    seen = as_seen(drawn, palette)
    expect seen.color != seen.background
  }

  reds = dangers.map(drawn => as_seen(drawn, palette).background)
  expect others.filter(drawn => reds.has(as_seen(drawn, palette).background)) == []
}
