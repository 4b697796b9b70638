import ./plan { Plan }

test "the legend puts the right name beside each thing in the yard, and no others" {
  (symbol, expected) = each(
    ('+', "[+] shut gate"),
    ('/', "[ ] open gate"),
    ('X', "|X| mill gate"),
    ('T', "(O) treadmill"),
    ('S', `\_/ supper`),
    ('g', " gt goat pen"),
    ('v', " gs goose pen"),
    ('p', " pg pig pen"),
    ('%', "%%% hedge"),
    ('s', "=H= stile"),
    ('~', "~~~ pond"),
    ('^', `/^\ rocks`),
    ('B', "↓B↓ bull"),
  )
  yard = Plan { map: "@{symbol}" }.build()
  var session = ui.Session.new((80, 1))
  drawn = session.render((edit provider) => with ui.View = edit provider {
    show_legend(yard, :small, 80)
  })

  expect drawn.text().trim_end() == " @  you  {expected}"
}
