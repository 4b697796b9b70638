import ./helpers { after, unwrapped }
import ./mind { Mind }
import ./plan { Plan }
import ./widgets { render }

test "the legend puts the right name beside each thing in the yard, and no others" {
  (symbol, expected) = each(
    ('+', "[+] shut gate"),
    ('/', "[ ] open gate"),
    ('X', "|X| mill gate"),
    ('T', "(O) treadmill"),
    ('S', `\_/ supper`),
    ('g', " gt goat pen"),
    ('v', " gs goose pen"),
    ('p', " pg pig pen"),
    ('%', "%%% hedge"),
    ('s', "=H= stile"),
    ('~', "~~~ pond"),
    ('^', `/^\ rocks`),
    ('B', "↓B↓ bull"),
  )
  yard = Plan { map: "@{symbol}" }.build()
  expect render(:legend(yard, :small), 80, 1).text().trim_end() == " @  you  {expected}"
}

// Returns what a goat who trusts nothing makes of these moves, from this many steps away.
fn mind_after(steps: Size, letters: Str) -> Mind {
  plan = Plan { map: "@{".".repeat(steps - 1)}1", animals: [(:goat, Mind())], scoops: 12 }
  after(plan.build(), letters).animals[0].mind
}

test "the numbers in the rules are the ones that are found by playing" {
  rules = unwrapped(render(:rules, 80, 12).text())

  var gong = 0, whistle = 0, pail = 0, feed = 0
  for steps in 1..=14 {
    if mind_after(steps, "g").heard is not none { gong = steps }
    if mind_after(steps, "w").heard is not none { whistle = steps }
    if mind_after(steps, "p").heard is not none { pail = steps }
    if mind_after(steps, "gf").trust(:gong) > 0 { feed = steps }
  }

  expect rules.contains("gong {gong}, whistle {whistle}, pail {pail}.")
  expect rules.contains("Feed reaches {feed} steps.")

  gained = mind_after(1, "gf").trust(:gong)
  most = mind_after(1, "gf".repeat(12)).trust(:gong)
  lost = gained - mind_after(1, "gfgw").trust(:gong)
  expect rules.contains("gains {gained} trust in it, up to {most}.")
  expect rules.contains("If it gets no food, it loses {lost}.")
}
