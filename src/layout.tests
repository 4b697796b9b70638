import ./helpers { solutions, unwrapped }
import ./levels { levels }

test "the yard is drawn as large as fits" {
  (size, expected) = each(
    ((110, 33), "^..^1"),
    ((109, 33), " . Pg1"),
    ((110, 32), " . Pg1"),
    ((79, 24), "needs a terminal"),
  )
  var player = Player(1, size)
  expect player.screen().contains(expected)
}

test "the heading counts the feed that's left and the noises made" {
  var player = Player(9)
  expect player.screen().contains("Feed ●●●●   Noises 0 (par 9)")
  expect player.press("Lwf").contains("Feed ●●●○   Noises 1 (par 9)")
}

test "nothing is cut off in the smallest terminal for each scale" {
  var player = Player(each(0..levels.size), each((80, 24), (110, 33)))
  expect not player.press(each("", "h", "?e")).contains("…")
  for key in solutions[player.game().level_index].chars {
    expect not player.press("{key}").contains("…")
  }

  expect not player.wait(30).contains("…")
}

test "the rules give every number" {
  var player = Player(0)
  screen = unwrapped(player.press("?"))
  expect screen.contains("gong 9, whistle 5, pail 3.") and screen.contains("Feed reaches 2 steps.")
  expect screen.contains("gains 3 trust in it, up to 9. If it gets no food, it loses 1.")
}

const bull_rule = "He charges when he hears a noise, or your move leaves you in his lane."

test "the rules say when the bull charges" { expect screen_after("?").contains(bull_rule) }

test "the fullest screen has the yard, the ledger, the news, the rules and the keys" {
  (size, scale) = each(((80, 24), Scale.small), ((110, 33), Scale.large))
  var player = Player(9, size)
  screen = player.press("UUgf?")
  fence = if scale is :small { "###" } else { "═╪═╪═" }
  expect screen.count(fence.repeat(grid.width)) == 2 * scale.rows
  player.expect_every_trust()
  expect player.bull_row() == "Bull" and not screen.contains("…")
  for wanted in [
    "[n] will follow ? expects food",
    "♪ in earshot * in reach of feed",
    "Food! More trust in the gong from Gt1 and Gt2. No food: less trust in the gong from Pg5.",
    "The feed didn't reach Gs3 and Gs4.",
    "HEAR Steps",
    "LEARN Feed",
    "RUN An animal",
    "HERD 3 who touch",
    "BULL {bull_rule}",
    "WIN Have every kind in its own pen, with nobody in the supper.",
    "f feed s shut gate",
    "Esc yards q quit",
  ] {
    expect unwrapped(screen).contains(wanted)
  }
}

test "all four sentences of a scoop's news fit between the fullest ledger and the rules" {
  var player = Player(9, each((80, 24), (110, 33)))
  screen = unwrapped(player.press("wfUwfUUwfDDDLwf?"))
  told = player.news()
  expect told.count(".") == 4 and screen.contains(told) and not screen.contains("…")
}
