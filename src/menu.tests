import ./helpers { first_win, menu_record, solutions }
import ./view { Player }

test "the menu lists every yard, and Enter starts the chosen one" {
  var player = Player()
  listed = player.press("\x1b")
  expect levels.all(level => listed.contains(level.title)) and not listed.contains("…")
  expect player.press("DD\r").contains("Yard 4: Old Habits")
}

test "the menu says that a yard is in play if it isn't won, and differs from its start" {
  (level, keys, expected): (LevelIndex, Str, Str) = each(
    (0, "R", "par 3   in play"),
    (0, "Rru", "par 3   in play"),
    (8, "Lg", "par 7   in play"),
    (0, "", "par 3"),
    (0, "Ru", "par 3"),
    (0, "Rr", "par 3"),
    (0, "RL", "par 3"),
    (0, first_win, "par 3   won with 3 noises ★"),
    (0, "{first_win}u", "par 3   won with 3 noises ★, in play"),
  )
  var player = Player(level)
  expect menu_record(player.press("{keys}\x1b"), level) == expected
}

test "a win counts even if the player leaves during its last rush" {
  var player = Player(0)
  _ = player.press(first_win)
  _ = player.wait(each(0, 2))
  expect player.yard().is_in_motion()
  expect player.press("\x1b").lines().any(line => {
    line.contains("First Day") and line.trim_end().ends_with("won with 3 noises ★")
  })
}

// Wins each of these yards, and expects the menu to go on telling the story.
fn expect_no_ending(won: [LevelIndex]) {
  var player = Player(0)
  for level in won {
    player.enter(level)
    _ = player.press(solutions[level])
  }

  listed = player.press("\x1b")
  expect listed.count("won with") == won.size
  expect listed.contains("You're the new ranch cook")
  expect not listed.contains("Every animal on the ranch is home")
}

test "the ending doesn't come with one yard won" { expect_no_ending([each(0..levels.size)]) }

test "the ending doesn't come with any one yard left to win" {
  var won: List<LevelIndex> = List.filled_by(levels.size, level => level)
  _ = won.remove(each(0..levels.size))
  expect_no_ending(won)
}

test "the whole game can be played through" {
  var player = Player(0)
  for solution in solutions { _ = player.press("{solution}\r") }
  expect player.screen().contains("the hands eat in peace")
  expect player.screen().count("noises ★") == levels.size
  player.state.app.note_failed_save()
  expect player.screen().contains("Not saved") and player.screen().count("noises ★") == levels.size
}
