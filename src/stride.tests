import ./ground { Tile }
import ./helpers { after, first_win, first_win_by_strides, solutions, stride_by_steps }
import ./levels { LevelIndex, levels }
import ./mind { Mind }
import ./plan { Plan }
import ./save_format
import ./view { Player }

test "a stride goes up to three steps, and stops short of whatever is in the way" {
  (map, expected) = each(
    ("@....", 3),
    ("@s/T.", 3),
    ("@..#", 2),
    ("@..+.", 2),
    ("@.+..", 1),
    ("@+...", 1),
    ("@#...", 1),
    ("@..B.", 2),
    ("...B.\n@....", 2),
    ("..B..\n@....", 1),
    (".B...\n@....", 1),
    ("B....\n@....", 3),  // She leaves his lane.
    ("..B..\n@.s..", 3),  // His lane ends before a stile.
    ("............@..", 2),
    ("..............@", 1),
  )
  expect length(Plan { map }.build(), :right) == expected
}

test "animals don't stop a stride, and a herd doesn't let it into the bull's lane" {
  (map, expected) = each(("@123.", 3), ("..B.\n.123\n@...", 1), (".B..\n123.\n@...", 1))
  yard = Plan { map, animals: [(:goat, Mind()), (:goat, Mind()), (:goat, Mind())] }.build()
  expect length(yard, :right) == expected
}

test "a stride over any ground is as long as one that's taken a step at a time" {
  var row = "@....".char_list()
  row[each(1..=3)] = each(Tile.all).symbol
  yard = Plan { map: row.map(symbol => "{symbol}").join("") }.build()
  (_, steps) = stride_by_steps(yard, :right) catch _ { (yard, 1) }  // A refused step is its last.
  expect length(yard, :right) == steps
}

test "so is a stride from anywhere on the way to a win" {
  level = each(0..levels.size)
  var yard = levels[level].start()
  for letter in solutions[level].chars {
    for direction in Direction.all {
      (_, steps) = stride_by_steps(yard, direction) catch _ { (yard, 1) }
      expect length(yard, direction) == steps
    }

    yard = after(yard, "{letter}")
  }
}

// Strides on the whole screen, as the game is played.

test "strides cross the first yard, and u takes back the last one that wasn't refused" {
  var player = Player(0)
  _ = player.press(">")
  expect player.walked() == (3, 0)
  expect player.yard().cook == player.yard().animals[1].at
  _ = player.press(">>>")
  expect player.walked() == (12, 0) and player.news() == ""
  expect player.press(">").contains("You can't walk there.") and player.walked() == (12, 0)
  _ = player.press("u")
  expect player.walked() == (9, 0)
}

test "a stride stops at a fence with no complaint, and is undone apart from the step before it" {
  var player = Player(0)
  _ = player.press("DV")
  expect player.walked() == (0, 3) and player.news() == ""
  _ = player.press("u")
  expect player.walked() == (0, 1)
  _ = player.press("u")
  expect player.walked() == (0, 0)
}

test "one stride stops short of a gate, the next opens it, and the next goes through" {
  var player = Player(1)
  expect player.press("UURRRRDD>").contains(" @ [+]") and player.walked() == (6, 0)
  expect player.press(">").contains(" @ [ ]") and player.walked() == (6, 0)
  expect player.press(">").contains("[ ] pg @  pg###") and player.walked() == (9, 0)
}

test "one stride stops short of the bull's lane, and the next ends in it" {
  var player = Player(7)
  _ = player.press(">")
  at_edge = player.wait(10)
  expect player.walked() == (2, 0) and player.yard().bull == levels[7].start().bull
  _ = player.press(">")
  expect player.walked() == (3, 0) and player.yard().phase == :charging
  expect player.wait(10).contains("The bull tosses you") and player.walked() == (3, 0)
  expect player.press("u") == at_edge and player.walked() == (2, 0)
}

test "a stride skips a rush, and its news is that of its first step" {
  var player = Player(0)
  _ = player.press("RRgfRRg")
  expect player.yard().is_in_motion()
  screen = player.press(">")
  expect player.walked() == (7, 0) and not player.yard().is_in_motion()
  expect screen.contains("Gt1 goat  ♪[2]  ") and screen.contains("Gt2 goat  ♪[2]  ")
  expect player.news() == "No food: less trust in the gong from Gt1 and Gt2."
  expect screen.contains(player.news())

  undone = player.press("u")
  expect undone.contains("Gt1 goat  ♪[3]? ") and undone.contains("Gt2 goat  ♪[3]? ")
  expect player.walked() == (4, 0)
}

test "a stride skips a charge, and then counts as any move does" {
  (level, keys, expected): (LevelIndex, Str, Str) = each((7, "UUUUp", "DDD"), (7, "RRR", "D"))
  var strider = Player(level), walker = Player(level)
  _ = (strider.press(keys), walker.press(keys))
  expect strider.yard().is_in_motion()
  expect strider.press("V") == walker.press(expected)
}

test "a win with strides is kept and replayed as single steps" {
  var player = Player(0)
  _ = player.press(first_win_by_strides)
  expect player.wait(30).contains("Everybody's home")
  expect save_format.format(player.state.app.progress).ends_with("best 1 {first_win}\n")
  _ = player.press("\x1b")
  _ = player.press("v")
  for _ in 0..16 {
    expect not player.game().is_won()
    before = player.screen()
    expect player.press("^V<>>") == before
    _ = player.press("R")
  }

  expect player.game().is_won()
}

test "Shift with an arrow does nothing on the menu" {
  var player = Player(each(0, 4))
  listed = player.press("\x1b")
  before = copy player.state
  expect player.press(each("^", "V", "<", ">")) == listed and player.state == before
}
