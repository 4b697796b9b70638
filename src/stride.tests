import ./ground { Tile }
import ./helpers { after, solutions, stride_by_steps }
import ./levels { levels }
import ./mind { Mind }
import ./plan { Plan }

test "a stride goes up to three steps, and stops short of whatever is in the way" {
  (map, expected) = each(
    ("@....", 3),
    ("@s/T.", 3),
    ("@..#", 2),
    ("@..+.", 2),
    ("@.+..", 1),
    ("@+...", 1),
    ("@#...", 1),
    ("@..B.", 2),
    ("...B.\n@....", 2),
    ("..B..\n@....", 1),
    (".B...\n@....", 1),
    ("B....\n@....", 3),  // She leaves his lane.
    ("..B..\n@.s..", 3),  // His lane ends before a stile.
    ("............@..", 2),
    ("..............@", 1),
  )
  expect length(Plan { map }.build(), :right) == expected
}

test "animals don't stop a stride, and a herd doesn't let it into the bull's lane" {
  (map, expected) = each(("@123.", 3), ("..B.\n.123\n@...", 1), (".B..\n123.\n@...", 1))
  yard = Plan { map, animals: [(:goat, Mind()), (:goat, Mind()), (:goat, Mind())] }.build()
  expect length(yard, :right) == expected
}

test "a stride over any ground is as long as one that's taken a step at a time" {
  var row = "@....".char_list()
  row[each(1..=3)] = each(Tile.all).symbol
  yard = Plan { map: row.map(symbol => "{symbol}").join("") }.build()
  (_, steps) = stride_by_steps(yard, :right) catch _ { (yard, 1) }  // A refused step is its last.
  expect length(yard, :right) == steps
}

test "so is a stride from anywhere on the way to a win" {
  level = each(0..levels.size)
  var yard = levels[level].start()
  for letter in solutions[level].chars {
    for direction in Direction.all {
      (_, steps) = stride_by_steps(yard, direction) catch _ { (yard, 1) }
      expect length(yard, direction) == steps
    }

    yard = after(yard, "{letter}")
  }
}
