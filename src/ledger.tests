import ./animal { Kind }
import ./art { Scale }
import ./ground { Tile }
import ./helpers { after }
import ./levels { LevelIndex, levels }
import ./mind { Mind, Trust }
import ./plan { Plan }
import ./view { Player, screen_after, shown_trusts }
import ./widgets { render }

// Returns the rows between the heading and the key.
fn rows_of(yard: Yard) -> List<Text> {
  drawn = render(:ledger(yard), width, 12).text()
  lines = drawn.lines()
  key = lines.find_where(line => line.starts_with("[n]")) else panic("the ledger has a key")
  lines[1..key].map(line => Text(line.trim_end()))
}

fn lone(kind: Kind, mind: Mind, map: Str) -> Yard {
  Plan { map, animals: [(kind, mind)], scoops: 1 }.build()
}

fn row_of(mind: Mind, map: Str, letters: Str = "") -> Text {
  rows_of(after(lone(:goat, mind, map), letters))[0]
}

test "each trust is under its sound, and every sound that the animal follows is in brackets" {
  (mind, expected) = each(
    (Mind(0, 0, 0), "Gt1 goat    0     0     0"),
    (Mind(9, 2, 1), "Gt1 goat   [9]    2     1"),
    (Mind(1, 2, 0), "Gt1 goat    1    [2]    0"),
    (Mind(0, 0, 1), "Gt1 goat    0     0    [1]"),
    (Mind(3, 3, 1), "Gt1 goat   [3]   [3]    1"),
    (Mind(3, 1, 3), "Gt1 goat   [3]    1    [3]"),
    (Mind(0, 4, 4), "Gt1 goat    0    [4]   [4]"),
    (Mind(5, 5, 5), "Gt1 goat   [5]   [5]   [5]"),
  )
  expect row_of(mind, "@.........1") == expected
}

test "the brackets allow for trust that the next noise will fade" {
  (mind, expected) = each(
    (Mind(1, 0, 0), "Gt1 goat  ♪ 1 ? ♪ 0   ♪ 0"),
    (Mind(3, 3, 0), "Gt1 goat  ♪ 3 ? ♪[3]  ♪ 0"),
    (Mind(3, 2, 0), "Gt1 goat  ♪[3]? ♪[2]  ♪ 0"),
  )
  expect row_of(mind, "@##1", "g") == expected
}

test "a note marks each sound that would carry to the animal" {
  (steps, expected) = each(
    (3, "Gt1 goat  ♪ 0   ♪ 0   ♪ 0"),
    (4, "Gt1 goat  ♪ 0   ♪ 0     0"),
    (5, "Gt1 goat  ♪ 0   ♪ 0     0"),
    (6, "Gt1 goat  ♪ 0     0     0"),
    (9, "Gt1 goat  ♪ 0     0     0"),
    (10, "Gt1 goat    0     0     0"),
  )
  expect row_of(Mind(), "@{"#".repeat(steps - 1)}1") == expected
}

test "a question mark is beside the sound that the animal has just heard, until the next move" {
  expect row_of(Mind(), "@..1", "g") == "Gt1 goat  ♪ 0 ? ♪ 0   ♪ 0"
  expect row_of(Mind(), "@..1", "w") == "Gt1 goat  ♪ 0   ♪ 0 ? ♪ 0"
  expect row_of(Mind(), "@..1", "p") == "Gt1 goat  ♪ 0   ♪ 0   ♪ 0 ?"
  expect not row_of(Mind(), "@...1", each("p", "gf")).has('?')
}

test "a star marks an animal two steps away only if it has a way to the feed" {
  expect row_of(Mind(), each("@1", "@.1", "@/1", "@^1", "@#\n.1")).ends_with("*")
  expect not row_of(Mind(), each("@#1", "@+1", "@X1", "@%1", "@~1", "@#\n#1", "@..1")).has('*')
}

test "a star marks just the animals that feed would teach" {
  between = each(Tile.all).symbol
  yard = lone(each(Kind.all), Mind(), each("@{between}1", "@{between}\n#1"))
  expect rows_of(yard)[0].has('*') == (after(yard, "gf").animals[0].mind.trust(:gong) > 0)
}

test "an animal is marked as penned only in its own kind's pen" {
  animals: List<(Kind, Mind)> = [(:goose, Mind(gong: 2)), (:pig, Mind(gong: 2)), (:goat, Mind())]
  expect rows_of(after(Plan { map: "@vv12.3", animals }.build(), "g")) == [
    "Gs1 goose ♪[2]? ♪ 0   ♪ 0   * pen",
    "Pg2 pig   ♪[2]? ♪ 0   ♪ 0   *",
    "Gt3 goat  ♪ 0 ?   0     0",
  ]
}

test "the brackets foretell who is called, whatever an animal trusts and has just heard" (
  gong: Trust,
  whistle: Trust,
  pail: Trust,
) {
  // The fence keeps the goat where it is, in earshot of everything.
  start = lone(:goat, Mind(gong, whistle, pail), "@#1")
  for earlier in ["", "g", "w", "p", "gw", "pf"] {
    yard = after(start, earlier)
    cells = rows_of(yard)[0].split_text("♪").list()
    for index, letter in ["g", "w", "p"] {
      expect cells[index + 1].has('[') == after(yard, letter).animals[0].mind.is_called()
    }
  }
}

test "the brackets foretell who comes, whatever an animal trusts" (
  gong: Trust,
  whistle: Trust,
  pail: Trust,
) {
  yard = lone(:goat, Mind(gong, whistle, pail), "@..1")
  cells = rows_of(yard)[0].split_text("♪").list()
  for index, letter in ["g", "w", "p"] {
    has_come = after(yard, letter).animals[0].at != yard.animals[0].at
    expect cells[index + 1].has('[') == has_come
  }
}

test "a yard with no bull has no row for him" {
  expect rows_of(lone(:goat, Mind(), "@1")).size == 1
}

test "a note in the bull's row foretells just the noises that he charges at" {
  (across, down) = (each(0..=10), each(0..=6))

  // He faces a fence, so only a noise can rouse him, and then he turns round.
  map = "#\nB\n{"#\n".repeat(down)}{"#".repeat(across)}@1"
  yard = Plan { map, animals: [(:goat, Mind(1, 1, 1))], bull_faces: :up }.build()
  cells = ["g", "w", "p"].map(letter => {
    if after(yard, letter).bull != yard.bull { "♪     " } else { "      " }
  })

  expect rows_of(yard)[1..] == ["Bull      {cells.join("")}".trim_end()]
}

// The ledger on the whole screen, as the game is played.

test "the ledger follows an animal's training" {
  expect screen_after("").contains("Pg1 pig   ♪ 0   ♪[2]  ♪ 0   *")
  expect screen_after("g").contains("Pg1 pig   ♪ 0 ? ♪[2]  ♪ 0   *")
  expect screen_after("gf").contains("Pg1 pig   ♪[3]  ♪ 2   ♪ 0   *")
}

test "every trust is on the screen, whatever is pressed" (
  level: LevelIndex,
  choices: List<u8>,
  scale: Scale?,
) {
  size = match scale {
    none => (40, 12)
    some(:small) => (80, 24)
    some(:large) => (110, 33)
  }

  var player = Player(level, size)
  keys = "UDLR^V<>gwpfsureh?".char_list()
  for choice in choices.first_items(25) {
    _ = player.press("{keys[choice % keys.size]}")
    player.expect_every_trust()
  }
}

test "the ledger of every yard fits in 33 by 8" {
  var player = Player(each(0..levels.size), (33, 8))
  player.expect_every_trust()
}

test "the notice about a small terminal doesn't take an animal's row" {
  var player = Player(9, (40, 7))
  expect shown_trusts(player.screen(), :pig, 5) == [3, 0, 0]
}

test "every trust is shown in any terminal with room for the heading and a row for each animal" {
  level = each(0, 2, 4, 9)  // one yard for each number of animals
  animals = levels[level].start().animals
  var player = Player(level, (each(28, 33, 38, 79, 80, 110), each(animals.size + 1..=34)))
  player.expect_every_trust()
}

test "the fullest ledger keeps every trust at 28 by 7" {
  var player = Player(9, (28, 7))
  _ = player.press("UUgf?")
  player.expect_every_trust()
}

test "the bull's row marks the noises that would reach him" {
  (level, keys, expected) = each(
    (8, "", "Bull      ♪"),
    (8, "L", "Bull      ♪"),
    (8, "UR", "Bull      ♪"),
    (8, "LD", "Bull"),
    (8, "URR", "Bull      ♪     ♪"),
    (8, "URRUU", "Bull      ♪     ♪     ♪"),
    (7, "UUUU", "Bull      ♪     ♪     ♪"),
    (7, "UUUUp", "Bull      ♪"),
    (7, "UUUUpu", "Bull      ♪     ♪     ♪"),
  )
  var player = Player(level)
  _ = player.press(keys)
  _ = player.wait(30)
  expect player.bull_row() == expected
}

test "the bull's row is shown in any terminal with room for it, and never takes an animal's" {
  level = each(7, 8, 9)
  animals = levels[level].start().animals
  rows = each(animals.size + 1..=34)
  var player = Player(level, (each(28, 33, 79, 80, 110), rows))
  expect player.bull_row() == if rows > animals.size + 1 { some("Bull      ♪") } else { none }

  player.expect_every_trust()
}
