import ./helpers { after, first_win, move_for, solutions, unwrapped }
import ./levels { LevelIndex }
import ./mind { Mind, Trust }
import ./plan { Plan }
import ./view { Player, screen_after }

// Returns the news of the `final` move, for three goats who trust the gong a little.
fn news_of(map: Str, earlier: Str, final: Char) -> Text {
  start = Plan { map, animals: List.filled(3, (:goat, Mind(gong: 2))), scoops: 1 }.build()
  before = after(start, earlier)
  report(before, move_for(final), after(before, "{final}"))
}

expect news_of("@...123", "", 'R') == ""
expect news_of("@...123", "", 'p') == "Rattle, rattle. Nobody is close enough to hear."
expect news_of("@...123", "", 'w') == "Fweeet! It's heard by Gt1 and Gt2, but nobody comes."

expect news_of("@.%.123", "", 'g')
  == "BONNNG! That calls Gt1, Gt2 and Gt3. The herd flattens the hedge!"

expect news_of("@.T123X", "", 'g').ends_with("Gt3. The treadmill spins, and the mill gate rises!")
expect news_of("#B##\n@123", "", 'g').ends_with("Gt3. The herd stops the bull!")
expect news_of("@.%.123", "g", 'R') == "No food: less trust in the gong from Gt1, Gt2 and Gt3."

expect news_of("@123", "", 'f') == "Nobody was expecting food, so the feed teaches nothing."

expect news_of("@123", "g", 'f')
  == "Food! More trust in the gong from Gt1 and Gt2. No food: less trust in the gong from Gt3."

expect news_of("@B...123", "", 'p') == "Rattle, rattle. Only the bull is close enough to hear."

test "the news only says that nobody heard a noise if it stirred nobody" {
  (to_goat, to_bull, letter) = (each(2..=11), each(2..=11), each('g', 'w', 'p'))
  start = Plan {
    map: "@{".".repeat(to_goat - 1)}1\n{"#".repeat(to_bull - 1)}B",
    animals: [(:goat, Mind(1, 1, 1))],
    scoops: 1,
  }.build()

  called = after(start, "{letter}")
  is_stirred = called.animals != start.animals or called.bull != start.bull
  of_noise = report(start, move_for(letter), called)
  expect of_noise.contains("Nobody") == not is_stirred

  of_feed = report(called, :feed, after(called, "f"))
  expect not (is_stirred and of_feed.contains("Nobody") and of_feed.contains("hear"))
}

// Returns each sentence that names this animal, without the names.
fn said_of(tag: Str, news: Str) -> List<Text> {
  news.split('.')
    .filter(sentence => sentence.contains(tag))
    .map(sentence => { Text(sentence.cut_text("Gt").0.trim()) })
}

test "a scoop's news is true of all who expected food, and a step's only tells of lost trust" (
  trusts: [Trust; 6],
) {
  for (letter, sound) in [("g", Sound.gong), ("w", Sound.whistle), ("p", Sound.pail)] {
    // Two goats are in reach of the feed, one only if it comes, and the rest are fenced off.
    start = Plan {
      map: "1@2#3.#4...5\n....#\n..6.#",
      animals: trusts.map(trust => (:goat, Mind(trust, trust, trust))),
      scoops: 1,
    }.build()

    called = after(start, letter)
    of_scoop = report(called, :feed, after(called, "f"))
    of_step = report(called, :walk(:down), after(called, "D"))
    faded = "No food: less trust in the {sound.name} from"
    for index, goat in called.animals {
      (tag, is_expecting) = (art.tag(:goat, index), goat.mind.heard is not none)
      truth: List<Text> = match (is_expecting, called.can_reach_feed(goat), trusts[index]) {
        (false, _, _) => []
        (true, true, 9) => ["Food, but trust in the {sound.name} is already 9 for"]
        (true, true, _) => ["Food! More trust in the {sound.name} from"]
        (true, false, 0) => ["The feed didn't reach"]
        (true, false, _) => [faded]
      }

      expect said_of(tag, of_scoop) == truth
      expect said_of(tag, of_step) == if is_expecting and trusts[index] > 0 { [faded] } else { [] }
    }
  }
}

test "the news of a scoop goes from those who gained to those it didn't reach" {
  start = Plan {
    map: "12#3@4",
    animals: [0, 1, 9, 8].map(trust => (:goat, Mind(gong: trust))),
    scoops: 1,
  }.build()

  expect report(after(start, "g"), :feed, after(start, "gf"))
    == [
      "Food! More trust in the gong from Gt4.",
      "Food, but trust in the gong is already 9 for Gt3.",
      "No food: less trust in the gong from Gt2.",
      "The feed didn't reach Gt1.",
    ].join(" ")
}

// The news on the whole screen, as the game is played.

test "a refused move says why" { expect screen_after("s").contains("no open gate") }

test "the news tells of lessons, losses and wins" {
  expect screen_after("gf").contains("More trust in the gong from Pg1 and Pg2")
  expect screen_after("gfUUURRRRRDDDgR").contains("supper is ruined")
  var player = Player()
  _ = player.press(solutions[1])
  expect player.wait(30).contains("That took 4 noises, which is par.")
}

test "the news of a scoop names each animal that was expecting food" {
  (level, keys, sentences): (LevelIndex, Str, List<Text>) = each(
    (0, "gf", ["The feed didn't reach Gt1 and Gt2."]),
    (0, "Rgf", ["Food! More trust in the gong from Gt2.", "The feed didn't reach Gt1."]),
    (
      9,
      "UUwfwfwf",
      [
        "Food, but trust in the whistle is already 9 for Gt1 and Gt2.",
        "The feed didn't reach Gs3.",
      ],
    ),
    (
      9,
      "UUgf",
      [
        "Food! More trust in the gong from Gt1 and Gt2.",
        "No food: less trust in the gong from Pg5.",
        "The feed didn't reach Gs3 and Gs4.",
      ],
    ),
  )
  var player = Player(level)
  screen = player.press(keys)
  expect player.news() == sentences.join(" ")
  expect unwrapped(screen).contains(sentences.join(" "))
}

test "a step after a noise that nobody trusts is no news" {
  var player = Player(0)
  _ = player.press("gR")
  expect player.news() == ""
}

test "a win over par says so, and earns no star" {
  var player = Player(0)
  _ = player.press("p{first_win}")
  expect player.wait(30).contains("That took 4 noises, and par is 3.")
  expect player.press("\x1b").lines().any(line => line.trim_end().ends_with("won with 4 noises"))
}

test "a loss to the bull says whom he caught, and Enter doesn't go on from it" {
  (level, keys, expected) = each((7, "RRR", "The bull tosses you"), (7, "RRg", "chases it off"))
  var player = Player(level)
  _ = player.press(keys)
  ending = player.wait(40)
  expect ending.contains(expected) and player.press("\r") == ending
}
