import ./helpers { after, move_for }
import ./mind { Mind }
import ./plan { Plan }

// Returns the news of the `final` move, for three goats who trust the gong a little.
fn news_of(map: Str, earlier: Str, final: Char) -> Text {
  start = Plan { map, animals: List.filled(3, (:goat, Mind(gong: 2))), scoops: 1 }.build()
  before = after(start, earlier)
  report(before, move_for(final) else panic("it's a move"), after(before, "{final}"))
}

expect news_of("@...123", "", 'R') == ""
expect news_of("@...123", "", 'p') == "Rattle, rattle. Nobody is close enough to hear."
expect news_of("@...123", "", 'w') == "Fweeet! It's heard by Gt1 and Gt2, but nobody comes."

expect news_of("@.%.123", "", 'g')
  == "BONNNG! That calls Gt1, Gt2 and Gt3. The herd flattens the hedge!"

expect news_of("@.T123X", "", 'g').ends_with("Gt3. The treadmill spins, and the mill gate rises!")
expect news_of("#B##\n@123", "", 'g').ends_with("Gt3. The herd stops the bull!")
expect news_of("@.%.123", "g", 'R') == "No food: less trust in the gong from Gt1, Gt2 and Gt3."

expect news_of("@123", "", 'f') == "Nobody was expecting food, so the feed teaches nothing."

expect news_of("@123", "g", 'f')
  == "Food! More trust in the gong from Gt1 and Gt2. No food: less trust in the gong from Gt3."

expect news_of("@B...123", "", 'p') == "Rattle, rattle. Only the bull is close enough to hear."

test "the news only says that nobody heard a noise if it stirred nobody" {
  (to_goat, to_bull, letter) = (each(2..=11), each(2..=11), each('g', 'w', 'p'))
  start = Plan {
    map: "@{".".repeat(to_goat - 1)}1\n{"#".repeat(to_bull - 1)}B",
    animals: [(:goat, Mind(1, 1, 1))],
    scoops: 1,
  }.build()

  called = after(start, "{letter}")
  is_stirred = called.animals != start.animals or called.bull != start.bull
  of_noise = report(start, move_for(letter) else panic("it's a move"), called)
  expect of_noise.contains("Nobody") == not is_stirred

  of_feed = report(called, :feed, after(called, "f"))
  expect not (is_stirred and of_feed.contains("Nobody") and of_feed.contains("hear"))
}
