import ./helpers { after, move_for }
import ./mind { Mind }
import ./plan { Plan }

// Returns the news of the `final` move, for three goats who trust the gong a little.
fn news_of(map: Str, earlier: Str, final: Char) -> Text {
  start = Plan { map, animals: List.filled(3, (:goat, Mind(gong: 2))), scoops: 1 }.build()
  before = after(start, earlier)
  report(before, move_for(final) else panic("it's a move"), after(before, "{final}"))
}

expect news_of("@...123", "", 'R') == ""
expect news_of("@...123", "", 'p') == "Rattle, rattle. Nobody is close enough to hear."
expect news_of("@...123", "", 'w') == "Fweeet! It's heard by Gt1 and Gt2, but nobody comes."

expect news_of("@.%.123", "", 'g')
  == "BONNNG! That calls Gt1, Gt2 and Gt3. The herd flattens the hedge!"

expect news_of("@.T123X", "", 'g').ends_with("Gt3. The treadmill spins, and the mill gate rises!")
expect news_of("#B##\n@123", "", 'g').ends_with("Gt3. The herd stops the bull!")
expect news_of("@.%.123", "g", 'R') == "No food: less trust in the gong from Gt1, Gt2 and Gt3."

expect news_of("@123", "", 'f') == "Nobody had just heard a noise, so the feed teaches nothing."

expect news_of("@123", "g", 'f')
  == "Food! More trust in the gong from Gt1 and Gt2. No food: less trust in the gong from Gt3."

expect news_of("@B...123", "", 'p') == "Rattle, rattle. Only the bull is close enough to hear."
