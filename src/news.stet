// Tells the player what a move did, and above all who learned what.
import ./animal { Animal }
import ./art
import ./mind { Sound }
import ./yard { Feat, Mishap, Move, Refusal, Yard }

pub table explain(refusal: Refusal) -> Str {
  :in_the_way      => "You can't walk there."
  :no_gate_to_shut => "There's no open gate beside you with nobody in it."
  :no_feed         => "The feed is all gone."
  :not_her_turn    => "This yard is over."
}

pub table mourn(mishap: Mishap) -> Str {
  :supper_ruined     => "CRASH! Beans everywhere. The hands' supper is ruined."
  :cook_tossed       => "OOF! The bull tosses you into the water trough."
  :animal_chased_off => "One animal is no match for the bull, who chases it off the ranch."
}

table cheer(feat: Feat) -> Str {
  :flattened_hedge  => "The herd flattens the hedge!"
  :turned_treadmill => "The treadmill spins, and the mill gate rises!"
  :blocked_bull     => "The herd stops the bull!"
}

table noise(sound: Sound) -> Str {
  :gong    => "BONNNG!"
  :whistle => "Fweeet!"
  :pail    => "Rattle, rattle."
}

// `now` is the yard at any beat since the move.
pub fn report(before: Yard, move: Move, now: Yard) -> Text {
  var sentences = List<Text>()
  if before.animals.first_where(animal => animal.mind.heard is not none)?.mind.heard
      is some(sound) {
    sentences.append(lessons(before, now, sound))
  } else if move is :feed {
    sentences.push("Nobody was expecting food, so the feed teaches nothing.")
  }

  if move is :call(sound) {
    sentences.push("{noise(sound)} {answer(before, now, sound)}")
  }

  for feat in now.feats { sentences.push(cheer(feat)) }
  sentences.join(" ")
}

// Says how trust in the previous move's sound has changed.
fn lessons(before: Yard, now: Yard, sound: Sound) -> List<Text> {
  changes = List.filled_by(
    now.animals.size,
    index => now.animals[index].mind.trust(sound) - before.animals[index].mind.trust(sound),
  )
  var sentences = List<Text>()
  if tags_where(now, (index, _) => changes[index] > 0) is some(tags) {
    sentences.push("Food! More trust in the {sound.name} from {tags}.")
  }

  if tags_where(now, (index, _) => changes[index] < 0) is some(tags) {
    sentences.push("No food: less trust in the {sound.name} from {tags}.")
  }

  sentences
}

fn answer(before: Yard, now: Yard, sound: Sound) -> Text {
  if tags_where(now, (_, animal) => animal.mind.is_called()) is some(tags) {
    "That calls {tags}."
  } else if tags_where(now, (_, animal) => animal.mind.heard is not none) is some(tags) {
    "It's heard by {tags}, but nobody comes."
  } else if before.bull is some(bull) and before.is_in_earshot(bull.at, sound) {
    "Only the bull is close enough to hear."
  } else {
    "Nobody is close enough to hear."
  }
}

// Lists animals as in "Gt1, Gt2 and Pg3", or returns none if there aren't any.
fn tags_where(yard: Yard, is_wanted: fn(Size, Animal) -> Bool) -> Text? {
  var tags = List<Text>()
  for index, animal in yard.animals {
    if is_wanted(index, animal) { tags.push(art.tag(animal.kind, index)) }
  }

  final = try tags.pop()
  if tags.is_empty() { final } else { "{tags.join(", ")} and {final}" }
}
