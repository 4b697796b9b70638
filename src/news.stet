// Tells the player what a move did, and above all who learned what.
import ./animal { Animal }
import ./art
import ./game { Game }
import ./mind { Mind, Sound, max_trust }
import ./yard { Feat, Mishap, Move, Refusal, Yard }

// What came of a noise for an animal that heard it, in the order that the news tells them.
type Lesson = gained | already_full | faded | out_of_reach

table explain(refusal: Refusal) -> Str {
  :in_the_way      => "You can't walk there."
  :no_gate_to_shut => "There's no open gate beside you with nobody in it."
  :no_feed         => "The feed is all gone."
  :not_her_turn    => "This yard is over."
}

pub table mourn(mishap: Mishap) -> Str {
  :supper_ruined     => "CRASH! Beans everywhere. The hands' supper is ruined."
  :cook_tossed       => "OOF! The bull tosses you into the water trough."
  :animal_chased_off => "One animal is no match for the bull, who chases it off the ranch."
}

table cheer(feat: Feat) -> Str {
  :flattened_hedge  => "The herd flattens the hedge!"
  :turned_treadmill => "The treadmill spins, and the mill gate rises!"
  :blocked_bull     => "The herd stops the bull!"
}

table noise(sound: Sound) -> Str {
  :gong    => "BONNNG!"
  :whistle => "Fweeet!"
  :pail    => "Rattle, rattle."
}

pub fn praise(game: Game) -> Text {
  (noises, par) = (game.yard().noises, game.level().par)
  verdict = if noises < par {
    "which beats par"
  } else if noises == par {
    "which is par"
  } else {
    "and par is {par}"
  }

  "Everybody's home, and supper is safe! That took {noises} noises, {verdict}."
}

// Says what came of the latest move, or why it was refused.
pub fn latest(game: Game) -> Text {
  match game.latest {
    some(:made(move, before)) => report(before, move, game.yard())
    some(:refused(refusal)) => explain(refusal)
    none => ""
  }
}

// `now` is the yard at any beat since the move.
fn report(before: Yard, move: Move, now: Yard) -> Text {
  var sentences = List<Text>()
  if before.animals.first_where(animal => animal.mind.heard is not none)?.mind.heard
      is some(sound) {
    sentences.append(lessons(before, move, now, sound))
  } else if move is :feed {
    sentences.push("Nobody was expecting food, so the feed teaches nothing.")
  }

  if move is :call(sound) {
    sentences.push("{noise(sound)} {answer(before, now, sound)}")
  }

  for feat in now.feats { sentences.push(cheer(feat)) }
  sentences.join(" ")
}

// Says what came of the previous move's sound.
fn lessons(before: Yard, move: Move, now: Yard, sound: Sound) -> List<Text> {
  Lesson.all.filter_map(lesson => {
    tags = try tags_where(
      now,
      (index, animal) => lesson_of(before.animals[index].mind, move, animal.mind) == lesson,
    )
    tell(lesson, sound, tags)
  })
}

// Returns none if there's nothing to say about this animal.
fn lesson_of(was: Mind, move: Move, now: Mind) -> Lesson? {
  sound = try was.heard
  if now.trust(sound) > was.trust(sound) { return :gained }
  if now.trust(sound) < was.trust(sound) { return :faded }
  if move is not :feed { return none }
  if now.trust(sound) == max_trust { :already_full } else { :out_of_reach }
}

fn tell(lesson: Lesson, sound: Sound, tags: Str) -> Text {
  match lesson {
    :gained => "Food! More trust in the {sound.name} from {tags}."
    :already_full => "Food, but trust in the {sound.name} is already {max_trust} for {tags}."
    :faded => "No food: less trust in the {sound.name} from {tags}."
    :out_of_reach => "The feed didn't reach {tags}."
  }
}

fn answer(before: Yard, now: Yard, sound: Sound) -> Text {
  if tags_where(now, (_, animal) => animal.mind.is_called()) is some(tags) {
    "That calls {tags}."
  } else if tags_where(now, (_, animal) => animal.mind.heard is not none) is some(tags) {
    "It's heard by {tags}, but nobody comes."
  } else if before.bull is some(bull) and before.is_in_earshot(bull.at, sound) {
    "Only the bull is close enough to hear."
  } else {
    "Nobody is close enough to hear."
  }
}

// Lists animals as in "Gt1, Gt2 and Pg3", or returns none if there aren't any.
fn tags_where(yard: Yard, is_wanted: fn(Size, Animal) -> Bool) -> Text? {
  var tags = List<Text>()
  for index, animal in yard.animals {
    if is_wanted(index, animal) { tags.push(art.tag(animal.kind, index)) }
  }

  final = try tags.pop()
  if tags.is_empty() { final } else { "{tags.join(", ")} and {final}" }
}

// After a scoop, just those who expected food have a lesson, and it's true of what they ate and of
// their trust.
pub proof fn scoop_is_told_truly(before: Yard) {
  claim if after_scoop(before) is some(fed) {
    every i in 0..before.animals.size {
      (was, now) = (before.animals[i], fed.animals[i])
      is_true_of(
        lesson_of(was.mind, :feed, now.mind),
        was.mind,
        before.can_reach_feed(was),
        now.mind,
      )
    }
  }
}

// This is only for the claim, but a spec function can't assume that `play` returns.
fn after_scoop(take yard: Yard) -> Yard? {
  yard.play(:feed) catch _ { return none }
  yard
}

spec fn is_true_of(lesson: Lesson?, was: Mind, has_eaten: Bool, now: Mind) -> Bool {
  sound = was.heard else return lesson is none
  match lesson {
    some(:gained) => has_eaten and was.trust(sound) < now.trust(sound)
    some(:already_full) => has_eaten and was.trust(sound) == 9 and now.trust(sound) == 9
    some(:faded) => not has_eaten and was.trust(sound) > now.trust(sound)
    some(:out_of_reach) => not has_eaten and was.trust(sound) == 0 and now.trust(sound) == 0
    none => false
  }
}
