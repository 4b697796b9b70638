// One yard in play, and what the cook's moves do to it.
part rush, bull, promises

import ./animal { Animal, Kind, are_apart }
import ./grid { Direction, Spot }
import ./ground { Ground, Tile, pen_of }
import ./herd { has_herd_at }
import ./mind { Mind, Sound }

pub type Move = walk(Direction) | shut_gates | call(Sound) | feed

// Why a move wasn't made. A refused move changes nothing.
pub type Refusal = in_the_way | no_gate_to_shut | no_feed | not_her_turn

pub type Phase =
  | ready  // The cook can move.
  | rushing(Sound)
  | charging
  | won
  | lost(Mishap)

pub type Mishap = supper_ruined | cook_tossed | animal_chased_off

// Something that a herd did.
pub type Feat = flattened_hedge | turned_treadmill | blocked_bull

pub type Yard {
  pub readonly ground: Ground,
  pub readonly cook: Spot,  // She can squeeze in beside an animal, so it may share her spot.
  pub readonly animals: List<Animal>,
  pub readonly bull: Bull?,
  pub readonly scoops: Size,
  pub readonly noises: Size = 0,
  pub readonly phase: Phase = :ready,
  pub readonly feats: List<Feat> = [],  // since the latest move
}
  // No animal is ever inside a shut gate.
  claim every animal in @animals { not is_shut(@ground.at(animal.at)) }
  claim if @bull is some(bull) { not is_shut(@ground.at(bull.at)) }

  // Whatever happens, only gates and hedges change, and only the cook's move works an ordinary
  // gate.
  claim every method { keeps_fixtures(old @ground, @ground) }
  claim every pub method except [play] { keeps_ordinary_gates(old @ground, @ground) }

  // Only the cook's move teaches an animal anything, moves her, uses feed or counts a noise.
  claim every pub method except [play] { keeps_minds(old @animals, @animals) }
  claim every pub method except [play] {
    @cook == old @cook and @scoops == old @scoops and @noises == old @noises
  }

  // No two share a spot, and each keeps to the ground that its kind can cross, or else is in the
  // supper.
  claim are_apart(@animals) and every animal in @animals { @bull?.at != animal.at }
  claim every animal in @animals {
    bears(@ground.at(animal.at), animal.kind)
      or (@ground.at(animal.at) is :supper and @phase is :rushing(_) | :lost(:supper_ruined))
  }
  claim if @bull is some(bull) {
    is_clear(@ground.at(bull.at)) or @ground.at(bull.at) is :supper
  }

  // The cook is always on ground that she can walk on, and never under the bull.
  claim bears_cook(@ground.at(@cook)) and @bull?.at != @cook

  // Once everyone is still, a yard is won just when every animal is in its own kind's pen.
  claim if @phase is :ready | :won { (@phase is :won) == is_everybody_home(@ground, @animals) }

  // The bull in the supper loses the yard, and the supper is only ruined by someone who's in it.
  claim if @bull is some(bull) and @ground.at(bull.at) is :supper { @phase is :lost(_) }
  claim if @phase is :lost(:supper_ruined) {
    any spot: Spot { @ground.at(spot) is :supper and is_occupied(self, spot) }
  }

  claim if @phase is :charging { @bull is not none }

pub fn Yard.new(
  ground: Ground,
  cook: Spot,
  take animals: List<Animal>,
  bull: Bull?,
  scoops: Size,
) -> Yard {
  require ground.at(cook).lets_cook_in() and bull?.at != cook
  require animals.all(animal => ground.at(animal.at).is_open())
  require if bull is some(standing) { ground.at(standing.at).is_open() }
  require animals.all(animal => bull?.at != animal.at)
  require every i in 0..animals.size {
    every j in 0..i { animals[i].at != animals[j].at }
  }

  require animals.is_empty() or animals.any(animal => ground.at(animal.at) != pen_of(animal.kind))

  Yard { ground, cook, animals, bull, scoops }
}

pub fn Yard.is_in_earshot(self, spot: Spot, sound: Sound) -> Bool {
  spot.distance(@cook) <= sound.earshot
}

// Feed lands at the cook's feet. An animal gets some if it's beside her, or one step of its own
// from being so.
pub fn Yard.can_reach_feed(self, animal: Animal) -> Bool {
  claim result == is_near_feed(self, animal)

  animal.at.distance(@cook) <= 1 or Direction.all.any(direction => {
    animal.at.step(direction) is some(nearer)
      and nearer.distance(@cook) == 1
      and @ground.at(nearer).lets_in(animal.kind)
  })
}

pub fn Yard.can_walk_onto(self, spot: Spot) -> Bool {
  @ground.at(spot).lets_cook_in() and @bull?.at != spot
}

fn Yard.is_taken(self, spot: Spot) -> Bool {
  @bull?.at == spot or @animals.any(animal => animal.at == spot)
}

pub fn Yard.is_penned(self, animal: Animal) -> Bool { @ground.at(animal.at) == pen_of(animal.kind) }

pub fn Yard.is_in_motion(self) -> Bool { @phase is :rushing(_) | :charging }

// Makes one move of the cook's. What it sets in motion then plays out a `beat` at a time.
pub fn Yard.play(edit self, move: Move) {
  claim if fails { identical(self, old self) }
  claim if old @phase is not :ready { fails }
  claim if old @phase is :ready and move is :call(_) { succeeds }
  claim if old @phase is :ready and move is :feed { succeeds == (old @scoops > 0) }
  claim @scoops == old @scoops - if succeeds and move is :feed { 1 } else { 0 }
  claim @noises == old @noises + if succeeds and move is :call(_) { 1 } else { 0 }

  // A walk or a shutting is refused only if there's nothing for it to do.
  claim if old @phase is :ready and move is :walk(_) | :shut_gates {
    succeeds == any spot: Spot {
      steps_onto(old self, move, spot) or opens(old self, move, spot) or shuts(old self, move, spot)
    }
  }

  // The cook takes one step the way that she walks, if she can, and otherwise stays where she is.
  claim @cook == old @cook or steps_onto(old self, move, @cook)
  claim if succeeds {
    every spot: Spot {
      if steps_onto(old self, move, spot) { @cook == spot }
    }
  }

  // Her move changes nothing on the ground but the gates that she opens or shuts.
  claim if succeeds {
    every spot: Spot { @ground.at(spot) == tile_after_move(old self, move, spot) }
  }

  // Only a beat moves an animal.
  claim @animals.size == (old @animals).size and @bull == old @bull
  claim every i in 0..@animals.size {
    @animals[i].at == (old @animals)[i].at and @animals[i].kind == (old @animals)[i].kind
  }

  // An animal hears just the sounds that carry to it.
  claim if succeeds {
    every animal in @animals {
      every sound: Sound {
        (animal.mind.heard == sound)
          == (move == :call(sound) and carries(sound, steps_between(animal.at, @cook)))
      }
    }
  }

  // Its trust changes only in the sound that it had just heard, by whether it now gets food.
  claim if succeeds {
    every i in 0..@animals.size {
      has_learned(
        (old @animals)[i].mind,
        move is :feed and is_near_feed(old self, (old @animals)[i]),
        @animals[i].mind,
      )
    }
  }

  // A noise starts a rush. Any other move rouses the bull just if it leaves her in his lane.
  claim if succeeds {
    if move is :call(sound) { @phase == :rushing(sound) } else { has_come_to_rest(self, none) }
  }

  if @phase is not :ready { fail Refusal.not_her_turn }
  match move {
    :walk(direction) => @walk(direction)
    :shut_gates => @shut_gates()
    :feed => @scoops = Size.of(@scoops - 1) else fail Refusal.no_feed
    :call(_) => @noises += 1
  }

  @feats = []
  @animals = @animals.map(animal => @having_noticed(animal, move))
  @phase = if move is :call(sound) { :rushing(sound) } else { @phase_after(none) }
}

// Moves whoever is running by one step.
pub fn Yard.beat(edit self) {
  // An animal takes at most one step, toward its favorite sound, and never into a shut gate.
  claim @animals.size == (old @animals).size
  claim every i in 0..@animals.size {
    has_run_fairly(old @ground, @cook, (old @animals)[i], @animals[i])
  }

  claim if @bull is some(bull) {
    old @bull is some(was) and is_fair_step(old @ground, was.at, bull.at)
  }

  // The ground changes only in a rush. A hedge falls under an animal that has just run into it, and
  // the mill gates rise just when a herd is on a treadmill.
  claim if old @phase is not :rushing(_) { @ground == old @ground }
  claim if old @phase is :rushing(_) {
    every spot: Spot {
      @ground.at(spot) == tile_after_rush((old @ground).at(spot), spot, self)
    }
  }

  // No herd ever runs off a treadmill and leaves a mill gate down.
  claim if old @phase is :rushing(_) and has_herd_on_treadmill(old self) {
    not has_mill_gate(@ground)
  }

  // Running into the supper loses the yard, and a yard that's over stays as it is.
  claim if old @phase is :rushing(_) and @animals.any(animal => @ground.at(animal.at) is :supper) {
    @phase is :lost(_)
  }

  claim if old @phase is :won | :lost(_) | :ready { identical(self, old self) }

  // Play doesn't go on once everybody has come to rest at home.
  claim if old @phase is :rushing(_) | :charging and @phase is :ready and @animals.size > 0 {
    any animal in @animals { not is_home(@ground, animal) }
  }

  // A rush goes on until no called animal has a step to take.
  claim if old @phase is :rushing(_) and @phase is :ready | :won | :charging { is_rush_spent(self) }

  // The bull waits for the rush to end, and the animals stand still while he charges.
  claim if old @phase is :rushing(sound) {
    @bull == old @bull
      and (@phase == :rushing(sound)
        or @phase is :lost(:supper_ruined)
        or has_come_to_rest(self, sound))
  }

  claim if old @phase is :charging { @animals == old @animals and has_charged(old self, self) }

  // Every rush and every charge ends.
  claim terminates
  claim if old @phase is :rushing(_) | :charging { 0 <= beats_to_go(self) < beats_to_go(old self) }

  match @phase {
    :rushing(sound) => @rush_to(sound)
    :charging => @charge()
    :ready | :won | :lost(_) => {}
  }
}

fn Yard.rush_to(edit self, sound: Sound) {
  proved require @phase is :rushing(_)

  // A herd that starts on a treadmill raises the gates before anyone steps, in a beat of its own.
  has_raised_gates = @turn_treadmill()
  has_moved = not has_raised_gates and @rush()
  if has_moved { _ = @turn_treadmill() }
  if @animals.any(animal => @ground.at(animal.at) is :supper) {
    @phase = :lost(:supper_ruined)
  } else if not has_moved and not has_raised_gates {
    @phase = @phase_after(sound)
  }
}

pub fn Yard.settle(edit self) {
  claim terminates
  claim @phase is :ready | :won | :lost(_)
  claim if old @phase is :ready | :won | :lost(_) { identical(self, old self) }

  while @is_in_motion() {
    decreases beats_to_go(self)

    @beat()
  }
}

// The bull goes last, which is what lets a rushing herd get in his way.
fn Yard.phase_after(self, noise: Sound?) -> Phase {
  if @is_bull_roused(noise) { :charging } else { @phase_at_rest() }
}

fn Yard.phase_at_rest(self) -> Phase {
  if not @animals.is_empty() and @animals.all(animal => @is_penned(animal)) { :won } else { :ready }
}

// Returns the animal once it has taken in the cook's move.
fn Yard.having_noticed(self, take animal: Animal, move: Move) -> Animal {
  hears: Sound? = if move is :call(sound) and @is_in_earshot(animal.at, sound) {
    sound
  } else {
    none
  }

  animal.mind.learn(got_food: move is :feed and @can_reach_feed(animal), hears: hears)
  animal
}

// Walking into a shut gate opens it, and takes the whole move.
fn Yard.walk(edit self, direction: Direction) {
  ahead = @cook.step(direction) else fail Refusal.in_the_way
  if @ground.at(ahead) is :shut_gate {
    @ground.put(ahead, :open_gate)
  } else if @can_walk_onto(ahead) {
    @cook = ahead
  } else {
    fail Refusal.in_the_way
  }
}

fn Yard.shut_gates(edit self) {
  claim succeeds == any spot: Spot { shuts(old self, :shut_gates, spot) }
  claim every spot: Spot {
    @ground.at(spot) == tile_after_move(old self, :shut_gates, spot)
  }

  gates =
    Direction.all.filter_map(direction => @cook.step(direction)).filter(spot => @can_shut(spot))
  prove every spot: Spot {
    if steps_between(@cook, spot) == 1 {
      @cook.step(:up) == spot
        or @cook.step(:down) == spot
        or @cook.step(:left) == spot
        or @cook.step(:right) == spot
    }
  }

  prove every spot: Spot { gates.has(spot) == shuts(self, :shut_gates, spot) }

  if gates.is_empty() { fail Refusal.no_gate_to_shut }
  for done, gate in gates {
    invariant every spot: Spot {
      @ground.at(spot)
        == if gates[..done].has(spot) { Tile.shut_gate } else { (old @ground).at(spot) }
    }

    @ground.put(gate, :shut_gate)
  }
}

fn Yard.can_shut(self, spot: Spot) -> Bool {
  @ground.at(spot) is :open_gate and not @is_taken(spot)
}
