// The terms in which a yard's claims are stated. They're written from the game's rules, apart from
// the code that they check, and they never run.
part of yard

// Places, and who can stand on them.

spec fn steps_between(a: Spot, b: Spot) -> Int {
  max(a.x, b.x) - min(a.x, b.x) + max(a.y, b.y) - min(a.y, b.y)
}

spec fn is_next(from: Spot, direction: Direction, to: Spot) -> Bool {
  match direction {
    :up => to.x == from.x and to.y == from.y - 1
    :down => to.x == from.x and to.y == from.y + 1
    :left => to.x == from.x - 1 and to.y == from.y
    :right => to.x == from.x + 1 and to.y == from.y
  }
}

spec fn is_shut(tile: Tile) -> Bool { tile is :shut_gate | :mill_gate }

// Whether it's ground that anyone can stand on.
spec fn is_clear(tile: Tile) -> Bool {
  tile is :grass | :flat_hedge | :treadmill | :open_gate | :raised_gate
    or tile is :goat_pen | :goose_pen | :pig_pen
}

spec fn bears(tile: Tile, kind: Kind) -> Bool {
  is_clear(tile) or (tile is :pond and kind is :goose) or (tile is :rocks and kind is :goat)
}

spec fn bears_cook(tile: Tile) -> Bool { is_clear(tile) or tile is :stile }

spec fn is_occupied(yard: Yard, spot: Spot) -> Bool {
  yard.bull?.at == spot or any animal in yard.animals { animal.at == spot }
}

// Whether going from one spot to the other is standing still or a single step, which isn't into a
// gate that was shut.
spec fn is_fair_step(ground: Ground, from: Spot, to: Spot) -> Bool {
  to == from or (steps_between(from, to) == 1 and not is_shut(ground.at(to)))
}

// Hearing, feed and learning.

spec fn carries(sound: Sound, steps: Int) -> Bool {
  match sound {
    :gong => steps <= 9
    :whistle => steps <= 5
    :pail => steps <= 3
  }
}

// Whether the animal is beside the cook, or one step of its own from being so.
spec fn is_near_feed(yard: Yard, animal: Animal) -> Bool {
  steps_between(animal.at, yard.cook) <= 1 or any between: Spot {
    steps_between(animal.at, between) == 1
      and steps_between(between, yard.cook) == 1
      and bears(yard.ground.at(between), animal.kind)
  }
}

// Whether `now` is what an animal should make of one move, given what it had heard before it.
spec fn has_learned(was: Mind, got_food: Bool, now: Mind) -> Bool {
  every sound: Sound {
    now.trust(sound)
      == if was.heard != sound {
        was.trust(sound)
      } else if got_food {
        min(was.trust(sound) + 3, 9)
      } else {
        max(was.trust(sound) - 1, 0)
      }
  }
}

spec fn keeps_minds(was: [Animal], now: [Animal]) -> Bool {
  now.size == was.size and every i in 0..now.size { now[i].mind == was[i].mind }
}

// Whether the animal has just heard the sound that it trusts most.
spec fn has_heard_favorite(mind: Mind) -> Bool {
  mind.heard is some(sound)
    and mind.trust(sound) > 0
    and every other: Sound { mind.trust(other) <= mind.trust(sound) }
}

// The cook's moves.

spec fn walks_at(yard: Yard, move: Move, spot: Spot) -> Bool {
  move is :walk(direction) and is_next(yard.cook, direction, spot)
}

spec fn steps_onto(yard: Yard, move: Move, spot: Spot) -> Bool {
  walks_at(yard, move, spot) and bears_cook(yard.ground.at(spot)) and yard.bull?.at != spot
}

spec fn opens(yard: Yard, move: Move, spot: Spot) -> Bool {
  walks_at(yard, move, spot) and yard.ground.at(spot) is :shut_gate
}

spec fn shuts(yard: Yard, move: Move, spot: Spot) -> Bool {
  move is :shut_gates
    and steps_between(yard.cook, spot) == 1
    and yard.ground.at(spot) is :open_gate
    and not is_occupied(yard, spot)
}

// Running.

// Those who answered the call.
spec fn runners(animals: [Animal]) -> [Animal] {
  animals.filter(animal => has_heard_favorite(animal.mind))
}

// What one beat may do to an animal.
spec fn has_run_fairly(ground: Ground, cook: Spot, was: Animal, now: Animal) -> Bool {
  now.kind == was.kind
    and now.mind == was.mind
    and is_fair_step(ground, was.at, now.at)
    and (now.at == was.at
      or (has_heard_favorite(was.mind)
        and steps_between(now.at, cook) < steps_between(was.at, cook)))
}

// Whether it's a free spot beside the animal, nearer to the cook, that the animal would run onto.
spec fn is_opening(yard: Yard, animal: Animal, spot: Spot) -> Bool {
  tile = yard.ground.at(spot)
  steps_between(animal.at, spot) == 1
    and 0 < steps_between(spot, yard.cook) < steps_between(animal.at, yard.cook)
    and not is_occupied(yard, spot)
    and (bears(tile, animal.kind)
      or tile is :supper
      or (tile is :hedge and has_herd_at(animal.at, runners(yard.animals))))
}

// If the gaps are equal, the one to the left or right counts as longer.
spec fn closes_longer_gap(from: Spot, to: Spot, cook: Spot) -> Bool {
  (to.y == from.y) == ((cook.x - from.x).abs() >= (cook.y - from.y).abs())
}

spec fn is_stuck(yard: Yard, animal: Animal) -> Bool {
  every spot: Spot { not is_opening(yard, animal, spot) }
}

spec fn is_rush_spent(yard: Yard) -> Bool {
  every animal in yard.animals {
    not has_heard_favorite(animal.mind) or is_stuck(yard, animal)
  }
}

// How the ground changes.

// Whether every fence, pen, supper, pond and so on is where it was, with none added. An ordinary
// gate may swing either way, but a hedge only falls and a mill gate only rises.
spec fn keeps_fixtures(was: Ground, now: Ground) -> Bool {
  every spot: Spot {
    match was.at(spot) {
      :shut_gate | :open_gate => now.at(spot) is :shut_gate | :open_gate
      :hedge => now.at(spot) is :hedge | :flat_hedge
      :mill_gate => now.at(spot) is :mill_gate | :raised_gate
      else => now.at(spot) == was.at(spot)
    }
  }
}

spec fn keeps_ordinary_gates(was: Ground, now: Ground) -> Bool {
  every spot: Spot {
    if was.at(spot) is :shut_gate | :open_gate { now.at(spot) == was.at(spot) }
  }
}

spec fn tile_after_move(yard: Yard, move: Move, spot: Spot) -> Tile {
  if opens(yard, move, spot) {
    :open_gate
  } else if shuts(yard, move, spot) {
    :shut_gate
  } else {
    yard.ground.at(spot)
  }
}

spec fn trampled(was: Tile, spot: Spot, animals: [Animal]) -> Tile {
  if was is :hedge and any animal in animals { animal.at == spot } { :flat_hedge } else { was }
}

spec fn has_mill_gate(ground: Ground) -> Bool {
  any spot: Spot { ground.at(spot) is :mill_gate }
}

spec fn has_herd_on_treadmill(yard: Yard) -> Bool {
  any animal in yard.animals {
    yard.ground.at(animal.at) is :treadmill and has_herd_at(animal.at, runners(yard.animals))
  }
}

// What one beat of a rush makes of a tile, given the yard after that beat.
spec fn tile_after_rush(was: Tile, spot: Spot, now: Yard) -> Tile {
  if was is :mill_gate and has_herd_on_treadmill(now) {
    :raised_gate
  } else {
    trampled(was, spot, now.animals)
  }
}

// The bull.

spec fn is_ahead(bull: Bull, spot: Spot) -> Bool {
  match bull.facing {
    :up => spot.x == bull.at.x and spot.y < bull.at.y
    :down => spot.x == bull.at.x and spot.y > bull.at.y
    :left => spot.y == bull.at.y and spot.x < bull.at.x
    :right => spot.y == bull.at.y and spot.x > bull.at.x
  }
}

// Whether the ground is clear all the way from the bull to this spot straight ahead of him.
spec fn is_in_lane(yard: Yard, spot: Spot) -> Bool {
  yard.bull is some(bull) and is_ahead(bull, spot) and every between: Spot {
    if is_ahead(bull, between) and steps_between(bull.at, between) <= steps_between(bull.at, spot) {
      is_clear(yard.ground.at(between))
    }
  }
}

spec fn room_ahead(bull: Bull) -> Int {
  match bull.facing {
    :up => bull.at.y
    :down => grid.height - 1 - bull.at.y
    :left => bull.at.x
    :right => grid.width - 1 - bull.at.x
  }
}

// What one beat of a charge does to the bull and the phase, by what's right in front of him.
spec fn has_charged(was: Yard, now: Yard) -> Bool {
  (some(bull), some(after)) = (was.bull, now.bull) else return false
  is_over = now.phase is :ready | :won
  has_turned = after.at == bull.at and after.facing == bull.facing.opposite() and is_over
  ahead = bull.at.step(bull.facing) else return has_turned
  has_advanced = is_next(bull.at, bull.facing, after.at) and after.facing == bull.facing
  if was.ground.at(ahead) is :supper {
    has_advanced and now.phase is :lost(:supper_ruined)
  } else if not is_clear(was.ground.at(ahead)) {
    has_turned
  } else if has_herd_at(ahead, was.animals) {
    after == bull and is_over
  } else if is_occupied(was, ahead) {
    after == bull and now.phase is :lost(:animal_chased_off)
  } else if ahead == was.cook {
    after == bull and now.phase is :lost(:cook_tossed)
  } else {
    has_advanced and now.phase is :charging
  }
}

// Coming to rest, and winning.

// What follows a quiet move, or the end of a rush to `noise`.
spec fn has_come_to_rest(yard: Yard, noise: Sound?) -> Bool {
  is_heard = noise is some(sound)
    and yard.bull is some(bull)
    and carries(sound, steps_between(bull.at, yard.cook))
  if is_heard or is_in_lane(yard, yard.cook) {
    yard.phase is :charging
  } else {
    yard.phase is :ready | :won
  }
}

spec fn distance_to_go(yard: Yard) -> Int {
  yard.animals.sum(animal => steps_between(animal.at, yard.cook))
}

// The most beats that it can take for the yard to come to rest.
spec fn beats_to_go(yard: Yard) -> Int {
  charge = if yard.bull is some(bull) { room_ahead(bull) + 1 } else { 0 }
  match yard.phase {
    :rushing(_) => distance_to_go(yard) + Int(has_mill_gate(yard.ground)) + 1 + charge
    :charging => charge
    :ready | :won | :lost(_) => 0
  }
}

spec fn is_home(ground: Ground, animal: Animal) -> Bool {
  match animal.kind {
    :goat => ground.at(animal.at) is :goat_pen
    :goose => ground.at(animal.at) is :goose_pen
    :pig => ground.at(animal.at) is :pig_pen
  }
}

spec fn is_everybody_home(ground: Ground, animals: [Animal]) -> Bool {
  animals.size > 0 and every animal in animals { is_home(ground, animal) }
}
