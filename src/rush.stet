// How animals run to a sound. They don't look for a way round: every step brings them nearer to
// the cook, so every rush ends.
part of yard

// Gives each called animal one step, and returns whether any of them moved. The nearest go first,
// so that a column of them keeps together.
fn Yard.rush(edit self) -> Bool {
  proved require @phase is :rushing(_)
  claim identical(self, Yard { ..old self, animals: @animals, ground: @ground, feats: @feats })
  claim @animals.size == (old @animals).size
  claim every i in 0..@animals.size {
    has_run_fairly(old @ground, @cook, (old @animals)[i], @animals[i])
  }

  claim every spot: Spot {
    @ground.at(spot) == trampled((old @ground).at(spot), spot, @animals)
  }

  claim if result {
    distance_to_go(self) < distance_to_go(old self)
  } else {
    identical(self, old self) and is_rush_spent(self)
  }

  start = copy @animals
  order =
    List.filled_by(start.size, index => index).sorted_by(index => start[index].at.distance(@cook))
  var has_moved = false
  for done, index in order {
    invariant every spot: Spot {
      @ground.at(spot) == trampled((old @ground).at(spot), spot, @animals)
    }

    invariant every later in order[done..] { @animals[later] == start[later] }
    invariant if has_moved {
      distance_to_go(self) < distance_to_go(old self)
    } else {
      identical(self, old self) and every earlier in order[..done] {
        not has_heard_favorite(start[earlier].mind) or is_stuck(old self, start[earlier])
      }
    }

    animal = start[index]
    if not animal.mind.is_called() { continue }
    ahead = @next_step(animal) else continue
    if @ground.at(ahead) is :hedge {
      @ground.put(ahead, :flat_hedge)
      @feats.push_unique(:flattened_hedge)
    }

    @animals[index].at = ahead
    has_moved = true
  }

  has_moved
}

// An animal closes the longer of its two gaps to the cook, or else the other.
fn Yard.next_step(self, animal: Animal) -> Spot? {
  claim if result is none { is_stuck(self, animal) }
  claim if result is some(ahead) {
    is_opening(self, animal, ahead)
      and (closes_longer_gap(animal.at, ahead, @cook)
        or every other: Spot { other == ahead or not is_opening(self, animal, other) })
  }

  for direction in animal.at.directions_to(@cook) {
    ahead = animal.at.step(direction) else panic("a step toward the cook stays in the yard")

    // Without this step, the claim that an animal is stuck takes half a minute to prove.
    prove @can_run_onto(animal, ahead) == is_opening(self, animal, ahead)
    if @can_run_onto(animal, ahead) { return ahead }
  }

  none
}

fn Yard.can_run_onto(self, animal: Animal, spot: Spot) -> Bool {
  if spot == @cook or @is_taken(spot) { return false }
  match @ground.at(spot) {
    :supper => true
    :hedge => @is_stampeding(animal)
    tile => tile.lets_in(animal.kind)
  }
}

// A herd with a runner on a treadmill raises every mill gate for good. Returns whether it did.
fn Yard.turn_treadmill(edit self) -> Bool {
  claim identical(self, Yard { ..old self, ground: @ground, feats: @feats })
  claim result == (has_mill_gate(old @ground) and has_herd_on_treadmill(old self))
  claim every spot: Spot {
    @ground.at(spot)
      == if (old @ground).at(spot) is :mill_gate and has_herd_on_treadmill(old self) {
        Tile.raised_gate
      } else {
        (old @ground).at(spot)
      }
  }

  is_turning =
    @animals.any(animal => @ground.at(animal.at) is :treadmill and @is_stampeding(animal))
  if not is_turning or not @ground.raise_mill_gates() { return false }
  @feats.push(:turned_treadmill)
  true
}

// Only those who answered the call count, and not bystanders.
fn Yard.is_stampeding(self, animal: Animal) -> Bool {
  claim result == has_herd_at(animal.at, runners(@animals))

  herd.is_in_herd(animal.at, @animals.filter(other => other.mind.is_called()))
}
