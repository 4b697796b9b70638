// The bull, who learns nothing and charges straight ahead.
part of yard

pub data Bull { at: Spot, facing: Direction }

// Returns the open ground straight ahead of the bull, whoever is standing on it.
pub fn Yard.bull_lane(self) -> List<Spot> {
  claim every spot: Spot { result.has(spot) == is_in_lane(self, spot) }

  bull = @bull else return []
  var lane = List<Spot>(), end = bull.at
  while end.step(bull.facing) is some(ahead) and @ground.at(ahead).is_open() {
    decreases room_ahead(Bull { ..bull, at: end })
    invariant end == bull.at or is_in_lane(self, end)
    invariant every spot: Spot {
      lane.has(spot)
        == (is_ahead(bull, spot) and steps_between(bull.at, spot) <= steps_between(bull.at, end))
    }

    lane.push(ahead)
    end = ahead
  }

  lane
}

// He charges at any noise that he hears, and whenever the cook is in his lane.
fn Yard.is_bull_roused(self, noise: Sound?) -> Bool {
  bull = @bull else return false
  (noise is some(sound) and @is_in_earshot(bull.at, sound)) or @bull_lane().has(@cook)
}

// Takes the charging bull one step, or ends his charge. A herd shields the cook even if she's
// standing among them.
fn Yard.charge(edit self) {
  proved require @phase is :charging

  bull = @bull else panic("only a bull charges")
  ahead = bull.at.step(bull.facing) else return @turn_round()
  if @ground.at(ahead) is :supper {
    @bull = Bull { ..bull, at: ahead }
    @phase = :lost(:supper_ruined)
  } else if not @ground.at(ahead).is_open() {
    @turn_round()
  } else if herd.is_in_herd(ahead, @animals) {
    @feats.push(:blocked_bull)
    @phase = @phase_at_rest()
  } else if @is_taken(ahead) {
    @phase = :lost(:animal_chased_off)
  } else if ahead == @cook {
    @phase = :lost(:cook_tossed)
  } else {
    @bull = Bull { ..bull, at: ahead }
  }
}

fn Yard.turn_round(edit self) {
  proved require @phase is :charging

  if edit @bull is some(bull) { bull.facing = bull.facing.opposite() }
  @phase = @phase_at_rest()
}
