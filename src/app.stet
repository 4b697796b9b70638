// The game around the yards: choosing one, taking moves back and keeping score. It knows nothing
// about the screen.
import ./levels { Level, LevelIndex, levels }
import ./yard { Move, Refusal, Yard }

// What came of the player's latest move.
pub type Attempt = made(move: Move, before: Frozen<Yard>) | refused(Refusal)

pub type App {
  pub readonly level_index: LevelIndex = 0,
  pub readonly yard: Yard,
  pub readonly latest: Attempt? = none,
  past: List<Frozen<Yard>> = [],  // the yard before each move or restart
  fewest_noises: Map<LevelIndex, Size> = Map(),
}
  // Undo never goes back to the middle of a rush or a charge.
  claim every earlier in @past { not earlier.is_in_motion() }

  // Nothing else drops a move that could be taken back.
  claim every method except [enter, undo] { (old @past).is_prefix_of(@past) }

pub fn App.new() -> App { App { yard: levels[0].start() } }

pub fn App.level(self) -> Level { levels[@level_index] }

// Returns the fewest noises that this yard has been won with, or none if it hasn't been won.
pub fn App.best(self, index: LevelIndex) -> Size? { @fewest_noises.get(index) }

// Choosing the yard that's in play carries on with it.
pub fn App.enter(edit self, index: LevelIndex) {
  @finish_motion()
  if index == @level_index and @yard.phase is not :won { return }
  self = App { level_index: index, yard: levels[index].start(), fewest_noises: @fewest_noises }
}

pub fn App.beat(edit self) {
  claim @past == old @past

  @yard.beat()
  @keep_score()
}

pub fn App.finish_motion(edit self) {
  claim @past == old @past

  @yard.settle()
  @keep_score()
}

fn App.keep_score(edit self) {
  if @yard.phase is :won {
    edit best = @fewest_noises.get_or_insert(@level_index, @yard.noises)
    best = min(best, @yard.noises)
  }
}

// A move that's made during a rush skips to the end of it, so typing speed never changes the
// result.
pub fn App.play(edit self, move: Move) {
  claim match @latest {
    some(:made(_, before)) =>
      @past == old @past + [before] and (old @yard.is_in_motion() or before == old @yard)
    some(:refused(_)) => @past == old @past and (old @yard.is_in_motion() or @yard == old @yard)
    none => false
  }

  @finish_motion()
  before = Frozen.of(@yard)
  @yard.play(move) catch refusal {
    @latest = :refused(refusal)
    return
  }

  @latest = :made(move, before)
  @past.push(before)
}

pub fn App.undo(edit self) {
  claim if (old @past).last() is some(before) { @yard == before and @past + [before] == old @past }

  @finish_motion()
  @latest = none
  if @past.pop() is some(before) { @yard = before }
}

// This can be undone, like a move.
pub fn App.restart(edit self) {
  claim if not old @yard.is_in_motion() {
    if @yard == old @yard {
      @past == old @past
    } else {
      @past == old @past + [Frozen.of(old @yard)]
    }
  }

  @finish_motion()
  @latest = none
  start = @level().start()
  if @yard != start { @past.push(Frozen.of(replace(edit @yard, start))) }
}
