// The game around the yards: choosing one and keeping score. It knows nothing about the screen.
import ./game { Game }
import ./levels { LevelIndex }
import ./yard { Move }

pub type App { current: Game, fewest_noises: Map<LevelIndex, Size> = Map() }

pub fn App.new() -> App { App { current: Game(0) } }

pub fn App.game(self) -> read Game { @current }

// Returns the fewest noises that this yard has been won with, or none if it hasn't been won.
pub fn App.best(self, index: LevelIndex) -> Size? { @fewest_noises.get(index) }

// Choosing the yard that's in play carries on with it.
pub fn App.enter(edit self, index: LevelIndex) {
  @finish_motion()
  if index != @current.level_index or @current.is_won() { @current = Game(index) }
}

pub fn App.play(edit self, move: Move) { @change_game((edit game) => game.play(move)) }
pub fn App.undo(edit self) { @change_game((edit game) => game.undo()) }
pub fn App.restart(edit self) { @change_game((edit game) => game.restart()) }
pub fn App.beat(edit self) { @change_game((edit game) => game.beat()) }
pub fn App.finish_motion(edit self) { @change_game((edit game) => game.finish_motion()) }

fn App.change_game(edit self, change: fn(edit Game)) {
  change(edit @current)
  if @current.is_won() {
    edit best = @fewest_noises.get_or_insert(@current.level_index, @current.at_rest.noises)
    best = min(best, @current.at_rest.noises)
  }
}
