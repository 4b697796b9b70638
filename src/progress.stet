// All that's kept for the player: each yard's game and best win, and where they were.
import ./game { Game }
import ./levels { LevelIndex, levels }

pub type Progress {
  pub readonly last: LevelIndex? = none,  // the yard last entered
  games: List<Frozen<Game>>,              // by yard
  fewest_noises: Map<LevelIndex, Size> = Map(),
}
  claim @games.size == levels.size and every index, game in @games { game.level_index == index }

pub fn Progress.new() -> Progress {
  Progress { games: List.filled_by(levels.size, index => Frozen.of(Game(index))) }
}

pub fn Progress.game(self, index: LevelIndex) -> read Game { @games[index].value }

// Returns the fewest noises that this yard has been won with, or none if it hasn't been won.
pub fn Progress.best(self, index: LevelIndex) -> Size? { @fewest_noises.get(index) }

pub fn Progress.keep_last(edit self, index: LevelIndex) { @last = index }

pub fn Progress.keep_game(edit self, take game: Game) {
  index = game.level_index
  if game.is_won() {
    edit best = @fewest_noises.get_or_insert(index, game.at_rest.noises)
    best = min(best, game.at_rest.noises)
  }

  @games[index] = Frozen.of(game)
}
