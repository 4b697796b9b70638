// All that's kept for the player: each yard's game and best win, and where they were.
import ./game { Game, Win }
import ./levels { LevelIndex, levels }

pub type Progress {
  pub readonly last: LevelIndex? = none,  // the yard last entered
  games: List<Frozen<Game>>,              // by yard
  bests: Map<LevelIndex, Win> = Map(),
}
  claim @games.size == levels.size and every index, game in @games { game.level_index == index }
  claim every index, best in @bests { best.level_index == index }

  // A best win is never lost, and only a better one replaces it.
  claim every method {
    every index, was in old @bests {
      @bests.get(index) is some(now) and (now == was or beats(now, was))
    }
  }

spec fn beats(one: Win, other: Win) -> Bool {
  one.noises < other.noises or (one.noises == other.noises and one.steps.size < other.steps.size)
}

pub fn Progress.new() -> Progress {
  Progress { games: List.filled_by(levels.size, index => Frozen.of(Game(index))) }
}

pub fn Progress.game(self, index: LevelIndex) -> read Game { @games[index].value }

pub fn Progress.best(self, index: LevelIndex) -> read Win? { @bests.get(index) }

pub fn Progress.is_empty(self) -> Bool {
  @last is none and @bests.is_empty() and @games.all(game => game.steps.is_empty())
}

pub fn Progress.keep_last(edit self, index: LevelIndex) { @last = index }

pub fn Progress.keep_game(edit self, take game: Game) {
  index = game.level_index
  @games[index] = Frozen.of(game)
}

// In a tie, the earlier win stays.
pub fn Progress.keep_if_best(edit self, take win: Win) {
  claim @bests.get(win.level_index) is some(kept) and not beats(win, kept)

  index = win.level_index
  if @bests.get(index) is some(best) and not win.is_better_than(best) { return }
  @bests[index] = win
}

// Takes the other's last yard, its games in the `played` yards, and whichever of its wins are
// better.
pub fn Progress.merge(edit self, other: Progress, played: Set<LevelIndex>) {
  claim every index in 0..levels.size {
    @games[index] == if played.has(index) { other.games[index] } else { (old @games)[index] }
  }

  claim every index, win in other.bests { @bests.get(index) is some(kept) and not beats(win, kept) }

  @last = other.last
  for index in 0..levels.size {
    invariant every earlier, win in other.bests {
      if earlier < index { @bests.get(earlier) is some(kept) and not beats(win, kept) }
    }

    if played.has(index) { @games[index] = other.games[index] }
    if other.best(index) is some(win) { @keep_if_best(win) }
  }
}
