// The terms of the claims about games and wins.
part of game

// Where these steps lead from a yard's start by the rules of play, or none if one of them doesn't
// count.
spec fn outcome(level_index: LevelIndex, steps: [Step]) -> Yard? {
  step = steps.last() else return start_of(level_index)
  before = try outcome(level_index, steps[..steps.size - 1])
  match step {
    :move(move) => after_move(before, move)
    :restart => if start_of(level_index) == before { none } else { start_of(level_index) }
  }
}

// These two are only for the claims, but a spec function can't assume that their calls return.
fn start_of(level_index: LevelIndex) -> Yard? { levels[level_index].start() }

fn after_move(take yard: Yard, move: Move) -> Yard? {
  yard.play(move) catch _ { return none }
  yard.settle()
  yard
}

// So the steps are all that has to be saved, for a game to play and undo as it would have.
pub proof fn steps_decide_the_game(one: Game, other: Game) {
  require one.level_index == other.level_index and one.steps == other.steps

  claim one.at_rest == other.at_rest and one.past == other.past
}

proof fn restart_forgets(level_index: LevelIndex, steps: [Step], first: Int) {
  require 0 <= first <= steps.size and (first == 0 or steps[first - 1] is :restart)
  require outcome(level_index, steps) is not none

  claim outcome(level_index, steps[first..]) == outcome(level_index, steps)

  if first < steps.size { restart_forgets(level_index, steps[..steps.size - 1], first) }
}
