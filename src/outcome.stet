// The terms of the claims about games and wins.
part of game

// Where these steps lead from a yard's start by the rules of play, or none if one of them doesn't
// count.
spec fn outcome(level_index: LevelIndex, steps: [Step]) -> Yard? {
  step = steps.last() else return start_of(level_index)
  before = try outcome(level_index, steps[..steps.size - 1])
  match step {
    :move(move) => after_move(before, move)
    :stride(direction) => after_walks(before, direction, stride.length(before, direction))
    :restart => if start_of(level_index) == before { none } else { start_of(level_index) }
  }
}

// Where a plain arrow leads, if it's pressed this many times and each is played out.
spec fn after_walks(yard: Yard, direction: Direction, count: Int) -> Yard? {
  claim if count > 0 and after_move(yard, :walk(direction)) is none { result is none }

  if count <= 0 { return yard }
  after_move(try after_walks(yard, direction, count - 1), :walk(direction))
}

// These two are only for the claims, but a spec function can't assume that their calls return.
fn start_of(level_index: LevelIndex) -> Yard? { levels[level_index].start() }

fn after_move(take yard: Yard, move: Move) -> Yard? {
  yard.play(move) catch _ { return none }
  yard.settle()
  yard
}

// So the steps are all that has to be saved, for a game to play and undo as it would have.
pub proof fn steps_decide_the_game(one: Game, other: Game) {
  require one.level_index == other.level_index and one.steps == other.steps

  claim one.at_rest == other.at_rest and one.past == other.past
}
