// One yard's game: the steps taken in it, and taking them back. It knows nothing about the screen.
part outcome

import ./grid { Direction }
import ./levels { Level, LevelIndex, levels }
import ./stride
import ./yard { Move, Refusal, Yard }

// Something that can be undone.
pub type Step = move(Move) | stride(Direction) | restart

// What came of the player's latest move.
pub type Attempt = made(move: Move, before: Frozen<Yard>) | refused(Refusal)

// A move counts in full as soon as it's made. Its rush is then played out only to be watched, so
// typing speed never changes the result.
pub type Game {
  pub readonly level_index: LevelIndex,
  pub readonly steps: List<Step> = [],
  pub readonly at_rest: Frozen<Yard>,  // where those steps lead
  pub readonly latest: Attempt? = none,
  past: List<Frozen<Yard>> = [],  // the yard before each step
  in_motion: Yard? = none,        // how far the rush or the charge has been watched
}
  // The yard, and each one that undo goes back to, is where the steps so far lead.
  claim @past.size == @steps.size and outcome(@level_index, @steps) == @at_rest.value
  claim every done, earlier in @past { outcome(@level_index, @steps[..done]) == earlier.value }

  // Undo never goes back to the middle of a rush or a charge.
  claim not @at_rest.is_in_motion() and every earlier in @past { not earlier.is_in_motion() }

  // Nothing else drops a move that could be taken back.
  claim every method except [undo] { (old @past).is_prefix_of(@past) }

pub fn Game.new(level_index: LevelIndex) -> Game {
  Game { level_index, at_rest: Frozen.of(levels[level_index].start()) }
}

pub fn Game.level(self) -> Level { levels[@level_index] }

// Returns the yard as the player sees it now.
pub fn Game.yard(self) -> read Yard {
  if @in_motion is some(moving) { moving } else { @at_rest.value }
}

pub fn Game.is_won(self) -> Bool { @at_rest.phase is :won }

pub fn Game.is_in_play(self) -> Bool {
  not @is_won() and @past.first() is some(start) and @at_rest != start
}

pub fn Game.beat(edit self) {
  claim @past == old @past

  var moving = @in_motion.take() else return
  moving.beat()
  if moving.is_in_motion() { @in_motion = moving }
}

pub fn Game.finish_motion(edit self) {
  claim @past == old @past

  @in_motion = none
}

// Leaves the yard at rest, with no news.
pub fn Game.hush(edit self) { (@in_motion, @latest) = (none, none) }

pub fn Game.play(edit self, move: Move) {
  claim match @latest {
    some(:made(_, before)) => @past == old @past + [before] and before == old @at_rest
    some(:refused(_)) => @past == old @past and @at_rest == old @at_rest
    none => false
  }

  if @attempt(move) is some(yard) { @record(:move(move), yard) }
}

// This is undone as a whole, and its news is that of its first step.
pub fn Game.stride(edit self, direction: Direction) {
  claim match @latest {
    some(:made(_, before)) => @past == old @past + [before] and before == old @at_rest
    some(:refused(_)) => @past == old @past and @at_rest == old @at_rest
    none => false
  }

  claim @steps
    == if outcome(@level_index, old @steps + [:stride(direction)]) is none {
      old @steps
    } else {
      old @steps + [:stride(direction)]
    }

  var yard = @attempt(:walk(direction)) else return
  for taken in 1..stride.length(@at_rest.value, direction) {
    invariant after_walks(@at_rest.value, direction, taken) == yard and not yard.is_in_motion()

    yard.play(:walk(direction)) catch _ { panic("a stride stops short of what's in the way") }
    yard.settle()
  }

  @record(:stride(direction), yard)
}

// Sets up a move's news and motion. Returns the yard at rest after it, or none if it's refused.
fn Game.attempt(edit self, move: Move) -> Yard? {
  @finish_motion()
  var yard = copy @at_rest.value
  yard.play(move) catch refusal {
    @latest = :refused(refusal)
    return none
  }

  @latest = :made(move, @at_rest)
  if yard.is_in_motion() { @in_motion = yard }
  yard.settle()
  yard
}

pub fn Game.undo(edit self) {
  claim if (old @past).last() is some(before) {
    @yard() == before and @past + [before] == old @past
  }

  @hush()
  @at_rest = @past.pop() else return
  _ = @steps.pop()
}

// This can be undone, like a move.
pub fn Game.restart(edit self) {
  claim if @at_rest == old @at_rest {
    @past == old @past
  } else {
    @past == old @past + [old @at_rest]
  }

  @hush()
  start = levels[@level_index].start()
  if @at_rest.value != start { @record(:restart, start) }
}

pub fn Game.take_step(edit self, step: Step) {
  claim @steps
    == if outcome(@level_index, old @steps + [step]) is none {
      old @steps
    } else {
      old @steps + [step]
    }

  match step {
    :move(move) => @play(move)
    :stride(direction) => @stride(direction)
    :restart => @restart()
  }
}

// Returns the game that these steps make from this yard's start, or none if a move is refused or a
// restart changes nothing. Those that this game began with too aren't played again.
pub fn Game.with_steps(self, steps: [Step]) -> Game? {
  claim if result is some(game) { game.level_index == @level_index and game.steps == steps }

  var same = 0
  while same < steps.size and @steps.get(same) == steps[same] {
    invariant 0 <= same <= min(steps.size, @steps.size) and @steps[..same] == steps[..same]

    same += 1
  }

  var game = copy self
  while game.steps.size > same {
    invariant same <= game.steps.size and game.steps[..same] == steps[..same]

    game.undo()
  }

  for done in same..steps.size {
    // So the size alone shows whether a step counted.
    invariant game.steps == steps[..done]

    game.take_step(steps[done])
    if game.steps.size == done { return none }
  }

  game.hush()
  game
}

fn Game.record(edit self, step: Step, take after: Yard) {
  proved require outcome(@level_index, @steps + [step]) == after and not after.is_in_motion()

  @steps.push(step)
  @past.push(replace(edit @at_rest, Frozen.of(after)))
}

// The moves that won a yard, from its start.
pub type Win {
  pub readonly level_index: LevelIndex,
  pub readonly steps: List<Step>,
  pub readonly noises: Size,
}
  claim outcome(@level_index, @steps) is some(yard)
    and yard.phase is :won
    and yard.noises == @noises
  claim every step in @steps { step is :move(_) }

// Returns the moves since the last restart, if they've won the yard.
pub fn Game.win(self) -> Win? {
  claim (result is not none) == (@at_rest.phase is :won)

  if not @is_won() { return none }
  Win { level_index: @level_index, steps: @single_moves(), noises: @at_rest.noises }
}

// Returns the moves since the last restart, with each stride as the walks that it took.
fn Game.single_moves(self) -> List<Step> {
  claim outcome(@level_index, result) == @at_rest.value
  claim every step in result { step is :move(_) }

  var moves = List<Step>()
  for done, step in @steps {
    invariant outcome(@level_index, moves) == outcome(@level_index, @steps[..done])

    prove outcome(@level_index, @steps[..done + 1]) is not none
    match step {
      :move(_) => moves.push(step)
      :stride(direction) => for taken in 0..stride.length(@past[done].value, direction) {
        invariant outcome(@level_index, moves) == after_walks(@past[done].value, direction, taken)

        moves.push(:move(:walk(direction)))
      }
      :restart => moves.clear()
    }
  }

  moves
}

pub fn Win.is_better_than(self, other: Win) -> Bool {
  (@noises, @steps.size) < (other.noises, other.steps.size)
}
