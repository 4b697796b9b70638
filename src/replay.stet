// Steps through a win, in a game of its own.
import ./game { Game, Win }

pub type Replay { win: Win, pub readonly game: Game }

pub fn Replay.new(win: Win) -> Replay { Replay { win, game: Game(win.level_index) } }

pub fn Replay.forward(edit self) {
  @game.finish_motion()
  if @win.steps.get(@game.steps.size) is some(step) { @game.take_step(step) }
}

pub fn Replay.back(edit self) { @game.undo() }

pub fn Replay.beat(edit self) { @game.beat() }
