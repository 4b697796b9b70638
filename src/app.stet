// The game around the yards: choosing one, and keeping what's done there. It knows nothing about
// the screen.
import ./game { Game }
import ./grid { Direction }
import ./levels { LevelIndex }
import ./progress { Progress }
import ./yard { Move }

pub type App {
  pub readonly progress: Progress,
  pub readonly played: Set<LevelIndex> = Set(),  // the yards whose steps have changed since a save
  pub readonly is_save_due: Bool = false,  // Something has changed since a save was last tried.
  pub readonly has_save_failed: Bool = false,
}
  // Nothing else drops a move that could be taken back, in any yard.
  claim every pub method except [enter, undo] {
    every yard: LevelIndex {
      (old @progress).game(yard).steps.is_prefix_of(@progress.game(yard).steps)
    }
  }

pub fn App.new(take progress: Progress) -> App { App { progress } }

// Returns the game of the yard last entered, or else of the first.
pub fn App.game(self) -> read Game { @progress.game(@progress.last else 0) }

// A yard carries on from where it was left, unless it's won.
pub fn App.enter(edit self, index: LevelIndex) {
  claim every yard: LevelIndex {
    @progress.game(yard).steps == (old @progress).game(yard).steps
      or (yard == index and (old @progress).game(yard).at_rest.phase is :won)
  }

  if @progress.last != index { @is_save_due = true }
  @progress.keep_last(index)
  var game = if @game().is_won() { Game(index) } else { copy @game() }
  game.hush()
  @progress.keep_game(game)
}

pub fn App.play(edit self, move: Move) { @change_game((edit game) => game.play(move)) }
pub fn App.stride(edit self, way: Direction) { @change_game((edit game) => game.stride(way)) }
pub fn App.undo(edit self) { @change_game((edit game) => game.undo()) }
pub fn App.restart(edit self) { @change_game((edit game) => game.restart()) }
pub fn App.beat(edit self) { @change_game((edit game) => game.beat()) }
pub fn App.finish_motion(edit self) { @change_game((edit game) => game.finish_motion()) }

fn App.change_game(edit self, change: fn(edit Game)) {
  var game = copy @game()
  change(edit game)
  if game.steps.size != @game().steps.size {
    if game.win() is some(win) { @progress.keep_if_best(win) }
    @played.add(game.level_index)
    @is_save_due = true
  }

  @progress.keep_game(game)
}

pub fn App.is_saved(self) -> Bool { not @is_save_due and not @has_save_failed }

pub fn App.note_saved(edit self) {
  (@played, @is_save_due, @has_save_failed) = (Set(), false, false)
}

pub fn App.note_failed_save(edit self) { (@is_save_due, @has_save_failed) = (false, true) }
