import ./helpers { move_for, solutions }
import ./levels { levels }
import ./yard { Phase, Yard }

fn App.play_all(edit self, letters: Str) {
  for letter in letters.chars { @play(move_for(letter) else panic("no move is {letter}")) }
  @finish_motion()
}

test "undo retraces every move" (index: LevelIndex, moves: List<Move>) {
  var app = App.new(), trail = List<Yard>()
  app.enter(index)
  for move in moves {
    app.finish_motion()
    before = copy app.game().yard()
    app.play(move)
    if app.game().latest is some(:made(_, _)) {
      trail.push(before)
    } else {
      expect app.game().yard() == before
    }
  }

  for before in reverse trail {
    app.undo()
    expect app.game().yard() == before
  }

  app.undo()
  expect app.game().yard() == levels[index].start()
}

test "a restart can be undone" {
  var app = App.new()
  app.play_all("RRgf")
  before = copy app.game().yard()
  app.restart()
  app.restart()
  expect app.game().yard() == levels[0].start()
  app.undo()
  expect app.game().yard() == before
}

test "a move that won or lost the yard can be taken back, even before its rush has ended" {
  (index, letters, ending) =
    each((0, "RRgfRRgRRRRRRRR", Phase.won), (1, "gfUUURRRRRDDD", Phase.lost(:supper_ruined)))
  var app = App.new()
  app.enter(index)
  app.play_all(letters)
  before = copy app.game().yard()
  app.play(:call(:gong))
  if each(false, true) {
    app.finish_motion()
    expect app.game().yard().phase == ending
  }

  app.undo()
  expect app.game().yard() == before
}

test "a win counts whether its last rush is watched or skipped" {
  var app = App.new()
  app.play_all("RRgfRRgRRRRRRRR")
  app.play(:call(:gong))
  if each(false, true) {
    while app.game().yard().is_in_motion() { app.beat() }
  } else {
    app.enter(1)
  }

  expect app.progress.best(0) == 3 and app.progress.best(1) is none
}

test "the best win of each yard is kept" {
  var app = App.new()
  app.play_all("p" + solutions[0])
  expect app.progress.best(0) == 4 and app.progress.best(1) is none
  for letters in [solutions[0], "pp" + solutions[0]] {
    app.enter(0)
    app.play_all(letters)
    expect app.game().yard().phase == :won and app.progress.best(0) == 3
  }
}

test "each yard keeps its own moves" {
  var app = App.new()
  app.play_all("R")
  app.enter(0)
  expect app.game().yard().cook.x == 2
  app.enter(1)
  app.undo()
  expect app.game().yard() == levels[1].start()
  app.enter(0)
  expect app.game().yard().cook.x == 2
  app.undo()
  expect app.game().yard() == levels[0].start()
}

test "a won yard starts afresh, with nothing to undo" {
  var app = App.new()
  app.play_all(solutions[0])
  if each(false, true) { app.enter(1) }
  app.enter(0)
  app.undo()
  expect app.game() == Game(0)
}
