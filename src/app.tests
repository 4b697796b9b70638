import ./helpers { after, first_win, first_win_by_strides, steps_for, take_steps }
import ./levels { levels }
import ./yard { Phase, Yard }

fn App.play_all(edit self, letters: Str) {
  take_steps(edit self, steps_for(letters))
  @finish_motion()
}

test "undo retraces every move" (index: LevelIndex, moves: List<Move>) {
  var app = App(Progress()), trail = List<Yard>()
  app.enter(index)
  for move in moves {
    app.finish_motion()
    before = copy app.game().yard()
    app.play(move)
    if app.game().latest is some(:made(_, _)) {
      trail.push(before)
    } else {
      expect app.game().yard() == before
    }
  }

  for before in reverse trail {
    app.undo()
    expect app.game().yard() == before
  }

  app.undo()
  expect app.game().yard() == levels[index].start()
}

test "a restart can be undone" {
  var app = App(Progress())
  app.play_all("RRgf")
  before = copy app.game().yard()
  app.restart()
  app.restart()
  expect app.game().yard() == levels[0].start()
  app.undo()
  expect app.game().yard() == before
}

test "a move that won or lost the yard can be taken back, even before its rush has ended" {
  (index, letters, ending) = each(
    (0, first_win.trim_suffix("g"), Phase.won),
    (1, "gfUUURRRRRDDD", Phase.lost(:supper_ruined)),
  )
  var app = App(Progress())
  app.enter(index)
  app.play_all(letters)
  before = copy app.game().yard()
  app.play(:call(:gong))
  if each(false, true) {
    app.finish_motion()
    expect app.game().yard().phase == ending
  }

  app.undo()
  expect app.game().yard() == before
}

test "a win counts whether its last rush is watched or skipped" {
  var app = App(Progress())
  app.play_all(first_win.trim_suffix("g"))
  app.play(:call(:gong))
  if each(false, true) {
    while app.game().yard().is_in_motion() { app.beat() }
  } else {
    app.enter(1)
  }

  expect app.progress.best(0)?.noises == 3 and app.progress.best(1) is none
}

test "the best win of each yard is kept" {
  var app = App(Progress())
  app.play_all("p" + first_win)
  expect app.progress.best(0)?.noises == 4 and app.progress.best(1) is none
  for letters in [first_win, "pp" + first_win] {
    app.enter(0)
    app.play_all(letters)
    expect app.game().yard().phase == :won and app.progress.best(0)?.noises == 3
  }
}

test "the best win has the fewest noises, then the fewest moves, and then came first" {
  // What's done before the usual solution in two wins, and what's kept of it.
  (first, second, kept) = each(
    ("p", "RL", "RL"),
    ("RL", "p", "RL"),
    ("RL", "", ""),
    ("", "RL", ""),
    ("RL", "UD", "RL"),
    ("UD", "RL", "UD"),
    ("p", "L", ""),  // A refused move isn't a move.
  )
  var app = App(Progress())
  for detour in [first, second] {
    app.enter(0)
    app.play_all(detour + first_win)
  }

  expect app.progress.best(0)?.steps == steps_for(kept + first_win)
}

test "a win leaves out what was undone, and what came before the last restart" {
  var app = App(Progress())
  for _ in 0..2 {
    app.play_all("g")
    app.restart()
  }

  app.play_all("p")
  app.undo()
  app.play_all(first_win)
  expect app.progress.best(0)?.steps == steps_for(first_win)
}

test "each yard keeps its own moves" {
  var app = App(Progress())
  app.play_all("R")
  app.enter(0)
  expect app.game().yard().cook.x == 2
  app.enter(1)
  app.undo()
  expect app.game().yard() == levels[1].start()
  app.enter(0)
  expect app.game().yard().cook.x == 2
  app.undo()
  expect app.game().yard() == levels[0].start()
}

test "a won yard starts afresh, with nothing to undo" {
  var app = App(Progress())
  app.play_all(first_win)
  if each(false, true) { app.enter(1) }
  app.enter(0)
  app.undo()
  expect app.game() == Game(0)
}

test "a stride is undone as a whole, and a refused one isn't a move" {
  var app = App(Progress())
  app.play_all("R")
  for _ in 0..5 { app.stride(:right) }
  expect app.game().latest == :refused(:in_the_way)
  for steps in [12, 10, 7, 4, 1, 0] {
    expect app.game().yard() == after(levels[0].start(), "R".repeat(steps))
    app.undo()
  }
}

test "a win has its strides as single steps, so they make it no better" {
  (walked, strode, kept) = each(("UD", "RL", "UD"), ("p", "RL", "RL"), ("UD", "", ""))
  var app = App(Progress())
  app.play_all(walked + first_win)
  app.enter(0)
  app.stride(:down)
  app.restart()
  app.play_all(strode + first_win_by_strides)
  expect app.game().is_won() and app.progress.best(0)?.steps == steps_for(kept + first_win)
}
