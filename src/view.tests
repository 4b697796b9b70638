import ./animal { Kind }
import ./art
import ./helpers { after, solutions, typed }
import ./levels { levels }
import ./save_format
import ./yard { Yard }

// Plays the game by its keys, with no terminal. The tests of other modules use this too.
pub type Player { pub state: Screen, pub session: ui.Session }

pub fn Player.new(level: LevelIndex = 1, size: (Int, Int) = (80, 24)) -> Player {
  var player = Player { state: Screen(Progress()), session: ui.Session.new(size) }
  player.enter(level)
  player
}

// Wins a yard, and opens the replay of that win.
pub fn Player.replaying(level: LevelIndex, size: (Int, Int) = (80, 24)) -> Player {
  var player = Player(level, size)
  _ = player.press("{solutions[level]}\x1b")
  _ = player.press("v")
  player
}

pub fn Player.enter(edit self, level: LevelIndex) { @state.enter(level) }

// Types these keys, as `typed` spells them, and returns the screen.
pub fn Player.press(edit self, keys: Str) -> Text {
  @session.send_keys(typed(keys))
  @screen()
}

pub fn Player.wait(edit self, beats: Int) -> Text {
  for _ in 0..beats {
    @session.advance(beat_time)
    _ = @screen()
  }

  @screen()
}

pub fn Player.screen(edit self) -> Text {
  @session.render((edit provider) => with ui.View = edit provider { show(edit @state) }).text()
}

// Returns the game that's being played or replayed.
pub fn Player.game(self) -> read Game { @state.game() }

pub fn Player.yard(self) -> read Yard { @game().yard() }

pub fn Player.news(self) -> Text { news.latest(@game()) }

// Returns how far the cook is to the right of her start, and below it.
pub fn Player.walked(self) -> (Int, Int) {
  (now, start) = (@yard().cook, @game().level().start().cook)
  (now.x - start.x, now.y - start.y)
}

pub fn Player.selected_on_menu(self) -> LevelIndex? {
  if @state.page is :menu(selected) { selected } else { none }
}

// Returns the ledger's row for the bull, if it's just below the last animal's.
pub fn Player.bull_row(edit self) -> Text? {
  screen = @screen()
  lines = screen.lines()
  heading = try lines.find_where(line => line.contains("Trust      gong"))
  line = try lines.get(heading + @yard().animals.size + 1)
  marks = try line.cut_text("Bull").1
  "Bull{marks.cut_text("…").0.trim_end()}"  // An ellipsis says that rows below it were cut off.
}

pub fn Player.expect_every_trust(edit self) {
  screen = @screen()
  for index, animal in @yard().animals {
    trusts = Sound.all.map(sound => Int(animal.mind.trust(sound)))
    expect shown_trusts(screen, animal.kind, index) == trusts
  }
}

// Reads an animal's three numbers off the screen.
pub fn shown_trusts(screen: Str, kind: Kind, index: Size) -> List<Int> {
  (_, some(rest)) = screen.cut_text("{art.tag(kind, index)} {kind.name}") else return []
  rest.cut('\n').0.char_list().filter_map(symbol => symbol.to_digit(10).map(digit => Int(digit)))
}

// Returns the screen after these keys in yard 2.
pub fn screen_after(keys: Str) -> Text {
  var player = Player()
  player.press(keys)
}

test "a rush is shown a step at a time" {
  var player = Player()
  _ = player.press("UUUw")
  expect player.yard().animals[1].at.y == 5
  _ = player.wait(1)
  expect player.yard().animals[1].at.y == 4
  _ = player.wait(9)
  expect not player.yard().is_in_motion()
}

test "the next yard that's entered shows its brief, and the same earshot" {
  var player = Player(0)
  shown = player.press("eh")
  expect shown.contains("earshot: gong") and shown.contains("Hint:")
  _ = player.press("\x1b")
  next = player.press("D\r")
  expect next.contains("The hands have laid their supper") and not next.contains("Hint:")
  expect next.contains("Yard 2") and next.contains("earshot: gong")
}

test "a yard that's left and come back to plays and undoes like one that never was" (
  level: LevelIndex,
  turns: List<(u8, Bool)>,
) {
  var stayer = Player(level), wanderer = Player(level)
  keys = "UDLR^V<>gwpfsuuur".char_list()
  for (choice, is_new_run) in turns.first_items(15) {
    if stayer.game().is_won() { return }
    wanderer.enter((level + 1) % levels.size)
    _ = wanderer.press("g\x1b")
    if is_new_run {
      wanderer.state = Screen(save_format.parse(save_format.format(wanderer.state.app.progress)))
    }

    wanderer.enter(level)
    key = "{keys[choice % keys.size]}"
    expect wanderer.press(key) == stayer.press(key)
  }
}

test "a yard that's left in mid-rush is at rest on coming back, with no news" {
  var player = Player()
  expect player.press("UUUw").contains("Fweeet!")
  _ = player.press("\x1b")
  expect not player.press("\r").contains("Fweeet!")
  expect player.yard() == after(levels[1].start(), "UUUw")
}

test "a lost yard is still lost after a visit to another" {
  var player = Player(8)
  _ = player.press("Lg\x1b")
  _ = player.press("U\rU\x1b")
  expect player.press("D\r").contains("supper is ruined")
  expect not player.press("u").contains("supper is ruined")
}
