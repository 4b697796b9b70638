import extra/tui { Mods }
import ./animal { Kind }
import ./art
import ./helpers {
  after, file_of, first_win, first_win_by_strides, solutions, step_of, stride_by_steps, typed,
}
import ./levels { levels }
import ./save_format
import ./yard { Yard }

// Plays the game by its keys, with no terminal. The tests of other modules use this too.
pub type Player { pub state: Screen, pub session: ui.Session }

pub fn Player.new(level: LevelIndex = 1, size: (Int, Int) = (80, 24)) -> Player {
  var player = Player { state: Screen(Progress()), session: ui.Session.new(size) }
  player.enter(level)
  player
}

// Wins a yard, and opens the replay of that win.
pub fn Player.replaying(level: LevelIndex, size: (Int, Int) = (80, 24)) -> Player {
  var player = Player(level, size)
  _ = player.press("{solutions[level]}\x1b")
  _ = player.press("v")
  player
}

pub fn Player.enter(edit self, level: LevelIndex) { @state.enter(level) }

// Types these keys, as `typed` spells them, and returns the screen.
pub fn Player.press(edit self, keys: Str) -> Text {
  @session.send_keys(typed(keys))
  @screen()
}

pub fn Player.wait(edit self, beats: Int) -> Text {
  for _ in 0..beats {
    @session.advance(beat_time)
    _ = @screen()
  }

  @screen()
}

pub fn Player.screen(edit self) -> Text {
  @session.render((edit provider) => with ui.View = edit provider { show(edit @state) }).text()
}

// Returns the game that's being played or replayed.
pub fn Player.game(self) -> read Game { @state.game() }

pub fn Player.yard(self) -> read Yard { @game().yard() }

pub fn Player.news(self) -> Text { news.latest(@game()) }

// Returns how far the cook is to the right of her start, and below it.
pub fn Player.walked(self) -> (Int, Int) {
  (now, start) = (@yard().cook, @game().level().start().cook)
  (now.x - start.x, now.y - start.y)
}

pub fn Player.selected_on_menu(self) -> LevelIndex? {
  if @state.page is :menu(selected) { selected } else { none }
}

// Returns the ledger's row for the bull, if it's just below the last animal's.
pub fn Player.bull_row(edit self) -> Text? {
  screen = @screen()
  lines = screen.lines()
  heading = try lines.find_where(line => line.contains("Trust      gong"))
  line = try lines.get(heading + @yard().animals.size + 1)
  marks = try line.cut_text("Bull").1
  "Bull{marks.cut_text("…").0.trim_end()}"  // An ellipsis says that rows below it were cut off.
}

pub fn Player.expect_every_trust(edit self) {
  screen = @screen()
  for index, animal in @yard().animals {
    trusts = Sound.all.map(sound => Int(animal.mind.trust(sound)))
    expect shown_trusts(screen, animal.kind, index) == trusts
  }
}

// Reads an animal's three numbers off the screen.
pub fn shown_trusts(screen: Str, kind: Kind, index: Size) -> List<Int> {
  (_, some(rest)) = screen.cut_text("{art.tag(kind, index)} {kind.name}") else return []
  rest.cut('\n').0.char_list().filter_map(symbol => symbol.to_digit(10).map(digit => Int(digit)))
}

// Returns the screen after these keys in yard 2.
pub fn screen_after(keys: Str) -> Text {
  var player = Player()
  player.press(keys)
}

test "an arrow moves the cook" {
  expect screen_after("").contains(`### .  .  @  . \_/`)
  expect screen_after("R").contains(`### .  .  .  @ \_/`)
}

test "each noise's key sounds that noise, as the screen says" {
  (key, sound, noise) = each(
    ("g", Sound.gong, "BONNNG!"),
    ("w", Sound.whistle, "Fweeet!"),
    ("p", Sound.pail, "Rattle, rattle."),
  )
  var player = Player()
  screen = player.press(key)
  expect player.yard().animals[0].mind.heard == sound
  expect screen.contains(noise) and screen.contains("{key} {sound.name}")
}

test "s shuts the gate that the cook has opened" {
  expect screen_after("UURRRRRRDDR").contains(" @ [ ]")
  expect screen_after("UURRRRRRDDRs").contains(" @ [+]")
}

test "u takes back a move, and r starts the yard again" {
  expect screen_after("gfRu").contains(`### .  .  @  . \_/`)
  expect screen_after("gfRu").contains("Pg1 pig   ♪[3]")
  expect screen_after("gfRr") == screen_after("")
  expect screen_after("gfRru") == screen_after("gfRLu")
}

test "keys do what they would to a plain stack of yards" (level: LevelIndex, choices: List<u8>) {
  var player = Player(level), stack: List<Yard> = [levels[level].start()]
  keys = "UDLR^V<>gwpfsureh?x".char_list()
  for choice in choices.first_items(25) {
    (key, top) = (keys[choice % keys.size], copy stack[stack.size - 1])
    match key {
      'u' => if stack.size > 1 { _ = stack.pop() }
      'r' => if top != stack[0] { stack.push(copy stack[0]) }
      'e' | 'h' | '?' | 'x' => {}
      else => {
        next = if step_of(key) is :stride(way) {
          stride_by_steps(top, way).0
        } else {
          after(top, "{key}")
        }

        stack.push(next)
      } catch _ {}  // A refused move isn't a move.
    }

    _ = player.press("{key}")
    var settled = copy player.yard()
    settled.settle()
    expect settled == stack[stack.size - 1]
  }
}

test "a yard that's left and come back to plays and undoes like one that never was" (
  level: LevelIndex,
  turns: List<(u8, Bool)>,
) {
  var stayer = Player(level), wanderer = Player(level)
  keys = "UDLR^V<>gwpfsuuur".char_list()
  for (choice, is_new_run) in turns.first_items(15) {
    if stayer.game().is_won() { return }
    wanderer.enter((level + 1) % levels.size)
    _ = wanderer.press("g\x1b")
    if is_new_run {
      wanderer.state = Screen(save_format.parse(save_format.format(wanderer.state.app.progress)))
    }

    wanderer.enter(level)
    key = "{keys[choice % keys.size]}"
    expect wanderer.press(key) == stayer.press(key)
  }
}

test "a rush is shown a step at a time" {
  var player = Player()
  _ = player.press("UUUw")
  expect player.yard().animals[1].at.y == 5
  _ = player.wait(1)
  expect player.yard().animals[1].at.y == 4
  _ = player.wait(9)
  expect not player.yard().is_in_motion()
}

test "typing ahead of a rush gives the same yard as waiting for it" {
  var patient = Player()
  _ = patient.press("UUUw")
  _ = patient.wait(10)
  expect patient.press("f") == screen_after("UUUwf")
}

test "a key that only changes what's shown lets a rush run on" {
  var player = Player()
  _ = player.press("UUUw{each("e", "h", "?")}")
  expect player.yard().is_in_motion()
}

test "e shows each noise's earshot in turn" {
  expect screen_after("eee").contains("earshot: pail")
  expect screen_after("eee").contains("### .  .  ♪  .  .  .")
  expect screen_after("eeee") == screen_after("")
}

test "h and ? swap the brief for a hint or the rules, and back" {
  expect screen_after("h").contains("Hint: An animal closes")
  expect screen_after("?").contains("gong 9, whistle 5, pail 3")
  expect screen_after(each("hh", "??")) == screen_after("")
}

test "the next yard that's entered shows its brief, and the same earshot" {
  var player = Player(0)
  shown = player.press("eh")
  expect shown.contains("earshot: gong") and shown.contains("Hint:")
  _ = player.press("\x1b")
  next = player.press("D\r")
  expect next.contains("The hands have laid their supper") and not next.contains("Hint:")
  expect next.contains("Yard 2") and next.contains("earshot: gong")
}

test "Enter doesn't leave a yard that isn't won" { expect screen_after("\r") == screen_after("") }

test "a yard that's left in mid-rush is at rest on coming back, with no news" {
  var player = Player()
  expect player.press("UUUw").contains("Fweeet!")
  _ = player.press("\x1b")
  expect not player.press("\r").contains("Fweeet!")
  expect player.yard() == after(levels[1].start(), "UUUw")
}

test "a lost yard is still lost after a visit to another" {
  var player = Player(8)
  _ = player.press("Lg\x1b")
  _ = player.press("U\rU\x1b")
  expect player.press("D\r").contains("supper is ruined")
  expect not player.press("u").contains("supper is ruined")
}

test "Space, Tab, v and x skip a rush, and are no move" {
  var player = Player(0), watcher = Player(0)
  _ = (player.press("RRgfRRg"), watcher.press("RRgfRRg"))
  expect player.yard().is_in_motion()
  expect player.press(each(" ", "\t", "v", "x")) == watcher.wait(30)
  expect player.press("f").count("goat  ♪[6]") == 2
  expect save_format.format(player.state.app.progress).ends_with("play 1 RRgfRRgf\n")
}

test "a paste lets a rush run on, and isn't taken for keys" {
  var player = Player(0)
  running = player.press(first_win_by_strides)
  expect player.press("\x1b[200~u\x1b[201~") == running and player.yard().is_in_motion()
  expect player.wait(30).contains("Everybody's home")
  expect save_format.format(player.state.app.progress)
    == file_of("dinner-gong 1 / last 1 / best 1 {first_win}")
}

test "with no rush, Space changes nothing" {
  var player = Player()
  screen = player.press(each("", "s", "gf"))
  before = copy player.state
  expect player.press(" ") == screen and player.state == before
}

fn every_key() -> List<Key> {
  named: List<Key> = [:enter, :tab, :backspace, :escape, :up, :down, :left, :right, :home, :end]
  rarer: List<Key> = [:page_up, :page_down, :insert, :delete, :function(1), :char('é')]
  named + rarer + List.filled_by(95, at => Key.char(Char(u8(at + 32))))
}

test "any key does in a rush or a charge what it would after it, unless it only changes the view" {
  (level, keys): (LevelIndex, Str) = each((0, "RRgfRRg"), (7, "RRR"))
  (mods, expected): (Mods, Str) = each((:plain, "?eh"), (:shift, ""), (:alt, ""), (:ctrl, "clz"))
  var moving = Player(level), watched = Player(level)
  _ = (moving.press(keys), watched.press(keys))
  _ = watched.wait(40)
  letting_it_run = every_key().filter(key => {
    var hasty = Player(level), patient = Player(level)
    (hasty.state, patient.state) = (moving.state, watched.state)
    hasty.session.send_event(:key(key, mods))
    patient.session.send_event(:key(key, mods))
    hasty.screen() != patient.screen() or hasty.state != patient.state
  })

  expect letting_it_run == expected.char_list().map(letter => Key.char(letter))
}
