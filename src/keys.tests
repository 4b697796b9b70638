import extra/tui { Mods }
import ./helpers { after, file_of, first_win, first_win_by_strides, step_of, stride_by_steps }
import ./levels { levels }
import ./save_format
import ./yard { Yard }

test "an arrow moves the cook" {
  expect screen_after("").contains(`### .  .  @  . \_/`)
  expect screen_after("R").contains(`### .  .  .  @ \_/`)
}

test "each noise's key sounds that noise, as the screen says" {
  (key, sound, noise) = each(
    ("g", Sound.gong, "BONNNG!"),
    ("w", Sound.whistle, "Fweeet!"),
    ("p", Sound.pail, "Rattle, rattle."),
  )
  var player = Player()
  screen = player.press(key)
  expect player.yard().animals[0].mind.heard == sound
  expect screen.contains(noise) and screen.contains("{key} {sound.name}")
}

test "s shuts the gate that the cook has opened" {
  expect screen_after("UURRRRRRDDR").contains(" @ [ ]")
  expect screen_after("UURRRRRRDDRs").contains(" @ [+]")
}

test "u takes back a move, and r starts the yard again" {
  expect screen_after("gfRu").contains(`### .  .  @  . \_/`)
  expect screen_after("gfRu").contains("Pg1 pig   ♪[3]")
  expect screen_after("gfRr") == screen_after("")
  expect screen_after("gfRru") == screen_after("gfRLu")
}

test "keys do what they would to a plain stack of yards" (level: LevelIndex, choices: List<u8>) {
  var player = Player(level), stack: List<Yard> = [levels[level].start()]
  keys = "UDLR^V<>gwpfsureh?x".char_list()
  for choice in choices.first_items(25) {
    (key, top) = (keys[choice % keys.size], copy stack[stack.size - 1])
    match key {
      'u' => if stack.size > 1 { _ = stack.pop() }
      'r' => if top != stack[0] { stack.push(copy stack[0]) }
      'e' | 'h' | '?' | 'x' => {}
      else => {
        next = if step_of(key) is :stride(way) {
          stride_by_steps(top, way).0
        } else {
          after(top, "{key}")
        }

        stack.push(next)
      } catch _ {}  // A refused move isn't a move.
    }

    _ = player.press("{key}")
    var settled = copy player.yard()
    settled.settle()
    expect settled == stack[stack.size - 1]
  }
}

test "e shows each noise's earshot in turn" {
  expect screen_after("eee").contains("earshot: pail")
  expect screen_after("eee").contains("### .  .  ♪  .  .  .")
  expect screen_after("eeee") == screen_after("")
}

test "h and ? swap the brief for a hint or the rules, and back" {
  expect screen_after("h").contains("Hint: An animal closes")
  expect screen_after("?").contains("gong 9, whistle 5, pail 3")
  expect screen_after(each("hh", "??")) == screen_after("")
}

test "Enter doesn't leave a yard that isn't won" { expect screen_after("\r") == screen_after("") }

test "with no rush, Space changes nothing" {
  var player = Player()
  screen = player.press(each("", "s", "gf"))
  before = copy player.state
  expect player.press(" ") == screen and player.state == before
}

// Keys during a rush or a charge.

test "typing ahead of a rush gives the same yard as waiting for it" {
  var patient = Player()
  _ = patient.press("UUUw")
  _ = patient.wait(10)
  expect patient.press("f") == screen_after("UUUwf")
}

test "a key that only changes what's shown lets a rush run on" {
  var player = Player()
  _ = player.press("UUUw{each("e", "h", "?")}")
  expect player.yard().is_in_motion()
}

test "a paste lets a rush run on, and isn't taken for keys" {
  var player = Player(0)
  running = player.press(first_win_by_strides)
  expect player.press("\x1b[200~u\x1b[201~") == running and player.yard().is_in_motion()
  expect player.wait(30).contains("Everybody's home")
  expect save_format.format(player.state.app.progress)
    == file_of("dinner-gong 1 / last 1 / best 1 {first_win}")
}

test "Space, Tab, v and x skip a rush, and are no move" {
  var player = Player(0), watcher = Player(0)
  _ = (player.press("RRgfRRg"), watcher.press("RRgfRRg"))
  expect player.yard().is_in_motion()
  expect player.press(each(" ", "\t", "v", "x")) == watcher.wait(30)
  expect player.press("f").count("goat  ♪[6]") == 2
  expect save_format.format(player.state.app.progress).ends_with("play 1 RRgfRRgf\n")
}

fn every_key() -> List<Key> {
  named: List<Key> = [:enter, :tab, :backspace, :escape, :up, :down, :left, :right, :home, :end]
  rarer: List<Key> = [:page_up, :page_down, :insert, :delete, :function(1), :char('é')]
  named + rarer + List.filled_by(95, at => Key.char(Char(u8(at + 32))))
}

test "any key does in a rush or a charge what it would after it, unless it only changes the view" {
  (level, keys): (LevelIndex, Str) = each((0, "RRgfRRg"), (7, "RRR"))
  (mods, expected): (Mods, Str) = each((:plain, "?eh"), (:shift, ""), (:alt, ""), (:ctrl, "clz"))
  var moving = Player(level), watched = Player(level)
  _ = (moving.press(keys), watched.press(keys))
  _ = watched.wait(40)
  letting_it_run = every_key().filter(key => {
    var hasty = Player(level), patient = Player(level)
    (hasty.state, patient.state) = (moving.state, watched.state)
    hasty.session.send_event(:key(key, mods))
    patient.session.send_event(:key(key, mods))
    hasty.screen() != patient.screen() or hasty.state != patient.state
  })

  expect letting_it_run == expected.char_list().map(letter => Key.char(letter))
}
