// Types into the built program, PROGRAM, on a terminal of its own, and checks what it draws.
//
// Keep this to starting, one yard, saving and quitting. Test whole screens with a ui.Session.
import exec
import io
import settings
import tasks
import extra/tui

const first_win = "RRgfRRgRRRRRRRRg"

// `screen` is a terminal emulator.
type Run { child: exec.Child, screen: tui.Pane }

fn Run.new() -> Run {
  program = settings.program("PROGRAM") else panic("PROGRAM isn't set")
  options = exec.Start {
    input: :terminal,
    output: :terminal,
    rows: 24,
    columns: 80,
    // A script starts in an empty folder.
    settings: [exec.EnvVar { name: "XDG_STATE_HOME", value: "state" }],
    input_permit: exec.any_input(),
  }

  :started(child) = exec.start(program, options) else panic("it didn't start")
  var run = Run { child, screen: tui.Pane.new(80, 24, 0) }
  run.wait_for("First Day")
  run
}

// Plays the program's output on the screen until that shows `text`.
fn Run.wait_for(edit self, text: Str) {
  terminal = Exec.stream(@child, :input) else panic("it has no terminal")
  while not @screen.frame(0).text().contains(text) {
    output = tasks.limit_waits(10s, () => terminal.next()) catch _ { none }
    bytes = output else panic("it didn't show {text}, but {@screen.frame(0).text()}")
    _ = @screen.push(bytes)
  }
}

fn Run.press(edit self, keys: Str, expected: Str) {
  terminal = Exec.stream(@child, :input) else panic("it has no terminal")
  terminal.add(keys.replace("R", "\x1b[C").replace(">", "\x1b[1;2C").bytes)
  @wait_for(expected)
}

fn Run.quit(self) {
  terminal = Exec.stream(@child, :input) else panic("it has no terminal")
  terminal.add("q".bytes)

  // Read to the end, since it can't end while the terminal's buffer is full.
  while tasks.limit_waits(10s, () => terminal.next()) is not none {}
  if not exec.wait_for_end(@child) is :exited(0) { panic("it didn't end cleanly") }
}

fn save_path() -> Path { "state/dinner-gong/progress" }

fn expect_file(expected: Str) {
  saved = io.read_text(save_path())
  if saved != expected { panic("it saved {saved.first_bytes(200)}") }
}

// The last rush has to play out by the program's own timer.
fn win_the_first_yard() {
  var run = Run()
  run.press("\r", "Yard 1")
  run.press(first_win, "Everybody's home")
  run.quit()
  expect_file("dinner-gong 1\nlast 1\nbest 1 {first_win}\n")
}

// Each of the ten yards has 10,000 steps.
fn carry_on_a_long_game() {
  var saved = "dinner-gong 1\nlast 10"
  for yard in 1..=10 { saved.add("\nplay {yard} {"UDpr".repeat(2500)}") }
  io.save(save_path(), "{saved}\n")
  var run = Run()
  run.press("\ruw", "Noises 2")
  run.quit()
  expect_file("{saved.trim_suffix("r")}w\n")
}

// The first yard has 10,000 strides of three steps each, and is then won.
fn win_after_many_strides() {
  io.save(save_path(), "dinner-gong 1\nlast 1\nplay 1 {"^V".repeat(5000)}\n")
  var run = Run()
  run.press("\rRRgfRRg>>>g", "Everybody's home")
  run.quit()
  expect_file("dinner-gong 1\nlast 1\nbest 1 {"UUUDDD".repeat(5000)}{first_win}\n")
}

fn main() {
  win_the_first_yard()
  carry_on_a_long_game()
  win_after_many_strides()
}
