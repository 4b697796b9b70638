// Short ways to write moves, keys and files in tests.
import ./app { App }
import ./game { Step }
import ./grid { Direction }
import ./levels { LevelIndex, levels }
import ./yard { Move, Yard }

// A way to win each level in par.
pub const solutions: List<Text> = [
  "RRgfRRgRRRRRRRRg",                                      // First Day
  "UUUwgfRRRRRgDDDRRRRDRg",                                // Mind the Supper
  "DLLLgfUUgDRRRRRRRgfULLUULgRDDLLLLUUULg",                // Two Tongues
  "RgRRRRURgDLLLLLwLLLLLLDLg",                             // Old Habits
  "DDLLLwgfDRRRRRRUgUURRRURg",                             // Through the Hedge
  "RgfgUUUwDDDRRRRRRURgfDLLLLLDDDgfUUURRRRRRRgRg",         // Wet Feet, Sure Feet
  "RRRRRDgfUUULLgRRgfRRRRRRgLLLDDDDRgRRg",                 // The Treadmill
  "URRgDDRRRgfRRRRRDRg",                                   // The Bull
  "DRRRwUUUUwfDDgUULLLgfLULgDRRRDDRRRRRRwUURRURw",         // Hold That Bull
  "LwfDgfRDDwLLLwRRRUUUUUURgDDDLLLLgwDRRRRRRRDRgRRRRDRg",  // The Whole Ranch
]

// Yard 1's winning line, and the same win with strides.
pub const first_win: Text = solutions[0]
pub const first_win_by_strides: Text = first_win.replace("RRRRRRRR", ">>>")

// The lines of a file that has one of each kind, for `file_of`.
pub const example_lines: Text = "dinner-gong 1 / last 2 / best 1 {first_win} / play 2 DrUUUwgf"

// The tests read letters for themselves, so that a slip in the game's own tables can't hide.
pub table move_for(letter: Char) -> Move {
  'U'  => :walk(:up)
  'D'  => :walk(:down)
  'L'  => :walk(:left)
  'R'  => :walk(:right)
  's'  => :shut_gates
  'g'  => :call(:gong)
  'w'  => :call(:whistle)
  'p'  => :call(:pail)
  'f'  => :feed
  else => panic("no move is {letter}")
}

pub table step_of(letter: Char) -> Step {
  '^'  => :stride(:up)
  'V'  => :stride(:down)
  '<'  => :stride(:left)
  '>'  => :stride(:right)
  'r'  => :restart
  else => :move(move_for(letter))
}

pub fn steps_for(letters: Str) -> List<Step> { letters.char_list().map(step_of) }

// Any rush or charge that the last step sets off is left to run.
pub fn take_steps(edit app: App, steps: [Step]) {
  for step in steps {
    match step {
      :move(move) => app.play(move)
      :stride(direction) => app.stride(direction)
      :restart => app.restart()
    }
  }
}

// Returns the yard after a move for each letter, with each played out to its end.
pub fn after(take yard: Yard, letters: Str) -> Yard {
  for letter in letters.chars {
    yard.play(move_for(letter))
    yard.settle()
  }

  yard
}

// A plain model of a stride, which tries each step to see what comes of it. Returns the yard at
// rest and the number of steps, or fails if the first is refused.
pub fn stride_by_steps(take yard: Yard, direction: Direction) -> (Yard, Int) {
  start = yard.cook
  yard.play(:walk(direction))
  var steps = 1
  while steps < 3 and yard.cook != start and not yard.is_in_motion() {
    var next = copy yard
    next.play(:walk(direction)) catch _ { break }
    if next.cook == yard.cook or next.is_in_motion() { break }
    (yard, steps) = (next, steps + 1)
  }

  yard.settle()
  (yard, steps)
}

// Returns the text of a file whose lines are parted by " / ".
pub fn file_of(lines: Str) -> Text { lines.replace(" / ", "\n") + "\n" }

// Returns what a terminal sends for these keys. U, D, L and R are the arrows, and ^, V, < and > are
// the arrows with Shift.
pub fn typed(keys: Str) -> Text { keys.char_list().map(sent_for).join("") }

table sent_for(key: Char) -> Text {
  'U'  => "\x1b[A"
  'D'  => "\x1b[B"
  'R'  => "\x1b[C"
  'L'  => "\x1b[D"
  '^'  => "\x1b[1;2A"
  'V'  => "\x1b[1;2B"
  '>'  => "\x1b[1;2C"
  '<'  => "\x1b[1;2D"
  else => "{key}"
}

// Returns what follows the title in a yard's row of the menu.
pub fn menu_record(screen: Str, level: LevelIndex) -> Text? {
  (try screen.cut_text(levels[level].title).1).cut('\n').0.trim()
}

// Returns the screen as one line, so that a sentence can be found however it's wrapped.
pub fn unwrapped(screen: Str) -> Text { screen.words().list().join(" ") }
