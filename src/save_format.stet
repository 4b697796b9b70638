// The text of a save file. It holds only steps, which are played again as it's read.
import ./game { Game, Step, Win }
import ./levels { LevelIndex, levels }
import ./progress { Progress }

const header = "dinner-gong 1"

// A line after the header.
type Entry = last(LevelIndex) | best(Win) | play(Game)

pub data BadLine { number: Size }

table letter_for(step: Step) -> Char {
  :move(:walk(:up))      => 'U'
  :move(:walk(:down))    => 'D'
  :move(:walk(:left))    => 'L'
  :move(:walk(:right))   => 'R'
  :move(:shut_gates)     => 's'
  :move(:call(:gong))    => 'g'
  :move(:call(:whistle)) => 'w'
  :move(:call(:pail))    => 'p'
  :move(:feed)           => 'f'
  :stride(:up)           => '^'
  :stride(:down)         => 'V'
  :stride(:left)         => '<'
  :stride(:right)        => '>'
  :restart               => 'r'
}

table step_for(letter: Char) -> Step? {
  'U'  => :move(:walk(:up))
  'D'  => :move(:walk(:down))
  'L'  => :move(:walk(:left))
  'R'  => :move(:walk(:right))
  's'  => :move(:shut_gates)
  'g'  => :move(:call(:gong))
  'w'  => :move(:call(:whistle))
  'p'  => :move(:call(:pail))
  'f'  => :move(:feed)
  '^'  => :stride(:up)
  'V'  => :stride(:down)
  '<'  => :stride(:left)
  '>'  => :stride(:right)
  'r'  => :restart
  else => none
}

claim every step: Step { step_for(letter_for(step)) == step }

pub fn format(progress: Progress) -> Text {
  var text = "{header}\n"
  if progress.last is some(index) { text.add("last {index + 1}\n") }
  for index in 0..levels.size {
    if progress.best(index) is some(win) { text.add(line_of_steps("best", index, win.steps)) }
  }

  for index in 0..levels.size {
    game = progress.game(index)
    if not game.is_won() and not game.steps.is_empty() {
      text.add(line_of_steps("play", index, game.steps))
    }
  }

  text
}

fn line_of_steps(kind: Str, index: LevelIndex, steps: [Step]) -> Text {
  var line = "{kind} {index + 1} "
  for step in steps { line.push_char(letter_for(step)) }
  line + "\n"
}

// Fails with the first line that's bad. `known` only saves time, by sparing the steps that its
// games have already taken.
pub fn parse(contents: [u8], known: Progress = Progress()) -> Progress {
  var progress = Progress()
  if contents.is_empty() { return progress }
  text = contents.utf8_lossy()  // A byte that isn't text makes its line malformed.
  lines = text.trim_suffix("\n").split('\n').list()
  if lines[0] != header { fail BadLine { number: 1 } }

  var previous: (Int, Int)? = none
  for at in 1..lines.size {
    bad = BadLine { number: at + 1 }
    entry = parse_entry(lines[at], known) else fail bad
    if previous is some(place) and entry.place() <= place { fail bad }
    previous = entry.place()
    match take entry {
      :last(index) => progress.keep_last(index)
      :best(win) => progress.keep_if_best(win)
      :play(game) => progress.keep_game(game)
    }
  }

  progress
}

// Each line's place has to be greater than the one before.
fn Entry.place(self) -> (Int, Int) {
  match self {
    :last(_) => (0, 0)
    :best(win) => (1, win.level_index)
    :play(game) => (2, game.level_index)
  }
}

fn parse_entry(line: Str, known: Progress) -> Entry? {
  match line.split(' ').list() {
    ["last", number] => :last(try parse_yard(number))
    ["best", number, letters] => {
      game = try parse_game(number, letters, known)
      if game.steps.all(step => step is :move(_)) { :best(try game.win()) } else { none }
    }
    ["play", number, letters] if not letters.is_empty() => {
      game = try parse_game(number, letters, known)
      if game.is_won() { none } else { :play(game) }
    }
    else => none
  }
}

fn parse_yard(number: Str) -> LevelIndex? {
  if number.starts_with("0") { return none }
  LevelIndex.of(try number.parse_digits(10) - 1)
}

fn parse_game(number: Str, letters: Str, known: Progress) -> Game? {
  var steps = List<Step>()
  for letter in letters.chars { steps.push(try step_for(letter)) }
  known.game(try parse_yard(number)).with_steps(steps)
}
