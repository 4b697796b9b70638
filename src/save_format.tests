import ./app { App }
import ./helpers {
  example_lines, file_of, first_win, first_win_by_strides, solutions, steps_for, take_steps,
}

expect parse("") == Progress()
expect format(parse("dinner-gong 1\nlast 10")) == "dinner-gong 1\nlast 10\n"

test "a good file is written back as it was read" {
  text = file_of(
    each(
      example_lines,
      "dinner-gong 1",
      "dinner-gong 1 / play 1 R",
      "dinner-gong 1 / last 9 / play 1 Rr / play 9 Lg / play 10 L",
      "dinner-gong 1 / last 1 / best 1 {first_win} / play 1 {first_win}r",
      "dinner-gong 1 / last 2 / play 2 pUURRRRRRDDRs",
      "dinner-gong 1 / play 1 >>^V<r> / play 8 >>",
    )
  )
  expect format(parse(text)) == text
}

test "a line that's bad in itself is named" {
  line = each(
    "best 1 RRgf",                    // no win
    "best 2 {first_win}",             // another yard's win
    "best 1 {first_win}L",            // a move after the win
    "best 1 gr{first_win}",           // moves before a restart
    "best 1 {first_win_by_strides}",  // strides
    "play 1 <",                       // a refused stride
    "play 8 >><",                     // a stride after the loss
    "best 9 Lg",                      // lost
    "play 1 L",                       // refused
    "play 9 LgL",                     // a move after the loss
    "play 1 {first_win}",             // won
    "play 1 r",                       // a restart that changed nothing
    "play 1 RLr",
    "play 1 >^V<r",
    "play 1 Ru",
    "play 1 ",
    "play 1",
    "best 1 ",
    "play 11 R",
    "play 0 R",
    "play 01 R",
    "play +1 R",
    "play -1 R",
    "play 99999999999999999999 R",
    "play  1 R",
    "play 1 R ",
    "play 1 R\r",
    "play 1 R R",
    "Play 1 R",
    "dinner-gong 1",
    "",
  )
  expect parse(file_of("dinner-gong 1 / last 1 / {line}{each("", " / nonsense")}")) fails BadLine {
    number: 3,
  }
}

test "a line that's out of order, or a second of its kind, is named" {
  (first, second) = ("best 1 {first_win}", "best 2 {solutions[1]}")
  lines = each(
    "last 1 / last 2",
    "play 1 R / last 1",
    "play 1 R / play 1 U",
    "play 10 L / play 9 L",
    "play 1 R / {second}",
    "{first} / {first}",
    "{second} / {first}",
  )
  expect parse(file_of("dinner-gong 1 / {lines}")) fails BadLine { number: 3 }
}

test "a file has to begin with the header" {
  expect parse(file_of(each("dinner-gong 2", "last 1", "", " "))) fails BadLine { number: 1 }
}

expect parse(concat(["dinner-gong 1\nplay 1 R", [0xff], "\n"])) fails BadLine { number: 2 }

type Action = step(Step) | undo | enter(LevelIndex) | win

fn App.act(edit self, action: Action) {
  match action {
    :step(step) => take_steps(edit self, [step])
    :undo => @undo()
    :enter(index) => @enter(index)
    :win => take_steps(edit self, steps_for("r{solutions[@game().level_index]}"))
  }
}

test "whatever is played is read back, apart from won games" (actions: List<Action>) {
  var app = App(Progress())
  for action in actions.first_items(40) { app.act(action) }
  read_back = parse(format(app.progress))
  expect read_back.last == app.progress.last
  for index in 0..levels.size {
    app.enter(index)
    expect read_back.game(index) == app.game() and read_back.best(index) == app.progress.best(index)
  }
}

test "a damaged file is refused, unless it's one that the game could write" {
  var contents = file_of(example_lines).into_bytes()
  (at, byte): (Int, u8) = (each(0..contents.size - 1), each('\n', ' ', '0', '3', 'L', 'r', 'f'))
  contents[at] = byte
  read_back = parse(contents) catch _ { return }
  expect format(read_back).bytes == contents
}

test "the games that are known make no difference to what's read" (
  before: List<Action>,
  since: List<Action>,
) {
  var app = App(parse(file_of(example_lines)))
  for action in before.first_items(20) { app.act(action) }
  text = format(app.progress)
  for action in since.first_items(20) { app.act(action) }
  expect parse(text, app.progress) == parse(text)
}
