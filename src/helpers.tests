// Short ways to write moves in tests.
import ./yard { Move, Yard }

// A way to win each level in par.
pub const solutions: List<Text> = [
  "RRgfRRgRRRRRRRRg",                                      // First Day
  "UUUwgfRRRRRgDDDRRRRDRg",                                // Mind the Supper
  "DLLLgfUUgDRRRRRRRgfULLUULgRDDLLLLUUULg",                // Two Tongues
  "RgRRRRURgDLLLLLwLLLLLLDLg",                             // Old Habits
  "DDLLLwgfDRRRRRRUgUURRRURg",                             // Through the Hedge
  "RgfgUUUwDDDRRRRRRURgfDLLLLLDDDgfUUURRRRRRRgRg",         // Wet Feet, Sure Feet
  "RRRRRDgfUUULLgRRgfRRRRRRgLLLDDDDRgRRg",                 // The Treadmill
  "URRgDDRRRgfRRRRRDRg",                                   // The Bull
  "DRRRwUUUUwfDDgUULLLgfLULgDRRRDDRRRRRRwUURRURw",         // Hold That Bull
  "LwfDgfRDDwLLLwRRRUUUUUURgDDDLLLLgwDRRRRRRRDRgRRRRDRg",  // The Whole Ranch
]

pub table move_for(letter: Char) -> Move? {
  'U'  => :walk(:up)
  'D'  => :walk(:down)
  'L'  => :walk(:left)
  'R'  => :walk(:right)
  's'  => :shut_gates
  'g'  => :call(:gong)
  'w'  => :call(:whistle)
  'p'  => :call(:pail)
  'f'  => :feed
  else => none
}

// Returns the yard after a move for each letter, with each played out to its end.
pub fn after(take yard: Yard, letters: Str) -> Yard {
  for letter in letters.chars {
    yard.play(move_for(letter) else panic("no move is {letter}"))
    yard.settle()
  }

  yard
}

// Returns the text of a file whose lines are parted by " / ".
pub fn file_of(lines: Str) -> Text { lines.replace(" / ", "\n") + "\n" }
