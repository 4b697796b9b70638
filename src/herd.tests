import ./animal { Kind }
import ./mind { Mind }

fn standing(kind: Kind, x: Int, y: Int) -> Animal {
  Animal { kind, at: Spot { x, y }, mind: Mind() }
}

const corner = Spot { x: 0, y: 0 }

test "three make a herd if each touches the next, in whatever order they're listed" {
  expect is_in_herd(corner, [standing(:goose, 2, 1), standing(:goat, 0, 0), standing(:goat, 1, 1)])
  expect not is_in_herd(corner, [
    standing(:goose, 3, 1),
    standing(:goat, 0, 0),
    standing(:goat, 1, 1),
  ])
}

test "a pig counts as two" {
  expect not is_in_herd(corner, [standing(:pig, 0, 0)])
  expect is_in_herd(corner, [standing(:goose, 0, 0), standing(:pig, 0, 1)])
}

expect not is_in_herd(corner, [standing(:pig, 1, 0), standing(:pig, 2, 0)])
