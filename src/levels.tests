import ./helpers { after, solutions }

expect solutions.size == levels.size

test "every yard can be won in par" {
  index = each(0..levels.size)
  finished = after(levels[index].start(), solutions[index])
  expect finished.phase == :won and finished.noises == levels[index].par
}

test "in The Treadmill, a herd whose last goose starts on the treadmill raises the gate" {
  waiting = after(levels[6].start(), "URgDDDRRRgfRUUgfU")
  expect waiting.ground.has(:mill_gate) and not after(waiting, "g").ground.has(:mill_gate)
}
