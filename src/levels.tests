import ./helpers { after, solutions }

expect solutions.size == levels.size

test "every yard can be won in par" {
  index = each(0..levels.size)
  finished = after(levels[index].start(), solutions[index])
  expect finished.phase == :won and finished.noises == levels[index].par
}
