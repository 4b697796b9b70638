// Two games on one file.
import tasks
import server/scenarios { read_file, set_disk_fault, wait }
import ./helpers { first_win, typed }
import ./machine { expect_file, launch, on_machine, press, quit_after, screen }

test "two games on one file keep each other's progress" with scenarios {
  on_machine(() => {
    (first, second) = (launch(), launch())
    expect quit_after(first, "\r{first_win}\rD") == 0
    press(second, "\rp{first_win}\x1b")
    expect quit_after(second, "DDDDDDDD\rL") == 0
    expect_file("dinner-gong 1 / last 9 / best 1 {first_win} / play 2 D / play 9 L")
  })
}

test "a save leaves another game's yard alone, unless it's been played since the last"
    with scenarios {
  (keys, expected) =
    each(("", " / play 1 U"), ("s", " / play 1 U"), ("r", " / play 1 Rr"), ("u", ""))
  on_machine(() => {
    (first, second) = (launch(), launch())
    press(first, "\rR")
    press(second, "\rU")
    press(first, "{keys}\x1b")
    press(first, "D\r")
    expect_file("dinner-gong 1 / last 2{expected}")
  })
}

test "entering a won yard afresh leaves another game's moves there" with scenarios {
  on_machine(() => {
    (first, second) = (launch(), launch())
    press(first, "\r{first_win}\r\x1b")
    press(second, "\rU")
    press(first, "U\r")
    expect_file("dinner-gong 1 / last 1 / best 1 {first_win} / play 1 U")
  })
}

test "another game's win is replaced by a better one, but not by a tie" with scenarios {
  (detour, kept) = each(("UD", "RL"), ("", ""))
  on_machine(() => {
    (first, second) = (launch(), launch())
    press(first, "\rRL{first_win}")
    press(second, "\r{detour}{first_win}")
    press(first, "\r")
    expect_file("dinner-gong 1 / last 2 / best 1 {kept}{first_win}")
  })
}

test "when two games save at once, each is saved or says that it had to give way" with scenarios {
  on_machine(() => {
    games = [launch(), launch()]
    (keys, lines) = (["\rR", "D\rD"], ["play 1 R\n", "play 2 D\n"])

    // A simulation may pause a game for seconds at each file operation.
    codes = simulate(only: [], () => tasks.map_index(2, i => quit_after(games[i], keys[i], 1m)))
    expect codes.has(0)
    for i in 0..2 {
      expect read_file("progress")?.contains(lines[i]) == (codes[i] == 0)
      expect codes[i] == 0 or (codes[i] == 1 and games[i].stderr().contains("busy"))
    }
  })
}

test "another game's slow save doesn't hold up play, but quitting waits for it" with scenarios {
  on_machine(() => {
    (first, second) = (launch(), launch())
    set_disk_fault(:slow(3s))
    first.type_text(typed("\rR"))
    wait(300ms)
    set_disk_fault(:ok)
    press(second, "D\rD")
    expect screen(second).contains("Not saved")
    expect quit_after(second, "") == 0
    expect_file("dinner-gong 1 / last 2 / play 1 R / play 2 D")
  })
}
