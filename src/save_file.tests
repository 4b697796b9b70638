import server/scenarios { read_file, remove_file, run_command, set_disk_fault, write_file }
import ./helpers { example_lines, file_of, first_win, first_win_by_strides, menu_record }
import ./machine { Ending, end_by, expect_file, launch, on_machine, press, quit_after, screen }

// What the next run finds.

test "a game carries on in the next run, and can be undone to its start" with scenarios {
  on_machine(() => {
    expect quit_after(launch(), "\rRRg") == 0
    expect_file("dinner-gong 1 / last 1 / play 1 RRg")

    game = launch()
    expect menu_record(screen(game), 0) == "par 3   in play"
    press(game, "\r")
    expect screen(game).count("goat  ♪ 0 ?") == 2 and screen(game).contains("Noises 1")
    expect not screen(game).contains("BONNNG")
    press(game, "f")
    expect screen(game).count("goat  ♪[3]") == 2
    expect quit_after(game, "uuuu") == 0
    expect_file("dinner-gong 1 / last 1")
  })
}

test "one u takes back a stride in the next run too" with scenarios {
  on_machine(() => {
    expect quit_after(launch(), "\rRRR>V") == 0
    expect_file("dinner-gong 1 / last 1 / play 1 RRR>V")
    for left in ["RRR>", "RRR", "RR"] {
      expect quit_after(launch(), "\ru") == 0
      expect_file("dinner-gong 1 / last 1 / play 1 {left}")
    }
  })
}

test "a win, a restart and the last yard are kept for the next run" with scenarios {
  on_machine(() => {
    expect quit_after(launch(), "\r{first_win}\rrDrUUUwgff") == 0
    expect_file(example_lines)

    game = launch()
    expect menu_record(screen(game), 0) == "par 3   won with 3 noises ★"
    press(game, "\ruuuuuuu")
    expect screen(game).contains("Yard 2") and screen(game).contains("Pg2 @ ")
  })
}

test "several yards are kept at once, and a lost one stays lost" with scenarios {
  on_machine(() => {
    game = launch()
    press(game, "DDDDDDDD\rLg\x1b")
    press(game, "UUUUUUUU\rR\x1b")
    expect menu_record(screen(game), 0) == "par 3   in play"
    expect menu_record(screen(game), 8) == "par 7   in play"
    press(game, "DDDDDDDD\r")
    expect screen(game).contains("supper is ruined")
    expect quit_after(game, "u") == 0
    expect_file("dinner-gong 1 / last 9 / play 1 R / play 9 L")
  })
}

test "only a better win replaces the best, even if it's cut short by Ctrl-C" with scenarios {
  on_machine(() => {
    game = launch()
    press(game, "\rp{first_win}\x1b")
    expect menu_record(screen(game), 0) == "par 3   won with 4 noises"
    for detour in ["RL", "UD"] {
      press(game, "\r{detour}{first_win}\x1b")
      expect_file("dinner-gong 1 / last 1 / best 1 RL{first_win}")
    }

    press(game, "\rgr{first_win}\x03")
    expect game.exit_code() == 130
    expect_file("dinner-gong 1 / last 1 / best 1 {first_win}")

    next = launch()
    press(next, "\rR\x1b")
    expect menu_record(screen(next), 0) == "par 3   won with 3 noises ★, in play"
  })
}

test "a restart that changes nothing leaves the moves before it in the best win" with scenarios {
  on_machine(() => {
    expect quit_after(launch(), "\rRLr{first_win_by_strides}") == 0
    expect_file("dinner-gong 1 / last 1 / best 1 RL{first_win}")
  })
}

test "a refused scoop and a capital G are no moves, and aren't kept" with scenarios {
  on_machine(() => {
    game = launch()
    press(game, "\rfff")
    refused = screen(game)
    expect refused.contains("Feed ○○") and refused.contains("The feed is all gone.")
    press(game, "G")
    expect screen(game) == refused and quit_after(game, "") == 0
    expect_file("dinner-gong 1 / last 1 / play 1 ff")
  })
}

test "a saved win can be replayed, which leaves the file as it was" with scenarios {
  on_machine(() => {
    write_file("progress", file_of(example_lines))
    game = launch()
    listed = screen(game)
    press(game, "v")
    expect screen(game) == listed
    press(game, "UvRRRR")
    fed = screen(game)
    expect fed.contains("Replay 1: First Day") and fed.count("goat  ♪[3]") == 2
    press(game, "gur")
    expect screen(game) == fed
    press(game, "L")
    expect screen(game).count("goat  ♪ 0 ?") == 2
    press(game, "R".repeat(20))
    expect screen(game).contains("Everybody's home")
    press(game, "\r")
    expect screen(game) == listed and quit_after(game, "") == 0
    expect_file(example_lines)
  })
}

// Where the file is.

test "without --save, the file is in the state folder, which is made as needed" with scenarios {
  (variable, folder) = each(
    ("XDG_STATE_HOME=/state", "/state"),
    ("XDG_STATE_HOME=", "/cook/.local/state"),
    ("OTHER=1", "/cook/.local/state"),
  )
  on_machine(["HOME=/cook", variable], () => {
    for _ in 0..2 { expect quit_after(launch(""), "\rR") == 0 }
    expect read_file("{folder}/dinner-gong/progress")
      == file_of("dinner-gong 1 / last 1 / play 1 RR")
  })
}

test "the game can be played with nowhere to save" with scenarios {
  on_machine(["HOME="], () => {
    game = launch("")
    press(game, "\rR")
    expect screen(game).contains("Not saved")
    expect quit_after(game, "") == 1 and game.stderr().contains("HOME aren't set")
  })
}

test "--help and an unknown option are answered without making a file or a folder" with scenarios {
  on_machine(["XDG_STATE_HOME=/state"], () => {
    (help, unknown) = (run_command("--help"), run_command("--load"))
    expect help.exit_code == 0 and help.stdout.contains("--save FILE")
    expect unknown.exit_code == 2
    expect unknown.stderr == "dinner-gong: unknown option --load (see --help)\n"
    expect not io.exists("/state")
  })
}

// A bad file, or a failing disk.

test "a bad file stops the game before it takes the screen, and is left as it was" with scenarios {
  (lines, named) = each(
    ("dinner-gong 1 / last 1 / best 1 RRgf", "line 3"),
    ("dinner-gong 1 / last 1 / play 1 L", "line 3"),
    ("dinner-gong 1 / last 1 / play 1 {first_win}", "line 3"),
    ("dinner-gong 1 / last 1 / play 1 Ru", "line 3"),
    ("dinner-gong 1 / last 1 / play 11 R", "line 3"),
    ("dinner-gong 2 / last 1", "line 1"),
  )
  on_machine(() => {
    write_file("progress", file_of(lines))
    game = launch()
    expect game.exit_code() == 1 and not game.terminal_output().contains("\x1b")
    expect game.stderr().contains("\"progress\": {named} ")
    expect_file(lines)
  })
}

test "a file that can't be read stops the game" with scenarios {
  on_machine(() => {
    write_file("folder/other", "")
    game = launch("--save folder")
    expect game.exit_code() == 1 and game.stderr().contains("\"folder\"")
  })
}

test "a file that goes bad during play is never overwritten" with scenarios {
  on_machine(() => {
    game = launch()
    press(game, "\rR")
    bad = "dinner-gong 1 / last 1 / play 1 L"  // The save would replace this very line.
    write_file("progress", file_of(bad))
    press(game, "R")
    expect screen(game).contains("Not saved")
    expect quit_after(game, "") == 1 and game.stderr().contains("line 3")
    expect_file(bad)
  })
}

test "a crash or a failing disk never leaves half a save" with scenarios {
  on_machine(() => {
    expect quit_after(launch(), "\r{first_win.trim_suffix("g")}") == 0
    before = read_file("progress")
    game = launch()
    code = simulate(() => quit_after(game, "\rg"))
    expect read_file("progress") == file_of("dinner-gong 1 / last 1 / best 1 {first_win}")
      or (read_file("progress") == before and code != 0)
  })
}

// A file that's removed or emptied during play.

type Wipe = removed | emptied

fn wipe_file(how: Wipe, name: Str = "progress") {
  if how is :removed { remove_file(name) } else { write_file(name, "") }
}

test "ending the game writes back a file that was removed or emptied" with scenarios {
  (how, (key, code)) = (each(Wipe.all), each(("q", 0), ("\x03", 130)))
  on_machine(() => {
    write_file("progress", file_of("dinner-gong 1 / last 1 / play 2 UUU"))
    game = launch()
    press(game, "\r{first_win_by_strides}")
    wipe_file(how)
    press(game, key)
    expect game.exit_code() == code
    expect_file("dinner-gong 1 / last 1 / best 1 {first_win} / play 2 UUU")
  })
}

test "ending the game makes its folder again if that was removed" with scenarios {
  on_machine(["XDG_STATE_HOME=/state"], () => {
    game = launch("")
    press(game, "\rR")
    io.remove_tree("/state/dinner-gong")
    expect read_file("/state/dinner-gong/progress") is none and quit_after(game, "") == 0
    expect read_file("/state/dinner-gong/progress") == file_of("dinner-gong 1 / last 1 / play 1 R")
  })
}

test "a save writes back every yard's game, unless the file has something in it" with scenarios {
  (found, expected) = each(("", "play 2 UUU"), ("dinner-gong 1 / last 3 / play 3 D", "play 3 D"))
  on_machine(() => {
    write_file("progress", file_of("dinner-gong 1 / last 1 / play 1 RRgf / play 2 UUU"))
    game = launch()
    press(game, "\r")
    if found == "" { remove_file("progress") } else { write_file("progress", file_of(found)) }
    press(game, "R")
    expect_file("dinner-gong 1 / last 1 / play 1 RRgfR / {expected}")
  })
}

test "the game says so if it can't write back a file that's gone" with scenarios {
  how = each(Wipe.all)
  on_machine(() => {
    game = launch()
    press(game, "\rR")
    wipe_file(how)
    set_disk_fault(:full)
    expect quit_after(game, "") == 1 and game.stderr().contains("progress isn't saved")
  })
}

// Keys to press, and then perhaps something to do to the file.
type Turn { choice: u8, wipe: Wipe? }

// Returns what's in the file after these turns, and the exit code.
fn outcome_of(name: Str, start: Str, turns: [Turn], ending: Ending) -> (Text?, Int?) {
  keys = ["\r", "R", "Dg", "u", "r", "\x1b", "v", "\r{first_win_by_strides}"]
  write_file(name, file_of(start))
  game = launch("--save {name}")
  for turn in turns {
    press(game, keys[turn.choice % keys.size])
    if turn.wipe is some(how) { wipe_file(how, name) }
  }

  code = end_by(game, ending)
  (read_file(name), code)
}

test "a game whose file is wiped at any time leaves all that it would have left anyway" (
  turns: List<Turn>,
  start_choice: u8,
  ending: Ending,
) with scenarios {
  starts = [example_lines, "dinner-gong 1 / play 3 D", "dinner-gong 1 / best 1 p{first_win}"]
  start = starts[start_choice % starts.size]
  wiped = turns.first_items(5)
  on_machine(() => {
    left_alone = wiped.map(turn => Turn { ..turn, wipe: none })
    expect outcome_of("wiped", start, wiped, ending)
      == outcome_of("kept", start, left_alone, ending)
  })
}
