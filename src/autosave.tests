import server/scenarios { read_file, set_disk_fault, wait, write_file }
import ./helpers { file_of, first_win, typed }
import ./machine { Ending, end_by, expect_file, launch, on_machine, press, quit_after, screen }

test "nothing is written until something changes" with scenarios {
  on_machine(() => {
    write_file("progress", file_of("dinner-gong 1 / last 1 / best 1 {first_win}"))
    game = launch()
    write_file("progress", file_of("dinner-gong 1 / last 3"))  // Any save would change this.
    press(game, "vRRRR\x1b")
    press(game, "\rLsureh?\x1b")
    expect quit_after(game, "D") == 0
    expect_file("dinner-gong 1 / last 3")
  })
}

test "a game with no progress writes nothing" with scenarios {
  found: Text? = each(none, some(""))
  on_machine(() => {
    if found is some(text) { write_file("progress", text) }
    expect quit_after(launch(), "") == 0 and read_file("progress") == found
  })
}

test "a change is saved within a second, however steadily keys keep coming" with scenarios {
  on_machine(() => {
    game = launch()
    press(game, "\r")
    for _ in 0..20 {
      game.type_text("p")
      wait(50ms)
    }

    expect read_file("progress") is some(text) and text.contains("play 1 p")
  })
}

test "a move that's just been made is saved, however the game is ended" with scenarios {
  ending = each(Ending.sigterm, Ending.sighup, Ending.end_of_input)
  on_machine(() => {
    game = launch()
    game.type_text(typed("\rRRgfRRg"))
    wait(20ms)
    expect read_file("progress") is none
    expect end_by(game, ending) is not none
    expect_file("dinner-gong 1 / last 1 / play 1 RRgfRRg")
  })
}

test "SIGTERM during a slow save loses nothing" with scenarios {
  on_machine(() => {
    game = launch()
    set_disk_fault(:slow(300ms))
    game.type_text(typed(each("\rRRg", "\rRRgq")))
    wait(each(250ms, 550ms))
    expect end_by(game, :sigterm) is not none
    expect_file("dinner-gong 1 / last 1 / play 1 RRg")
  })
}

test "play goes on if a save fails, and the next change saves it all" with scenarios {
  on_machine(() => {
    expect quit_after(launch("--save barn/progress"), "") == 0

    quitter = launch("--save barn/progress")
    expect quit_after(quitter, "\rR") == 1
    expect quitter.stderr().contains("\"barn/progress\": no such file or folder")

    game = launch("--save barn/progress")
    press(game, "\rR")
    expect screen(game).contains("Not saved")
    write_file("barn/other", "")
    press(game, "R")
    expect not screen(game).contains("Not saved")
    expect read_file("barn/progress") == file_of("dinner-gong 1 / last 1 / play 1 RR")
  })
}

test "quitting tries a failed save again, with every yard that's been played" with scenarios {
  on_machine(() => {
    game = launch()
    set_disk_fault(:full)
    press(game, "\rR\x1b")
    press(game, "D\rD\x1b")
    expect screen(game).contains("Not saved")
    set_disk_fault(:ok)
    expect quit_after(game, "") == 0
    expect_file("dinner-gong 1 / last 2 / play 1 R / play 2 D")
  })
}

test "Ctrl-C says why progress isn't saved, and still exits 130" with scenarios {
  on_machine(() => {
    game = launch("--save barn/progress")
    press(game, "\rR")
    expect screen(game).contains("Not saved") and end_by(game, :ctrl_c) == 130
    expect game.stderr()
      == "dinner-gong: progress isn't saved: \"barn/progress\": no such file or folder\n"
  })
}
