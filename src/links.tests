// test/links.py tries many more links, on the built program.
import server/scenarios { read_file, write_file }
import ./helpers { file_of, typed }
import ./machine { launch, on_machine, quit_after }

test "a link out of the game's folder is refused, but its file can be given to --save"
    with scenarios {
  is_made_in_play = each(false, true)
  on_machine(["XDG_STATE_HOME=/state"], () => {
    write_file("/other/kept", file_of("dinner-gong 1 / last 2 / play 2 UUU"))
    write_file("/state/dinner-gong/notes", "")
    link: Path = "/state/dinner-gong/progress"
    if not is_made_in_play { file_details.make_symlink("/other/kept", link) }
    game = launch("")
    if is_made_in_play {
      file_details.make_symlink("/other/kept", link)
      game.type_text(typed("\rRq"))
    }

    expect game.wait_for_exit(5s) == 1 and game.stderr().lines().size == 1
    expect game.stderr().contains("\"/state/dinner-gong/progress\" is a link that leads out")
    expect file_details.link_target(link) == "/other/kept".bytes
    expect quit_after(launch("--save /other/kept"), "\rD") == 0
    expect read_file("/other/kept") == file_of("dinner-gong 1 / last 2 / play 2 UUUD")
  })
}
