import ./helpers { after, first_win, solutions, unwrapped }
import ./levels { levels }
import ./view { Player, shown_trusts }

test "v does nothing on a yard that hasn't been won" {
  var player = Player.replaying(0)
  _ = player.press("\x1b")
  listed = player.press("D")
  expect listed.contains("v replay") and player.press("v") == listed
}

// Leaves out the two rows of keys.
fn above_footer(screen: Str) -> Text { screen.lines().first_items(22).join("\n") }

test "a replay shows each move just as it was shown in play" {
  level = each(0, 9)
  var watcher = Player.replaying(level), player = Player(level)
  extras = each("", "eh", "?")
  _ = (watcher.press(extras), player.press(extras))
  for key in solutions[level].chars {
    _ = (watcher.press("R"), player.press("{key}"))
    expect unwrapped(above_footer(watcher.wait(1)))
      == unwrapped(above_footer(player.wait(1))).replace("Yard", "Replay")
  }
}

test "a replay goes to and fro between its ends, and changes nothing that's kept" (
  choices: List<u8>,
) {
  var player = Player.replaying(0), played = 0
  kept = copy player.state.app
  for choice in choices.first_items(25) {
    keys = ["R", "L", "RRRRRRRRR", "LLLL", "UDgwpfsurv"][choice % 5]
    played = (played + keys.count("R") - keys.count("L")).clamp(0, 16)
    _ = player.press(keys)
    expect player.game().at_rest.value == after(levels[0].start(), first_win[..played])
    expect player.state.app == kept
  }
}

test "other keys change nothing in a replay, even in mid-rush" {
  var player = Player.replaying(0)
  before = player.press("RRRRRRR")
  expect player.press("UDgwpfsurv\r") == before and player.yard().is_in_motion()
}

test "Esc, or Enter at the win, goes back to the replayed yard's row of the menu" {
  var player = Player(0)
  _ = player.press("{first_win}\r\x1b")
  listed = player.press("U")
  expect player.press("v").contains("Replay 1: First Day")
  expect player.press(each("RR\x1b", "RRRRRRRRRRRRRRRR\r")) == listed
  expect player.selected_on_menu() == 0 and player.state.app.progress.last == 1
}

test "a small terminal shows the replay's ledger" {
  var player = Player.replaying(0, (40, 12))
  expect shown_trusts(player.screen(), :goat, 0) == [0, 0, 0]
  expect shown_trusts(player.press("RRRR"), :goat, 0) == [3, 0, 0]
}
