import ./helpers { unwrapped }

test "a yard lists every key, with room for the longest earshot and a failed save" {
  var player = Player(9, each((80, 24), (110, 33)))
  player.state.app.note_failed_save()
  expect unwrapped(player.press("ee")).ends_with(
    "←↑↓→ walk +Shift stride g gong w whistle p pail f feed s shut gate u undo "
      + "r restart e earshot: whistle h hint ? rules Esc yards q quit Not saved"
  )
}

test "a replay lists the keys that work in it" {
  var player = Player.replaying(0)
  shared = "e earshot h hint ? rules Esc yards q quit"
  expect unwrapped(player.screen()).ends_with("pen. → next move ← move back {shared}")
  expect unwrapped(player.press("R".repeat(16))).ends_with("← move back Enter yards {shared}")
  _ = player.press("q")
  expect player.session.has_quit()
}

test "every screen shows that a save has failed, and hides nothing for it" {
  (level, size): (LevelIndex, (Int, Int)) = (each(0, 9), each((80, 24), (110, 33)))
  var player = Player.replaying(level, size)
  page = each("replay", "menu", "yard")
  if page != "replay" { _ = player.press("\x1b") }
  if page == "yard" { _ = player.press("\r") }
  before = player.press(each("", "UUgf?ee", "h{"R".repeat(52)}"))
  player.state.app.note_failed_save()
  expect player.screen().contains("Not saved") and not before.contains("…")
  expect unwrapped(player.screen().replace("Not saved", "")) == unwrapped(before)
}
