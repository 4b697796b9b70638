// A view cleans up with `ScreenIo.write`, which blocks every task until the terminal takes the
// text. A frozen terminal never does, so that text is held back until progress has been saved.
import screen_io { ScreenIo }

pub shared port Held = HeldText { add, send }

pub data HeldText { text: Text = "" }

pub fn HeldText.add(edit self, text: Str) { @text.add(text) }
pub fn HeldText.send(self) { ScreenIo.write(@text) }

pub data Holder {}

pub Holder is ScreenIo {
  forward size, palette, is_full_screen, hold, release, draw, read, wait_for_resize, suspend

  fn write(self, text: Str) { Held.add(text) }
}
