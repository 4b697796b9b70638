// A view cleans up with `ScreenIo.write`, which blocks every task until the terminal takes the
// text. A frozen terminal never does, so that text is held back until progress has been saved.
import screen_io { ScreenIo }

// What the view gets in place of the terminal. It passes on everything but that text.
pub data DeferringScreenIo {}

pub DeferringScreenIo is ScreenIo {
  forward size, palette, is_full_screen, hold, release, draw, read, wait_for_resize, suspend

  fn write(self, text: Str) { Cleanup.add(text) }
}

// Where the text waits. DeferringScreenIo can't keep it, since a provider that tasks change isn't
// allowed to wait, as `draw` and `read` do.
pub shared port Cleanup = CleanupBuffer { add, write_to_terminal }

pub data CleanupBuffer { text: Text = "" }

pub fn CleanupBuffer.add(edit self, text: Str) { @text.add(text) }
pub fn CleanupBuffer.write_to_terminal(self) { ScreenIo.write(@text) }
