// Where progress is kept between runs, and how it gets there.
import io
import settings
import ./levels { LevelIndex }
import ./progress { Progress }
import ./save_format

pub type SaveFile = chosen(Path) | in_state_folder(Path) | nowhere

pub type Problem = bad_line(file: Text, number: Size) | no_state_folder

pub Problem is Shown {
  fn text(self) -> LogLine {
    match self {
      :bad_line(file, number) => "{file}: line {number} is bad"
      :no_state_folder => "XDG_STATE_HOME and HOME aren't set, so choose a file with --save"
    }
  }
}

pub fn SaveFile.usual() -> SaveFile {
  folder = settings.path("XDG_STATE_HOME/dinner-gong")
    else settings.path("HOME/.local/state/dinner-gong")
    else return :nowhere
  :in_state_folder(folder)
}

fn SaveFile.path(self) -> Path? {
  match self {
    :chosen(path) => path
    :in_state_folder(folder) => "{folder}/progress"
    :nowhere => none
  }
}

pub fn SaveFile.load(self) -> Progress {
  path = @path() else return Progress()
  contents = io.read(path) catch io.Error { reason: :missing, .. } { return Progress() }
  parse(path, contents, Progress())
}

// Returns whether the file is missing or empty.
pub fn SaveFile.is_blank(self) -> Bool {
  path = @path() else return true
  found = io.stat(path) else return true
  found.kind is :file and found.size == 0
}

// Another game may share the file, so this adds to what's there now. `played` has the yards whose
// games are to be replaced, and `wait` is how long to wait for that game's save to end. A missing
// or empty file gets every yard's game.
pub fn SaveFile.save(self, progress: Progress, played: Set<LevelIndex>, wait: Duration) {
  path = @path() else fail Problem.no_state_folder
  if self is :in_state_folder(folder) { io.make_folders(folder) }
  io.update(path, wait: wait, contents => {
    found = contents else []
    var saved = if found.is_empty() { copy progress } else { parse(path, found, progress) }
    saved.merge(progress, played)
    save_format.format(saved).into_bytes()
  })
}

fn parse(path: Path, contents: [u8], known: Progress) -> Progress {
  save_format.parse(contents, known) catch bad { fail Problem.bad_line(path.display(), bad.number) }
}
