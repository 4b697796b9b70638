// Where progress is kept between runs, and how it gets there.
part links

import io
import settings
import ./levels { LevelIndex }
import ./progress { Progress }
import ./save_format

pub type SaveFile = chosen(Path) | in_state_folder(Path) | nowhere

pub type Problem = bad_line(file: Text, number: Size) | link_leads_out(link: Text) | no_state_folder

pub Problem is Shown {
  fn text(self) -> LogLine {
    match self {
      :bad_line(file, number) => "{file}: line {number} is bad"
      :link_leads_out(link) => "{link} is a link that leads out of the game's folder, so give --save the file that it leads to"
      :no_state_folder => "XDG_STATE_HOME and HOME aren't set, so choose a file with --save"
    }
  }
}

// The first of these is the usual one.
fn game_folders() -> List<Path> {
  var folders = List<Path>()
  if settings.path("XDG_STATE_HOME/dinner-gong") is some(folder) { folders.push(folder) }
  if settings.path("HOME/.local/state/dinner-gong") is some(folder) { folders.push(folder) }
  folders
}

pub fn SaveFile.usual() -> SaveFile {
  :in_state_folder(game_folders().first() else return :nowhere)
}

// Returns the path once its links have been walked on the disk, or none if there's nowhere to save.
// Fails if one leads out of the game's folder. Links can change, so this is done at every use.
fn SaveFile.check_path(self) -> Path? {
  path: Path = match self {
    :chosen(chosen) => chosen
    :in_state_folder(folder) => "{folder}/progress"
    :nowhere => return none
  }

  if game_folders().any(folder => leads_out(path, folder)) {
    fail Problem.link_leads_out(path.display())
  }

  path
}

pub fn SaveFile.load(self) -> Progress {
  path = @check_path() else return Progress()
  contents = io.read(path) catch io.Error { reason: :missing, .. } { return Progress() }
  parse(path, contents, Progress())
}

// Returns whether the file is missing or empty.
pub fn SaveFile.is_blank(self) -> Bool {
  path = @check_path() else return true
  found = io.stat(path) else return true
  found.kind is :file and found.size == 0
}

// Another game may share the file, so this adds to what's there now. `played` has the yards whose
// games are to be replaced, and `wait` is how long to wait for that game's save to end. A missing
// or empty file gets every yard's game.
pub fn SaveFile.save(self, progress: Progress, played: Set<LevelIndex>, wait: Duration) {
  path = @check_path() else fail Problem.no_state_folder
  if self is :in_state_folder(folder) { io.make_folders(folder) }
  io.update(path, wait: wait, contents => {
    found = contents else []
    var saved = if found.is_empty() { copy progress } else { parse(path, found, progress) }
    saved.merge(progress, played)
    save_format.format(saved).into_bytes()
  })
}

fn parse(path: Path, contents: [u8], known: Progress) -> Progress {
  save_format.parse(contents, known) catch bad { fail Problem.bad_line(path.display(), bad.number) }
}
