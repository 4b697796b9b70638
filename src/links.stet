// Finds a link that leads out of the game's folder, before the program's limits do. They would deny
// it too, but with advice that's meant for a programmer.
//
// Any look outside the folder brings that advice, so a path is followed there as it's written.
part of save_file

import file_details
import system

const max_links = 40  // Linux takes a longer chain for a loop.

// A path from the root, as its names.
type Names = List<Text>

// The folder as the settings write it, and where it really is.
type GameFolder { path: Path, written: Names?, real: Names }

// Returns false if it can't tell, which leaves the read or the save to say what's wrong.
fn leads_out(path: Path, folder_path: Path) -> Bool {
  {
    folder = GameFolder(folder_path)
    end = folder.follow(folder.names_of(path) else return false) else return false
    not folder.holds(end) and (not folder.may_come_back(end) or is_denied(path))
  } catch io.Error(_) {
    false
  }
}

fn is_denied(path: Path) -> Bool {
  _ = io.stat(path) catch io.Error { reason: :denied, .. } { return true }
  false
}

fn split_path(text: Str) -> Names {
  text.split('/').filter(name => name != "" and name != ".").map(name => "{name}")
}

fn GameFolder.new(path: Path) -> GameFolder {
  text = path.display()
  written: Names? = if text.starts_with("/") { split_path(text) } else { none }
  GameFolder { path, written, real: split_path(io.real_path(path)) }
}

fn GameFolder.holds(self, place: Names) -> Bool { place.first_items(@real.size) == @real }

// Returns the names that lead from the folder to `path`, or none if it isn't in the folder.
fn GameFolder.names_of(self, path: Path) -> Names? {
  text = path.display()
  if text.strip_prefix("{@path.display()}/") is some(rest) and not split_path(rest).has("..") {
    return split_path(rest)
  }

  // It may be written another way, such as from the working folder.
  name = copy try split_path(text).last()
  ours = try file_details.metadata(try @path.inside(name), false)
  given = try file_details.metadata(path, false)
  if (ours.device, ours.inode) == (given.device, given.inode) { [name] } else { none }
}

// Returns none for a place that isn't below the folder.
fn GameFolder.path_to(self, place: Names) -> Path? {
  if @holds(place) { @path.inside(place[@real.size..].join("/")) } else { none }
}

// Returns where these names lead from the folder, or none if its links make a loop.
fn GameFolder.follow(self, names: [Text]) -> Names? {
  var place = copy @real, ahead = names.reversed(), links = 0
  while ahead.pop() is some(name) {
    if name == ".." { _ = place.pop() } else { place.push(name) }
    if @written == place { place = @real }
    path = @path_to(place) else continue
    if file_details.metadata(path, false)?.kind is not some(:link) { continue }

    links += 1
    if links > max_links { return none }
    target = system.decode_file_name(file_details.link_target(path))
    if target.starts_with("/") { place.clear() } else { _ = place.pop() }
    ahead.append(split_path(target).reversed())
  }

  place
}

// A place outside may be a file of the folder's under another name, if it ends as that file does.
fn GameFolder.may_come_back(self, outside: Names) -> Bool {
  for start in 0..outside.size {
    if @follow(outside[start..]) is some(end) and @path_to(end) is some(path) and io.exists(path) {
      return true
    }
  }

  false
}
