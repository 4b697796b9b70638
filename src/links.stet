// Finds a link that leads out of the game's folder, before the program's limits do. They would deny
// it too, but with advice that's meant for a programmer.
//
// Any look outside the folder brings that advice, so only the links inside it are read. Outside, a
// path is followed as it's written, which misses any link there that leads back in. So for a path
// that seems to end outside, the game has to guess whether it really does.
part of save_file

import file_details
import system

const max_links = 40  // Linux takes a longer chain for a loop.

// A path from the root, as its names.
type Names = List<Text>

// The folder as the settings write it, and where it really is.
type GameFolder { path: Path, written: Names?, real: Names }

// Returns false if it can't tell, which leaves the read or the save to say what's wrong.
fn leads_out(path: Path, folder: Path) -> Bool {
  GameFolder(folder).is_left_by(path) catch io.Error(_) { false }
}

fn GameFolder.is_left_by(self, path: Path) -> Bool {
  names = @names_of(path) else return false  // It doesn't start in this folder.
  end = @follow(names) else return false     // The read or the save will report the loop.
  if @holds(end) { return false }
  if @may_come_back(end) { is_denied(path) } else { true }
}

// Guesses, without looking outside, whether a place there is really one of the folder's files.
//
// Any leading part of the place may be a link to the folder, as /game might be in /game/old/file.
// Nothing in the folder says how long that part is, so every tail is tried: game/old/file, old/file
// and file. If one of them is found in the folder, the link may come back.
fn GameFolder.may_come_back(self, outside: Names) -> Bool {
  for start in 0..outside.size {
    if @follow(outside[start..]) is some(end) and @path_to(end) is some(path) and io.exists(path) {
      return true
    }
  }

  false
}

// Settles that guess by asking the limits, which can see the whole way. This is the one look that
// may go outside the folder, and it's worth the risk, since refusing would break a link that works.
// If the link does come back, nothing is printed. If not, the player gets the limits' advice too.
fn is_denied(path: Path) -> Bool {
  _ = io.stat(path) catch io.Error { reason: :denied, .. } { return true }
  false
}

fn split_path(text: Str) -> Names {
  text.split('/').filter(name => name != "" and name != ".").map(name => "{name}")
}

fn GameFolder.new(path: Path) -> GameFolder {
  text = path.display()
  written: Names? = if text.starts_with("/") { split_path(text) } else { none }
  GameFolder { path, written, real: split_path(io.real_path(path)) }
}

fn GameFolder.holds(self, place: Names) -> Bool { place.first_items(@real.size) == @real }

// Returns the names that lead from the folder to `path`, or none if it isn't in the folder.
fn GameFolder.names_of(self, path: Path) -> Names? {
  text = path.display()
  if text.strip_prefix("{@path.display()}/") is some(rest) and not split_path(rest).has("..") {
    return split_path(rest)
  }

  // It may be written another way, such as from the working folder.
  name = copy try split_path(text).last()
  ours = try file_details.metadata(try @path.inside(name), false)
  given = try file_details.metadata(path, false)
  if (ours.device, ours.inode) == (given.device, given.inode) { [name] } else { none }
}

// Returns none for a place that isn't below the folder.
fn GameFolder.path_to(self, place: Names) -> Path? {
  if @holds(place) { @path.inside(place[@real.size..].join("/")) } else { none }
}

// Returns where these names lead from the folder, or none if its links make a loop.
fn GameFolder.follow(self, names: [Text]) -> Names? {
  var place = copy @real, ahead = names.reversed(), links = 0
  while ahead.pop() is some(name) {
    if name == ".." { _ = place.pop() } else { place.push(name) }
    if @written == place { place = @real }
    path = @path_to(place) else continue
    if file_details.metadata(path, false)?.kind is not some(:link) { continue }

    links += 1
    if links > max_links { return none }
    target = system.decode_file_name(file_details.link_target(path))
    if target.starts_with("/") { place.clear() } else { _ = place.pop() }
    ahead.append(split_path(target).reversed())
  }

  place
}
