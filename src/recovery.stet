// Finds the files that an earlier run held, which may have been renamed or deleted since.
import file_details
import io
import system
import ./census { Census }
import ./held { Extent, Held, Identity }

// Looks under the log's name, among other processes' open files, and in the log's folder and those
// that its links lead to. Returns none if the file is in none of those places, and fails if one of
// them can't be read, since the file may be there.
pub fn find_again(log: Path, file: Identity, extent: Extent, census: Census) -> Held? {
  if open_if_same(log, file) is some(found) { return found }

  for path in census.writers_of(file).map(writer => writer.descriptor) {
    if open_if_same(path, file) is some(found) and is_certain(found, extent) { return found }
  }

  for folder in names_of(log).filter_map(name => name.parent()) {
    if find_in(folder, file, extent) is some(found) { return found }
  }

  none
}

// Linux follows no more than this for one path.
const max_links = 40

// Returns the path, and each that its links lead to. They're followed one by one, since the last
// one's target may be missing.
pub fn names_of(log: Path) -> List<Path> {
  var names = List<Path>(), path = log
  for _ in 0..=max_links {
    folder = path.parent() else break
    names.push(path)
    bytes = file_details.link_target(path) catch io.Error {
      reason: :missing | :not_folder | :invalid,
      ..,
    } {
      break
    }

    target = system.decode_file_name(bytes)
    path =
      system.any_path(if target.starts_with("/") { target } else { "{folder.display()}/{target}" })
  }

  names
}

fn find_in(folder: Path, file: Identity, extent: Extent) -> Held? {
  names = io.list(folder) catch io.Error { reason: :missing | :not_folder | :invalid, .. } {
    return none
  }

  for entry in names.filter(entry => entry.stat.inode == file.inode and entry.stat.kind is :file) {
    if open_if_same("{folder}/{entry.name}", file) is some(found) and is_certain(found, extent) {
      return found
    }
  }

  none
}

// The device isn't compared, since a reboot can renumber it.
fn open_if_same(path: Path, file: Identity) -> Held? {
  if held.stat_by_name(path)?.inode != file.inode { return none }
  found = Held.open(path) catch io.Error { reason: :missing | :not_file | :is_folder, .. } {
    return none
  }

  if found.identity.inode == file.inode and found.identity.created == file.created {
    found
  } else {
    none
  }
}

// Without a time of creation, only its first bytes tell a file from a newer one in the same inode.
fn is_certain(found: Held, extent: Extent) -> Bool {
  found.identity.created is not none
    or (not extent.head.is_empty() and found.extent().head.starts_with(extent.head))
}
