// Finds the files that an earlier run held, which may have been renamed or deleted since.
import file_details
import io
import system
import ./census { Census }
import ./held { Extent, Held, Identity }

// A file that an earlier run held for a log.
pub data Wanted { log: Path, file: Identity, extent: Extent }

// The files that have been found again, by the identities that they were saved with.
pub type Recovered = Map<Identity, Held>

// Looks under each log's name, among other processes' open files, and in the log's folder and those
// that its links lead to. Leaves out a file that's in none of those places, and fails if one of
// them can't be read, since the file may be there.
pub fn find_again(files: [Wanted], census: Census) -> Recovered {
  var recovered = Map<Identity, Held>(), missing = List<Wanted>()
  for wanted in files {
    if find_in_use(wanted, census) is some(found) {
      recovered[wanted.file] = found
    } else {
      missing.push(wanted)
    }
  }

  // The folders come last, so that a listing also has the logs that were rotated just now.
  var listings = Listings { inodes: Set.of(missing.map(wanted => wanted.file.inode)) }
  for wanted in missing {
    if listings.find(wanted) is some(found) { recovered[wanted.file] = found }
  }

  recovered
}

fn find_in_use(wanted: Wanted, census: Census) -> Held? {
  Wanted { log, file, extent } = wanted
  if open_if_same(log, file) is some(found) { return found }

  for path in census.writers_of(file).map(writer => writer.descriptor) {
    if open_if_same(path, file) is some(found) and is_surely_same(found, extent) { return found }
  }

  none
}

// Linux follows no more than this for one path.
const max_links = 40

// Returns the path, and each that its links lead to. They're followed one by one, since the last
// one's target may be missing.
pub fn names_of(log: Path) -> List<Path> {
  var names = List<Path>(), path = log
  for _ in 0..=max_links {
    folder = path.parent() else break
    names.push(path)
    bytes = file_details.link_target(path) catch io.Error {
      reason: :missing | :not_folder | :invalid,
      ..,
    } {
      break
    }

    target = system.decode_file_name(bytes)
    path =
      system.any_path(if target.starts_with("/") { target } else { "{folder.display()}/{target}" })
  }

  names
}

// Many logs often share one large folder, so it's listed once, whichever paths lead to it.
type Listings {
  inodes: Set<Int>,
  // Each folder's files that have one of those inodes, by its own device and inode.
  by_folder: Map<(Int, Int), List<io.Entry>> = Map(),
}

fn Listings.find(edit self, wanted: Wanted) -> Held? {
  Wanted { log, file, extent } = wanted
  for folder in names_of(log).filter_map(name => name.parent()) {
    for entry in @entries_of(folder).filter(entry => entry.stat.inode == file.inode) {
      if open_if_same("{folder}/{entry.name}", file) is some(found)
          and is_surely_same(found, extent) {
        return found
      }
    }
  }

  none
}

fn Listings.entries_of(edit self, folder: Path) -> List<io.Entry> {
  stat = held.stat_by_name(folder) else return []
  key = (stat.device, stat.inode)
  if @by_folder.get(key) is some(known) { return known }
  all = io.list(folder) catch io.Error { reason: :missing | :not_folder | :invalid, .. } {
    return []
  }

  entries = all.filter(entry => entry.stat.kind is :file and @inodes.has(entry.stat.inode))
  @by_folder[key] = entries
  entries
}

// The device isn't compared, since a reboot can renumber it.
fn open_if_same(path: Path, file: Identity) -> Held? {
  if held.stat_by_name(path)?.inode != file.inode { return none }
  found = Held.open(path) catch io.Error { reason: :missing | :not_file | :is_folder, .. } {
    return none
  }

  if found.identity.inode == file.inode and found.identity.created == file.created {
    found
  } else {
    none
  }
}

// Without a time of creation, a newer file may have the same inode, so all of the saved first bytes
// have to be there. That's stricter than `history.may_be_about`, since this file needn't have an
// old file's name, and a wrong match would rescue another file's lines.
fn is_surely_same(found: Held, extent: Extent) -> Bool {
  found.identity.created is not none
    or (not extent.head.is_empty() and found.extent().head.starts_with(extent.head))
}
