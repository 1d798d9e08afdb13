// Finds the files that an earlier run held, which may have been renamed or deleted since.
import io
import ./census { Census }
import ./held { Extent, Held, Identity }

// Looks under the log's name, among other processes' open files, and in the log's folder. Returns
// none if the file is in none of those places.
pub fn find_again(log: Path, file: Identity, extent: Extent, census: Census) -> Held? {
  if open_if_same(log, file) is some(found) { return found }

  for path in census.writers_of(file).map(writer => writer.descriptor) {
    if open_if_same(path, file) is some(found) and is_certain(found, extent) { return found }
  }

  folder = try log.parent()
  names = io.list(folder) catch io.Error { reason: :missing, .. } { return none }
  for entry in names.filter(entry => entry.stat.inode == file.inode and entry.stat.kind is :file) {
    if open_if_same("{folder}/{entry.name}", file) is some(found) and is_certain(found, extent) {
      return found
    }
  }

  none
}

// The device isn't compared, since a reboot can renumber it.
fn open_if_same(path: Path, file: Identity) -> Held? {
  if io.stat(path)?.inode != file.inode { return none }
  found = Held.open(path) catch io.Error { reason: :missing | :not_file | :is_folder, .. } {
    return none
  }

  if found.identity.inode == file.inode and found.identity.created == file.created {
    found
  } else {
    none
  }
}

// Without a time of creation, only its first bytes tell a file from a newer one in the same inode.
fn is_certain(found: Held, extent: Extent) -> Bool {
  found.identity.created is not none
    or (not extent.head.is_empty() and found.extent().head.starts_with(extent.head))
}
