// A log file that's held open, so that it can be read whatever happens to its name.
import file_details
import io
import json { Json }
import unix { FileInfo, Metadata }

// An inode's number is reused once its file is gone, so the time of creation is kept too, on a disk
// that records it.
pub data Identity is Json { device: Int, inode: Int, created: Int? }

// The time of creation is only known of a file that has been opened.
pub fn Identity.unopened(details: Metadata) -> Identity {
  Identity { device: details.device, inode: details.inode, created: none }
}

pub fn Identity.is_of(self, stat: io.Stat) -> Bool {
  @device == stat.device and @inode == stat.inode
}

// While either file is open, this means that they're the same.
pub fn Identity.has_inode_of(self, other: Identity) -> Bool {
  @device == other.device and @inode == other.inode
}

// Returns none if the path leads to no file, as when its links form a loop.
pub fn stat_by_name(path: Path) -> io.Stat? {
  io.stat(path) catch io.Error { reason: :invalid, .. } { none }
}

pub type Held { pub readonly file: io.File, pub readonly identity: Identity }

pub fn Held.open(path: Path) -> Held {
  file = file_details.open_regular_file(path)
  stat = file.stat()
  created = match FileInfo.id_of(file.handle) {
    :ok(id) => id.created
    :unsupported => none
    :failed(reason) => fail file.error(reason)
  }

  Held { file, identity: Identity { device: stat.device, inode: stat.inode, created } }
}

pub fn Held.is_deleted(self) -> Bool { file_details.metadata_of(@file).links == 0 }

// A file's size and its first bytes. Those give away a file that was emptied and has grown again.
pub data Extent is Json { size: Size = 0, head: List<u8> = [] }

const head_size = 256
pub const chunk_size = 256 << 10

pub fn Held.extent(self) -> Extent {
  size = @file.size()
  Extent { size, head: read_range(@file, 0, min(size, head_size)) }
}

// Returns how many of the bytes that the file had at an earlier look are still there, or have only
// given way to a hole.
pub fn Extent.kept_from(self, earlier: Extent) -> Size {
  claim result <= @size and result <= earlier.size
  claim if @head.starts_with(earlier.head) and @size >= earlier.size { result == earlier.size }

  is_same_start = @head.starts_with(earlier.head) or earlier.head.starts_with(@head)
  if is_same_start or @has_gained_hole(earlier) { min(@size, earlier.size) } else { 0 }
}

// One is punched to free space, or left by a writer that doesn't append when its file is emptied.
// Either way the new lines come after the old end.
fn Extent.has_gained_hole(self, earlier: Extent) -> Bool {
  if @size < earlier.size { return false }
  for index, byte in earlier.head {
    if @head.get(index) != byte and @head.get(index) != 0 { return false }
  }

  true
}

// Whether every read of the file so far has found part of `contents`. Unlike io.holds, this stays
// true of a file that grows meanwhile, where `contents` is what it ends up with.
pub spec fn reads_from(name: Str, contents: [u8]) -> Bool {
  every io.File.read_exact(file, at, size) returned got {
    if file.name == name and got is some(bytes) and size > 0 {
      0 <= at and at + size <= contents.size and bytes == contents[at..at + size]
    }
  }
}

// Whether this stretch of the contents is there, and has no newline.
pub spec fn has_no_newline(contents: [u8], from: Int, to: Int) -> Bool {
  every at in from..to { 0 <= at < contents.size and contents[at] != '\n' }
}

pub spec fn is_line_end(contents: [u8], end: Int) -> Bool {
  0 < end <= contents.size and contents[end - 1] == '\n'
}

pub spec fn is_all_zeros(contents: [u8], from: Int, to: Int) -> Bool {
  every at in from..to { 0 <= at < contents.size and contents[at] == 0 }
}

// Fails with :changed if the file has been cut short of `to`.
pub fn read_range(file: io.File, from: Size, to: Size) -> List<u8> {
  file.read_exact(from, to - from) else fail file.error(:changed)
}

// Returns the offset just after the last newline in the range.
pub fn last_line_end(file: io.File, from: Size, to: Size) -> Size? {
  claim if succeeds and result is some(end) { from < end <= to }
  claim every contents: List<u8> {
    if succeeds and reads_from(file.name, contents) {
      has_no_newline(contents, result else from, to)
        and if result is some(end) { is_line_end(contents, end) }
    }
  }

  var end = to
  while end > from {
    invariant end <= to
    invariant every contents: List<u8> {
      if reads_from(file.name, contents) { has_no_newline(contents, end, to) }
    }

    start: Size = max(from, end - chunk_size)
    if read_range(file, start, end).find_last('\n') is some(index) { return start + index + 1 }
    end = start
  }

  none
}

// Returns the offset just after the first newline in the range.
pub fn first_line_end(file: io.File, from: Size, to: Size) -> Size? {
  require from <= to
  claim if succeeds and result is some(end) { from < end <= to }
  claim every contents: List<u8> {
    if succeeds and reads_from(file.name, contents) {
      if result is some(end) {
        is_line_end(contents, end) and has_no_newline(contents, from, end - 1)
      } else {
        has_no_newline(contents, from, to)
      }
    }
  }

  for start in from..to by chunk_size {
    chunk = read_range(file, start, min(start + chunk_size, to))
    if chunk.find('\n') is some(index) { return start + index + 1 }
  }

  none
}

// Returns the offset of the first byte in the range that isn't zero, or else the range's end.
pub fn skip_zeros(file: io.File, from: Size, to: Size) -> Size {
  require from <= to
  claim if succeeds { from <= result <= to }
  claim every contents: List<u8> {
    if succeeds and reads_from(file.name, contents) { is_all_zeros(contents, from, result) }
  }

  for start in from..to by chunk_size {
    chunk = read_range(file, start, min(start + chunk_size, to))
    if chunk.find_where(byte => byte != 0) is some(index) { return start + index }
  }

  to
}
