// A log file that's held open, so that it can be read whatever happens to its name.
import file_details
import io
import json { Json }
import unix { FileInfo }

// An inode's number is reused once its file is gone, so the time of creation is kept too, on a disk
// that records it.
pub data Identity is Json { device: Int, inode: Int, created: Int? }

pub fn Identity.is_of(self, stat: io.Stat) -> Bool {
  @device == stat.device and @inode == stat.inode
}

pub type Held { pub readonly file: io.File, pub readonly identity: Identity }

pub fn Held.open(path: Path) -> Held {
  file = file_details.open_regular_file(path)
  stat = file.stat()
  created = match FileInfo.id_of(file.handle) {
    :ok(id) => id.created
    :unsupported => none
    :failed(reason) => fail file.error(reason)
  }

  Held { file, identity: Identity { device: stat.device, inode: stat.inode, created } }
}

// A file's size and its first bytes. Those give away a file that was emptied and has grown again.
pub data Extent is Json { size: Size = 0, head: List<u8> = [] }

const head_size = 256
const chunk_size = 256 << 10

pub fn Held.extent(self) -> Extent {
  size = @file.size()
  Extent { size, head: read_range(@file, 0, min(size, head_size)) }
}

// Returns how many of the bytes that the file had at an earlier look are still there.
pub fn Extent.kept_from(self, earlier: Extent) -> Size {
  claim result <= @size and result <= earlier.size
  claim if @head.starts_with(earlier.head) and @size >= earlier.size { result == earlier.size }

  is_same_start = @head.starts_with(earlier.head) or earlier.head.starts_with(@head)
  if is_same_start { min(@size, earlier.size) } else { 0 }
}

// Fails with :changed if the file has been cut short of `to`.
pub fn read_range(file: io.File, from: Size, to: Size) -> List<u8> {
  file.read_exact(from, to - from) else fail file.error(:changed)
}

pub fn each_chunk<E>(file: io.File, from: Size, to: Size, visit: fn([u8]) fails E | io.Error) {
  for start in from..to by chunk_size {
    visit(read_range(file, start, min(start + chunk_size, to)))
  }
}

// Returns the offset just after the last newline in the range.
pub fn last_line_end(file: io.File, from: Size, to: Size) -> Size? {
  var end = to
  while end > from {
    start: Size = max(from, end - chunk_size)
    if read_range(file, start, end).find_last('\n') is some(index) { return start + index + 1 }
    end = start
  }

  none
}

// Returns the offset of the first byte in the range that isn't zero, or else the range's end.
pub fn skip_zeros(file: io.File, from: Size, to: Size) -> Size {
  for start in from..to by chunk_size {
    chunk = read_range(file, start, min(start + chunk_size, to))
    if chunk.find_where(byte => byte != 0) is some(index) { return start + index }
  }

  to
}
