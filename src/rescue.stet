// Copies a retired file's complete lines to a rescue file.
//
// Lines are synced first, and the Progress that counts them is saved afterward. So a crash leaves
// the rescue file ahead of the saved Progress, never behind. Each batch begins by cutting the
// rescue file back to what Progress counts, which is why no line comes out twice.
import io
import json { Json }
import ./config { ByteCount }
import ./held { Extent, Held }

pub data Progress is Json {
  extent: Extent,     // the retired file at the latest look
  offset: Size,       // where its first line that hasn't been rescued begins
  written: Size = 0,  // the size of the rescue file
  lines: Size = 0,
}

pub type Rescue {
  pub readonly progress: Progress,
  target: Path,
  // There's no newline between progress.offset and here.
  pub readonly searched: Size,
  // Whether a run after a crash would know where to cut the rescue file. Until then, nothing is
  // written to it.
  is_saved: Bool = false,
}
  claim @progress.offset <= @searched
  claim every method except [note_saved] {
    if @is_saved { old @is_saved }
  }

// Starts on a file that has just been found retired. `last_live` is its extent when it was last
// seen under the log's name. Any line that was completed after that may be stranded.
pub fn Rescue.begin(source: Held, last_live: Extent, target: Path) -> Rescue {
  claim if succeeds { result.is_fresh() and result.progress.written == 0 }

  // It starts with the line that was unfinished then: no later, and no earlier.
  claim every contents: List<u8> {
    if succeeds and held.reads_from(source.file.name, contents) {
      offset = result.progress.offset
      kept = result.progress.extent.kept_from(last_live)
      offset <= kept
        and (offset == 0 or held.is_line_end(contents, offset))
        and held.has_no_newline(contents, offset, kept)
    }
  }

  extent = source.extent()
  offset = held.last_line_end(source.file, 0, extent.kept_from(last_live)) else 0
  Rescue.resume(Progress { extent, offset }, target)
}

pub fn Rescue.resume(take progress: Progress, target: Path) -> Rescue {
  claim result.progress == progress and result.is_fresh()

  Rescue { searched: progress.offset, progress, target }
}

pub spec fn Rescue.is_fresh(self) -> Bool { @searched == @progress.offset and not @is_saved }

// Passes over the lines that begin before the file's last `backlog` bytes, but never over an
// unfinished one. Returns how many bytes that was.
pub fn Rescue.pass_over(edit self, source: Held, backlog: ByteCount) -> Size {
  claim @progress == Progress { ..old @progress, offset: @progress.offset }
  claim if succeeds { @progress.offset == old @progress.offset + result }
  claim every contents: List<u8> {
    if succeeds and held.reads_from(source.file.name, contents) {
      size = @progress.extent.size
      start = @progress.offset

      // It goes no further than the first line that begins within the backlog,
      (result == 0
          or (held.is_line_end(contents, start)
            and held.has_no_newline(contents, size - backlog - 1, start - 1)))
        // and only stops short of the backlog for the unfinished line.
        and (start >= size - backlog or held.has_no_newline(contents, start, size))
    }
  }

  (from, end) = (@progress.offset, @progress.extent.size)
  if end - from <= backlog { return 0 }
  before_backlog: Size = end - backlog - 1
  offset = held.first_line_end(source.file, before_backlog, end)
    else held.last_line_end(source.file, from, before_backlog)
    else from
  (@progress.offset, @searched) = (offset, offset)
  offset - from
}

// Removes the part of a line that a crash may have left in a rescue file. Whole lines that weren't
// counted stay, in case the retired file can no longer supply them.
pub fn trim_torn_line(target: Path, progress: Progress) {
  if not (io.stat(target) is some(stat) and stat.size > progress.written) { return }
  var output = io.open_appender(target, wait: 0s)
  output.cut_to(
    held.last_line_end(output.file, progress.written, output.size) else progress.written
  )
  output.sync()
}

// Call this once `progress` has been saved.
pub fn Rescue.note_saved(edit self) { @is_saved = true }

// Takes in a new look at the retired file, which may have grown or been truncated.
pub fn Rescue.follow(edit self, take extent: Extent) {
  claim @progress == Progress { ..old @progress, extent, offset: @progress.offset }

  // It never skips ahead, and only goes back over bytes that the file has lost.
  claim @progress.offset == min(old @progress.offset, extent.kept_from(old @progress.extent))
  claim @searched == min(old @searched, extent.kept_from(old @progress.extent))

  kept = extent.kept_from(@progress.extent)
  @progress.offset = min(@progress.offset, kept)
  @searched = min(@searched, kept)
  @progress.extent = extent
}

// Whether every line that was complete at the latest look has been rescued.
pub fn Rescue.is_caught_up(self) -> Bool { @searched >= @progress.extent.size }

// Steps over the next `batch_size` bytes if they're part of a hole, and returns whether it did.
// `advance` would drop them too, but a whole hole at once, and one can be many gigabytes.
pub fn Rescue.step_over_hole(edit self, source: Held, batch_size: Size) -> Bool {
  claim @progress == Progress { ..old @progress, offset: @progress.offset }
  claim @progress.offset == old @progress.offset + if succeeds and result { batch_size } else { 0 }
  claim @searched == max(old @searched, @progress.offset)
  claim every contents: List<u8> {
    if held.reads_from(source.file.name, contents) {
      held.is_all_zeros(contents, old @progress.offset, @progress.offset)
    }
  }

  size = @progress.extent.size
  if size - @progress.offset <= batch_size { return false }

  // Zeros at the file's end may be room that its writer has yet to fill.
  if held.skip_zeros(source.file, size - 1, size) == size { return false }
  end: Size = @progress.offset + batch_size
  if held.skip_zeros(source.file, @progress.offset, end) < end { return false }
  (@progress.offset, @searched) = (end, max(@searched, end))
  true
}

// Rescues the lines that end within the next `batch_size` bytes.
pub fn Rescue.advance(edit self, source: Held, batch_size: Size) {
  // A line counts as rescued only once it's on the disk.
  claim @progress.offset == old @progress.offset or io.Appender.sync returned _
  claim if fails { @progress == old @progress and @searched == old @searched }
  claim @progress.extent == old @progress.extent

  // Nothing is written until a run after a crash would know where to cut it off.
  claim if not old @is_saved { io.open_appender never called }

  // Lines that have been counted are never cut off.
  claim before io.Appender.cut_to(_, size) { size == old @progress.written }

  // It gets on, unless the rescue file has been taken away.
  claim if succeeds and old @is_saved and @is_saved and not (old self).is_caught_up() {
    @searched == min(old @searched + batch_size, @progress.extent.size)
  }

  // The offset only passes over bytes that now follow the counted ones in the rescue file. It stops
  // at a line's end, and leaves no complete line behind in what has been searched.
  claim every contents: List<u8> {
    if succeeds and held.reads_from(source.file.name, contents) {
      from = old @progress.offset
      to = @progress.offset
      if to == from {
        io.Appender.add never called and held.has_no_newline(contents, old @searched, @searched)
      } else {
        held.is_line_end(contents, to)
          and held.has_no_newline(contents, to, @searched)
          and last io.Appender.sync(output) returned _
          and output.file.name == @target.display()
          and output.size == @progress.written
          and output.size == old @progress.written + output.added.size
          and is_copy_of(output.added, contents, from, to)
          and @progress.lines == old @progress.lines + output.added.count(byte => byte == '\n')
      }
    }
  }

  if @is_caught_up() or not @is_saved { return }
  limit: Size = min(@searched + batch_size, @progress.extent.size)
  if held.last_line_end(source.file, @searched, limit) is some(end) {
    var output = io.open_appender(@target, wait: 0s)
    if output.size < @progress.written {
      // Someone has taken the earlier lines away, so the file starts over.
      @progress.written = output.size
      @is_saved = false
      return
    }

    output.cut_to(@progress.written)
    lines = copy_lines(source, @progress, end, edit output) catch e {
      // Give back the space, since the likeliest cause is a full disk. The next batch would make
      // this cut anyway.
      output.cut_to(@progress.written) catch _ {}
      fail e
    }

    @progress = Progress {
      ..@progress,
      offset: end,
      written: output.size,
      lines: @progress.lines + lines,
    }
  }

  @searched = limit
}

// Whether the bytes are this stretch of the contents, less a hole at its start.
spec fn is_copy_of(bytes: [u8], contents: [u8], from: Int, to: Int) -> Bool {
  start = to - bytes.size
  0 <= from <= start
    and to <= contents.size
    and held.is_all_zeros(contents, from, start)
    and bytes == contents[start..to]
}

// Returns the number of lines.
fn copy_lines(source: Held, progress: Progress, end: Size, edit output: io.Appender) -> Size {
  proved require progress.offset < end and output.added.is_empty()
  claim if succeeds { io.Appender.sync returned _ }
  claim before io.Appender.add(_, _) { not io.Appender.sync called }

  // A writer that doesn't append leaves a hole of zeros when its file is emptied under it.
  start = held.skip_zeros(source.file, progress.offset, end)
  var lines: Size = 0
  for at in start..end by held.chunk_size {
    invariant output.added.size == min(at, end) - start
    invariant output.size == old output.size + output.added.size
    invariant lines == output.added.count(byte => byte == '\n')
    invariant every contents: List<u8> {
      if held.reads_from(source.file.name, contents) and at > start {
        start + output.added.size <= contents.size
          and output.added == contents[start..start + output.added.size]
      }
    }

    chunk = held.read_range(source.file, at, min(at + held.chunk_size, end))
    output.add(chunk)
    lines += chunk.count(byte => byte == '\n')
  }

  // If the file was emptied or gained a hole meanwhile, what was copied may be a mix of old bytes
  // and new.
  now = source.extent()
  if now.size < end or not now.head.starts_with(progress.extent.head) {
    fail source.file.error(:changed)
  }

  output.sync()
  lines
}
